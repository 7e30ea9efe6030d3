import ./samples { at, blue, foot, red }

fn seeing(others: List<Sighting>) -> Outlook { Outlook { own: foot(blue(2), at(10, 8)), others } }

test "the odds leave out the routed and the distant" {
  outlook = seeing([
    foot(blue(1), at(9, 8), men: 1000),
    foot(red(1), at(12, 8), men: 2500),
    foot(red(2), at(14, 8), men: 500),
    Sighting { ..foot(red(3), at(11, 8)), condition: :routed },
  ])
  expect outlook.odds_here() == Odds { friends: 3000, foes: 2500 }
  expect outlook.odds_against(outlook.foes()[0]) == Odds { friends: 3000, foes: 3000 }
}

type Offset = Int where -2 <= it <= 2

test "the adjacent foe is the first of his foes, if that one is next to him" (
  others: List<(Sighting, Offset, Offset)>,
) {
  outlook = seeing(others.map(((other, x, y)) => Sighting { ..other, at: at(10 + x, 8 + y) }))
  expect outlook.adjacent_foe() == outlook.foes().filter(foe => outlook.is_next_to(foe)).first()
}

test "he stands beside a friend who's on his goal, in cover if there's any" {
  var land = Terrain.flat()
  outlook = seeing([foot(blue(1), at(13, 8))])
  expect outlook.berth(land, at(13, 8)) == at(12, 8)
  land.set_ground(at(13, 7), :wood)
  expect outlook.berth(land, at(13, 8)) == at(13, 7)
}

test "of two on one square, just one makes way" {
  expect seeing([foot(blue(1), at(10, 8))]).berth(Terrain.flat(), at(10, 8)) != at(10, 8)
  expect seeing([foot(blue(3), at(10, 8))]).berth(Terrain.flat(), at(10, 8)) == at(10, 8)
}

test "he steps around an enemy in his way, and straight at one who's his goal" {
  outlook = seeing([foot(red(1), at(12, 8))])
  expect outlook.next_square(Terrain.flat(), at(16, 8), _ => 0)?.y != 8
  expect outlook.next_square(Terrain.flat(), at(12, 8), _ => 0) == at(11, 8)
  expect outlook.next_square(Terrain.flat(), at(10, 8), _ => 0) is none
}
