import /src/command/editions
import /src/command/samples { at, blue, red }
import ./muster { foot_at }

// Fights until some brigade runs, and returns which, and after how many minutes.
fn first_to_run(land: Terrain, take armies: List<Troops>, seed: u32) -> (Text, Int) {
  for now in 0..500 {
    fight(
      land,
      edit armies,
      List.filled(armies.size, Action.stand),
      Dice { seed, now },
      editions.latest,
    )
    if armies.first_where(troops => not troops.condition.can_fight) is some(beaten) {
      return (beaten.id.label(), now)
    }
  }

  ("nobody", 500)
}

test "an even fight lasts about as long as a rider's trip there and back" (seed: u32) {
  (_, minutes) = first_to_run(Terrain.flat(), [foot_at(blue(1), 5, 5), foot_at(red(1), 6, 5)], seed)
  expect 55 <= minutes <= 100
}

test "a village beats one attacker of equal size, but not two" (seed: u32) {
  var land = Terrain.flat()
  land.set_ground(at(6, 5), :village)
  one: List<Troops> = [foot_at(red(1), 6, 5), foot_at(blue(1), 5, 5)]
  expect first_to_run(land, one, seed).0 == "1"
  expect first_to_run(land, one + [foot_at(blue(2), 5, 6)], seed).0 == "A"
}

test "nobody fires on a friend, or on an enemy who isn't next to him" {
  armies: List<Troops> = [foot_at(blue(1), 5, 5), foot_at(blue(2), 5, 6), foot_at(red(1), 7, 5)]
  expect first_to_run(Terrain.flat(), armies, 1).0 == "nobody"
}

test "a brigade that's marching away takes fire and gives none" {
  var armies = [Troops { ..foot_at(blue(1), 5, 5), activity: :marching }, foot_at(red(1), 6, 5)]
  fight(
    Terrain.flat(),
    edit armies,
    [:move(at(0, 5)), :stand],
    Dice { seed: 1, now: 0 },
    editions.latest,
  )
  expect armies[0].men < 2000 and armies[1].men == 2000
}

test "a brigade that finds its way barred fires for that minute, and then only if it's told to stand" {
  (minutes_held_up, action, fires) = each(
    (1, Action.move(at(6, 5)), true),
    (2, Action.move(at(6, 5)), false),
    (0, Action.stand, true),
  )
  var armies = [Troops { ..foot_at(blue(1), 5, 5), minutes_held_up }, foot_at(red(1), 6, 5)]
  fight(Terrain.flat(), edit armies, [action, :stand], Dice { seed: 1, now: 0 }, editions.latest)
  expect (armies[1].men < 2000) == fires
}
