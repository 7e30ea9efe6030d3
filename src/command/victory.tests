import /src/land/terrain { Village }
import ./samples { at, blue, foot, red }
import ./units { BrigadeId }

fn routed(id: BrigadeId) -> Sighting { Sighting { ..foot(id, at(20, 2)), condition: :routed } }

fn three_villages() -> Terrain {
  villages = [2, 8, 14].map(y => Village { name: "Holm", at: at(20, y) })
  Terrain { ..Terrain.flat(), villages }
}

test "the nearest brigade that can fight holds a village" {
  expect holder(at(20, 2), [foot(blue(1), at(18, 2)), routed(red(1))]) == :blue
  expect holder(at(20, 2), [foot(blue(1), at(18, 2)), foot(red(1), at(21, 3))]) == :red
  expect holder(at(20, 2), [foot(blue(1), at(19, 2)), foot(red(1), at(21, 3))]) is none
  expect holder(at(20, 2), [foot(blue(1), at(17, 2))]) is none
}

test "villages count only at nightfall" {
  even = [foot(blue(1), at(20, 2)), foot(red(1), at(20, 8))]
  ahead = [foot(blue(1), at(20, 2)), foot(red(1), at(20, 8)), foot(blue(2), at(20, 14))]
  expect judge(three_villages(), ahead, 539) is none
  expect judge(three_villages(), ahead, 540) == Verdict { winner: :blue, ending: :night_fell }
  expect judge(three_villages(), even, 540) == Verdict { winner: none, ending: :night_fell }
}

test "an army breaks at four brigades, and if both do it's a draw" {
  blues = [1, 2, 3, 4].map(number => routed(blue(number)))
  reds = [1, 2, 3, 4].map(number => routed(red(number)))
  expect judge(three_villages(), blues[..3], 100) is none
  expect judge(three_villages(), blues, 100) == Verdict { winner: :red, ending: :army_broke }
  expect judge(three_villages(), blues + reds, 100) == Verdict { winner: none, ending: :army_broke }
}
