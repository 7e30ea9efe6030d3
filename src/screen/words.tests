import /src/command/orders { Fallback }
import /src/command/samples { at, blue, general, hear, red }
import /src/command/temper { Peril }
import /src/land/terrain { Village }

fn land() -> Terrain {
  Terrain { ..Terrain.flat(), villages: [Village { name: "Holm", at: at(20, 8) }] }
}

test "an order reads as a sentence" {
  fallback = Fallback { trigger: :outnumbered, to: at(15, 8) }
  expect instruction(land(), Instruction { brigade: blue(1), task: :attack(at(20, 8)), fallback })
    == "attack Holm; if outnumbered, fall back to 5 W of Holm"
}

test "a reason gives the officer's own figures" {
  peril = Peril { nearest_foe: 1, odds: Odds { friends: 2000, foes: 2500 }, percent_lost: 6 }
  expect reason(land(), :withdrawing(at(20, 8), :fallback(:outnumbered, peril)))
    == "falling back to Holm, calling 2,000 against 2,500 outnumbered"
}

test "a letter says when it was written, and whether it was overtaken" {
  var hq = general(:blue)
  hear(edit hq, Report { ..samples.report(70), in_sight: [red(1), red(3)] })
  hear(edit hq, samples.report(30))
  expect hq.inbox.map(each => arrival(land(), hq, each)) == [
    "1 Abel (wrote 10:10): marching to Holm as ordered. Sees A C",
    "1 Abel (old news 09:30): marching to Holm as ordered",
  ]
}

test "a rider who doesn't come back is due, and then overdue" {
  var hq = general(:blue)
  _ = hq.write(land(), Instruction { brigade: blue(1), task: :hold })
  expect errand_status(hq, hq.errands[0]) == "answer due 09:35"
  hq.watch(100, [], [])
  expect errand_status(hq, hq.errands[0]) == "OVERDUE 1h05"
}
