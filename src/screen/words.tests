import /src/command/chart { Chart }
import /src/command/orders { Fallback, Step }
import /src/command/samples { at, blue, general, hear, red }
import /src/command/temper { Peril }
import /src/land/terrain { Village }

fn land() -> Terrain {
  Terrain { ..Terrain.flat(), villages: [Village { name: "Holm", at: at(20, 8) }] }
}

test "an order reads as a sentence" {
  fallback = Fallback { trigger: :outnumbered, to: at(15, 8) }
  expect instruction(land(), Instruction { brigade: blue(1), task: :attack(at(20, 8)), fallback })
    == "attack Holm; if outnumbered, fall back to 5 W of Holm"
}

test "an order's steps read in turn" {
  steps = [
    Step { task: :march(at(16, 8)) },
    Step { task: :attack(at(20, 8)) },
    Step { task: :march(at(20, 6)) },
  ]
  expect instruction(land(), Instruction.in_steps(blue(1), steps))
    == "march to 4 W of Holm; then attack Holm; then march to 2 N of Holm"
}

test "an hour comes before its step" {
  steps = [Step { task: :march(at(16, 8)), hour: 5 }, Step { task: :attack(at(20, 8)), hour: 120 }]
  fallback = Fallback { trigger: :outnumbered, to: at(20, 10) }
  expect instruction(land(), Instruction.in_steps(blue(1), steps, fallback))
    == "at 09:05, march to 4 W of Holm; then at 11:00, attack Holm; if outnumbered, fall back to 2 S of Holm"
}

test "an estimate gives no time past midnight" {
  expect estimate(899) == "Expected there about 23:59."
  expect estimate(900) == "Expected there after midnight."
}

test "a reason gives the hour that he's waiting for, or has missed" {
  expect reason(land(), :waiting(120, :attack(at(20, 8)))) == "waiting until 11:00 to attack Holm"
  expect reason(land(), :waiting(60, :march(at(20, 8)))) == "waiting until 10:00 to march to Holm"
  expect reason(land(), :missed(120)) == "missed the hour of 11:00, and wants orders"
}

test "a reason gives the officer's own figures" {
  peril = Peril { nearest_foe: 1, odds: Odds { friends: 2000, foes: 2500 }, percent_lost: 6 }
  expect reason(land(), :withdrawing(at(20, 8), :fallback(:outnumbered, peril)))
    == "falling back to Holm, calling 2,000 against 2,500 outnumbered"
}

test "a letter says when it was written, and whether it was overtaken" {
  var hq = general(:blue)
  hear(edit hq, Report { ..samples.report(70), in_sight: [red(1), red(3)] })
  hear(edit hq, samples.report(30))
  expect hq.inbox.map(each => arrival(land(), hq, each)) == [
    "1 Abel (wrote 10:10): marching to Holm as ordered. Sees A C",
    "1 Abel (old news 09:30): marching to Holm as ordered",
  ]
}

test "a rider who doesn't come back is due, and then overdue" {
  var hq = general(:blue)
  _ = hq.write(land(), Instruction { brigade: blue(1), task: :hold })
  expect errand_status(hq, hq.errands[0]) == "answer due 09:35"
  hq.watch(100, [], [])
  expect errand_status(hq, hq.errands[0]) == "OVERDUE 1h05"
}

type Serial = Int where 0 <= it < 3

// A letter about one of three orders. A rider whose order is set aside hears of the one after it.
type Post = obeying(Serial) | receipt(Serial) | set_aside(Serial) | not_found(Serial) | no_order

test "an order is received just when some letter has shown it, in whatever order they come" (
  posts: List<(Post, u8)>,
) {
  var hq = general(:blue), shown = Set<Int>()
  for _ in 0..4 {
    _ = hq.write(land(), Instruction { brigade: blue(1), task: :hold })
  }

  hq.watch(300, [], [])
  for (post, written) in posts {
    plain = samples.report(written)
    match post {
      :obeying(serial) => {
        hear(edit hq, Report { ..plain, obeying: serial })
        shown.add(serial)
      }
      :receipt(serial) => {
        hq.receive(:receipt(serial, Report { ..plain, obeying: serial }), Chart.new())
        shown.add(serial)
      }
      :set_aside(serial) => {
        hq.receive(:receipt(serial, Report { ..plain, obeying: serial + 1 }), Chart.new())
        shown.extend([serial, serial + 1])
      }
      :not_found(serial) => hq.receive(:not_found(serial), Chart.new())
      :no_order => hear(edit hq, plain)
    }

    for serial, errand in hq.errands {
      expect (errand_status(hq, errand) == "received") == shown.has(serial)
    }
  }
}
