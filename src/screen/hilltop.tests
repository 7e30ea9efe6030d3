import /src/command/chart { Chart, Sighting }
import /src/command/decisions { Reason }
import /src/command/letters { Report }
import /src/command/samples { at, blue, general, hear, report }

fn first_entry(hq: Headquarters, columns: Int = 80) -> Text {
  roster(hq, blue(1), columns)[0].text.trim()
}

fn is_first_starred(hq: Headquarters) -> Bool { first_entry(hq).starts_with("1*") }

// It's 11:00, and Abel wrote at 10:40 that he has rallied.
fn after_rally() -> Headquarters {
  var hq = general(:blue)
  hq.watch(120, [], [])
  hear(edit hq, Report { ..report(100), reason: :rallied })
  hq
}

test "a letter leaves a star just when its words say that he wants orders" (reason: Reason) {
  var hq = each(general(:blue), after_rally())
  hq.watch(130, [], [])
  hear(edit hq, Report { ..report(110), reason })

  // A retreat's cause may be one that no officer could give, and so have no words.
  says_so = reason is not :withdrawing(_, _)
    and words.reason(Terrain.flat(), reason).contains("wants orders")
  expect first_entry(hq) == if says_so { "1*Abel 20m" } else { "1 Abel 20m" }
}

test "an overtaken letter neither brings a star nor takes one off" {
  var hq = after_rally()
  hear(edit hq, Report { ..report(90), reason: :fleeing })
  expect is_first_starred(hq)
  hear(edit hq, report(110))
  hear(edit hq, Report { ..report(105), reason: :withdrawn(at(5, 8)) })
  expect not is_first_starred(hq)
}

test "a sighting doesn't take a star off" {
  var hq = after_rally()
  hq.watch(121, [Sighting { ..report(121).own, condition: :routed }], [])
  expect first_entry(hq) == "1*Abel now"
}

fn tell_to_hold(edit hq: Headquarters, number: Int) {
  _ = hq.write(Terrain.flat(), Instruction { brigade: blue(number), task: :hold })
}

test "a star is hidden while an answer is due, and is back when the order reads anything else" {
  var hq = after_rally()
  tell_to_hold(edit hq, 1)
  expect not is_first_starred(hq)
  hq.watch(hq.errands[0].due, [], [])
  expect not is_first_starred(hq)

  status = each("received", "UNDELIVERED", "OVERDUE 1m")
  match status {
    "received" => hear(edit hq, Report { ..report(130), reason: :missed(125), obeying: 0 })
    "UNDELIVERED" => hq.receive(:not_found(0), Chart.new())
    else => hq.watch(hq.now + 1, [], [])
  }

  expect words.errand_status(hq, hq.errands[0]) == status and is_first_starred(hq)
}

test "only the last order to that brigade hides its star" {
  var hq = after_rally()
  tell_to_hold(edit hq, 1)
  tell_to_hold(edit hq, 1)
  tell_to_hold(edit hq, 2)
  brought_back = each(0, 1)
  hq.receive(:not_found(brought_back), Chart.new())
  expect is_first_starred(hq) == (brought_back == 1)
}

test "a narrow roster keeps the star" {
  expect first_entry(after_rally(), 60) == "1*Abe 20m"
  expect first_entry(after_rally(), 36) == "1*20m"
}
