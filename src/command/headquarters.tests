import ./samples { at, blue, general, hear, report }

const hold = Instruction { brigade: BrigadeId { side: :blue, number: 1 }, task: :hold }

fn Headquarters.wait_until(edit self, now: Minute) { @watch(now, [], []) }

test "a report that's overtaken on the road is filed, and changes nothing" {
  var hq = general(:blue)
  hq.wait_until(90)
  hear(edit hq, report(60, at(15, 8)))
  hear(edit hq, report(30, at(10, 8)))
  expect hq.last_seen(blue(1)).at == at(15, 8) and hq.latest_report(blue(1))?.own.seen == 60
  expect hq.inbox.map(arrival => arrival.was_overtaken) == [false, true]
}

test "a report doesn't replace what he has since seen for himself" {
  var hq = general(:blue)
  hq.watch(90, [report(90, at(5, 5)).own], [])
  hear(edit hq, report(60, at(15, 8)))
  expect hq.last_seen(blue(1)).at == at(5, 5)
}

test "with every rider out, no order can go until one comes back" {
  var hq = general(:blue)
  for serial in 0..8 { expect hq.write(Terrain.flat(), hold).serial == serial }
  expect hq.write(Terrain.flat(), hold) fails NoRider {}
  hq.receive(each(Letter.not_found(3), Letter.receipt(3, report(0))), Chart.new())
  expect hq.riders_at_hand() == 1
}

test "a rider is replaced an hour after he was due, and isn't counted twice if he turns up" {
  var hq = general(:blue)
  _ = hq.write(Terrain.flat(), hold)
  expect hq.errands[0].due == 35  // Ten minutes each way, and 15 there.
  hq.wait_until(94)
  expect hq.riders_at_hand() == 7
  hq.wait_until(95)
  expect hq.riders_at_hand() == 8
  hq.receive(:not_found(0), Chart.new())
  expect hq.riders_at_hand() == 8
}

test "a report can confirm an order whose rider never came back" {
  var hq = general(:blue)
  _ = hq.write(Terrain.flat(), hold)
  hear(edit hq, report(5))
  expect not hq.is_confirmed(hq.errands[0])
  hear(edit hq, Report { ..report(20), obeying: 0 })
  expect hq.is_confirmed(hq.errands[0]) and hq.riders_at_hand() == 7
}

test "an answer is no longer awaited once the rider is back, whatever he brings" {
  var hq = general(:blue)
  expect not hq.awaits_answer_from(blue(1))
  _ = hq.write(Terrain.flat(), hold)
  expect hq.awaits_answer_from(blue(1)) and not hq.awaits_answer_from(blue(2))
  answer = Report { ..report(5), obeying: each(0, 1) }
  hq.receive(each(Letter.not_found(0), Letter.receipt(0, answer)), Chart.new())
  expect not hq.awaits_answer_from(blue(1))
}

fn march(x: Int, hour: Int? = none) -> Step { Step { task: :march(at(x, 8)), hour } }

test "an estimate adds up the ride, the marches and the waits, however late he is" {
  var hq = general(:blue)
  hq.wait_until(20)

  // The ride takes 10 minutes, and foot cross three open squares in 25.
  expect hq.expected_through(Terrain.flat(), blue(1), []) == 30
  expect hq.expected_through(Terrain.flat(), blue(1), [march(10), march(7)]) == 80
  expect hq.expected_through(Terrain.flat(), blue(1), [march(10, 60), march(13, 200)]) == 225
  expect hq.expected_through(Terrain.flat(), blue(1), [march(19), march(22, 25)]) == 155
}

test "an estimate goes by the ground, and by where and what the brigade was last reported" {
  var hq = general(:blue), land = Terrain.flat()
  hear(edit hq, Report { ..report(1), own: Sighting { ..report(1, at(11, 8)).own, arm: :horse } })
  land.set_ground(at(14, 8), :wood)
  expect hq.expected_through(land, blue(1), [march(14)]) == 20 + 20
}
