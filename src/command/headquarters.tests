import ./samples { at, blue, general, hear, report }

const hold = Instruction { brigade: BrigadeId { side: :blue, number: 1 }, task: :hold }

fn Headquarters.wait_until(edit self, now: Minute) { @watch(now, [], []) }

test "a report that's overtaken on the road is filed, and changes nothing" {
  var hq = general(:blue)
  hq.wait_until(90)
  hear(edit hq, report(60, at(15, 8)))
  hear(edit hq, report(30, at(10, 8)))
  expect hq.last_seen(blue(1)).at == at(15, 8) and hq.latest_report(blue(1))?.own.seen == 60
  expect hq.inbox.map(arrival => arrival.was_overtaken) == [false, true]
}

test "a report doesn't replace what he has since seen for himself" {
  var hq = general(:blue)
  hq.watch(90, [report(90, at(5, 5)).own], [])
  hear(edit hq, report(60, at(15, 8)))
  expect hq.last_seen(blue(1)).at == at(5, 5)
}

test "with every rider out, no order can go until one comes back" {
  var hq = general(:blue)
  for serial in 0..8 { expect hq.write(Terrain.flat(), hold).serial == serial }
  expect hq.write(Terrain.flat(), hold) fails NoRider {}
  hq.receive(each(Letter.not_found(3), Letter.receipt(3, report(0))), Chart.new())
  expect hq.riders_at_hand() == 1
}

test "a rider is replaced an hour after he was due, and isn't counted twice if he turns up" {
  var hq = general(:blue)
  _ = hq.write(Terrain.flat(), hold)
  expect hq.errands[0].due == 35  // Ten minutes each way, and 15 there.
  hq.wait_until(94)
  expect hq.riders_at_hand() == 7
  hq.wait_until(95)
  expect hq.riders_at_hand() == 8
  hq.receive(:not_found(0), Chart.new())
  expect hq.riders_at_hand() == 8
}

test "a report can confirm an order whose rider never came back" {
  var hq = general(:blue)
  _ = hq.write(Terrain.flat(), hold)
  hear(edit hq, report(5))
  expect not hq.is_confirmed(hq.errands[0])
  hear(edit hq, Report { ..report(20), obeying: 0 })
  expect hq.is_confirmed(hq.errands[0]) and hq.riders_at_hand() == 7
}
