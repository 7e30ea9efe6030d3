import ./samples { at, red, report }

// Returns the first minute at which the clerk would send this, after a report at 100.
fn first_sent(news: Report, last: Report = report(100)) -> Minute? {
  var clerk = Clerk.new()
  clerk.mark_sent(last)
  for seen in 101..200 {
    if clerk.is_worth_sending(Report { ..news, own: Sighting { ..news.own, seen } }) { return seen }
  }

  none
}

test "with nothing new, he reports each hour" { expect first_sent(report(0)) == 160 }

test "a new enemy or a change of plan is reported sooner" {
  expect first_sent(Report { ..report(0), in_sight: [red(1)] }) == 115
  expect first_sent(Report { ..report(0), reason: :rallied }) == 115
}

test "a rout is reported at once" {
  own = Sighting { ..report(0).own, condition: :routed }
  expect first_sent(Report { ..report(0), own }) == 101
}

test "a call for orders is made after 15 minutes, and then repeated each hour" {
  call = Report { ..report(0), reason: each(Reason.withdrawn(at(5, 8)), :rallied, :missed(5)) }
  before = each(Reason.holding(at(9, 8)), :waiting(5, :march(at(9, 8))), :baffled_by(red(1)))
  expect first_sent(call, Report { ..report(100), reason: before }) == 115
  expect first_sent(call, Report { ..report(100), reason: call.reason }) == 160
}
