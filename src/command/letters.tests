import ./samples { red, report }

// Returns the first minute at which the clerk would send this, after a plain report at 100.
fn first_sent(news: Report) -> Minute? {
  var clerk = Clerk.new()
  clerk.mark_sent(report(100))
  for seen in 101..200 {
    if clerk.is_worth_sending(Report { ..news, own: Sighting { ..news.own, seen } }) { return seen }
  }

  none
}

test "with nothing new, he reports each hour" { expect first_sent(report(0)) == 160 }

test "a new enemy or a change of plan is reported sooner" {
  expect first_sent(Report { ..report(0), in_sight: [red(1)] }) == 115
  expect first_sent(Report { ..report(0), reason: :rallied }) == 115
}

test "a rout is reported at once" {
  own = Sighting { ..report(0).own, condition: :routed }
  expect first_sent(Report { ..report(0), own }) == 101
}
