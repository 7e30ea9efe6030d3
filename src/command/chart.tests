import ./samples { at, blue, foot, red }

fn chart_of(sightings: [Sighting]) -> Chart {
  var chart = Chart.new()
  for sighting in sightings { chart.note(sighting) }
  chart
}

test "a late report adds what's new, and leaves what's newer" {
  var chart = chart_of([foot(red(1), at(9, 9), seen: 60), foot(red(2), at(8, 8), seen: 10)])
  chart.merge(chart_of([foot(red(1), at(1, 1), seen: 30), foot(red(2), at(2, 2), seen: 30)]))
  expect chart.of(red(1))?.at == at(9, 9) and chart.of(red(2))?.at == at(2, 2)
  expect chart.of(red(3)) is none
}

test "of two sightings in the same minute, the first to arrive stays" {
  expect chart_of([foot(red(1), at(1, 1)), foot(red(1), at(2, 2))]).of(red(1))?.at == at(1, 1)
}

test "in whatever order news arrives, the chart has the newest" (sightings: List<Sighting>) {
  chart = chart_of(sightings)
  for sighting in sightings {
    times = sightings.filter(each => each.brigade == sighting.brigade).map(each => each.seen)
    expect chart.of(sighting.brigade)?.seen == times.max()
  }
}

test "a fighting force leaves out the other side, the routed and the long unseen" {
  chart = chart_of([
    foot(red(1), at(1, 1), seen: 30),
    foot(red(2), at(1, 1), seen: 29),
    Sighting { ..foot(red(3), at(1, 1), seen: 30), condition: :routed },
    foot(blue(1), at(1, 1), seen: 30),
  ])
  expect chart.fighting_force(:red, 30).map(each => each.brigade) == [red(1)]
}
