import /src/field/fairness { Move }

test "the replay has what was believed, done and decided at the time" (
  seed: u32,
  moves: List<Move>,
) {
  set_time_limit(120s)
  var live = List<(List<Chart>, List<(Spot, Int)>, List<(Order?, Reason)>)>()
  finished = fairness.play(
    seed,
    moves,
    (_, game) => live.push(
      (
        [game.general(:blue).chart, game.general(:red).chart],
        game.armies.map(troops => (troops.at, Int(troops.men))),
        game.staffs.map(staff => (staff.officer.order, staff.decision.reason)),
      )
    ),
  )

  scenes = History.of(finished).scenes
  expect scenes.size == live.size + 1
  for index, (charts, troops, minds) in live {
    scene = scenes[index + 1]
    expect scene.charts == charts
    expect scene.facts.map(fact => (fact.state.at, Int(fact.state.men))) == troops
    expect scene.facts.map(fact => (fact.order, fact.reason)) == minds
  }
}

test "a brigade's story runs from the order to the rider to the officer" {
  events = History.of(fairness.play(1, [], (_, _) => {})).events
  story = events.filter(event => event.brigade == BrigadeId { side: :blue, number: 1 })
  expect story[..3].map(event => event.text) == [
    "You write: attack Ashby.",
    "A rider hands over the order of 09:00.",
    "Advancing on Ashby as ordered.",
  ]
  expect events.any(event => event.text.contains("is captured"))
}
