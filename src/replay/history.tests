import /src/command/letters { topic }
import /src/field/fairness { Move }
import /src/field/umpire

fn as_it_stood(game: Battle) -> Scene {
  Scene {
    facts: List.filled_by(game.armies.size, index => Fact {
      state: umpire.counted(game.armies[index], to_nearest: 1, seen: game.now),
      order: game.staffs[index].officer.order,
      reason: game.staffs[index].decision.reason,
    }),
    riders: game.riders.map(rider => (rider.brigade.side, rider.at)),
    charts: [game.general(:blue).chart, game.general(:red).chart],
  }
}

test "the replay has what was believed, done and decided at the time" (
  seed: u32,
  moves: List<Move>,
) {
  set_time_limit(120s)
  var live: List<Scene> = [as_it_stood(Battle.new(seed))]
  var roads = List<List<(Side, Spot)>>()
  finished = fairness.play(seed, moves, (before, game) => {
    live.push(as_it_stood(game))

    // A scene has the riders that the player sent out in its minute.
    roads.push(as_it_stood(before).riders)
  })

  roads.push(as_it_stood(finished).riders)
  past = History.of(finished)
  expect past.scenes.size == live.size
  for minute, scene in past.scenes {
    expect scene.charts == live[minute].charts and scene.facts == live[minute].facts
    expect scene.riders == roads[minute]
  }

  // Each decision that's told is the officer's at that minute, and no change of topic goes untold.
  told = past.events.filter(event => event.is_decision)
  for event in told {
    reason = live[event.minute].facts[place(event.brigade)].reason
    expect event.text == words.sentence(words.reason(finished.land, reason))
  }

  for minute in 1..live.size {
    for index, fact in live[minute].facts {
      if topic(fact.reason) == topic(live[minute - 1].facts[index].reason) { continue }
      expect told.any(event => event.minute == minute and event.brigade == fact.state.brigade)
    }
  }
}

test "a brigade's story runs from the order to the rider to the officer" {
  events = History.of(fairness.play(1, [], (_, _) => {})).events
  story = events.filter(event => event.brigade == BrigadeId { side: :blue, number: 1 })
  expect story[..3].map(event => event.text) == [
    "You write: attack Ashby.",
    "A rider hands over the order of 09:00.",
    "Advancing on Ashby as ordered.",
  ]
  expect events.any(event => event.text.contains("is captured"))
}
