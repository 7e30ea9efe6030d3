import /src/command/letters { topic }
import /src/command/officer { Officer }
import /src/command/orders { Instruction, Step }
import /src/command/outlook { Outlook }
import /src/command/samples { at, blue, foot, red }
import /src/field/scripted { Move }
import /src/field/umpire

fn as_it_stood(game: Battle) -> Scene {
  Scene {
    facts: List.filled_by(game.armies.size, index => Fact {
      state: umpire.counted(game.armies[index], to_nearest: 1, seen: game.now),
      order: game.staffs[index].officer.order,
      reason: game.staffs[index].decision.reason,
      steps_begun: game.staffs[index].officer.steps_begun,
      delay: game.staffs[index].officer.delay(),
    }),
    riders: game.riders.map(rider => (rider.brigade.side, rider.at)),
    charts: [game.general(:blue).chart, game.general(:red).chart],
  }
}

test "the replay has what was believed, done and decided at the time" (
  seed: u32,
  moves: List<Move>,
) {
  set_time_limit(120s)
  var live: List<Scene> = [as_it_stood(Battle.new(seed))]
  var roads = List<List<(Side, Spot)>>()
  finished = scripted.play(seed, moves, (before, game) => {
    live.push(as_it_stood(game))

    // A scene has the riders that the player sent out in its minute.
    roads.push(as_it_stood(before).riders)
  })

  roads.push(as_it_stood(finished).riders)
  past = History.of(finished)
  expect past.scenes.size == live.size
  for minute, scene in past.scenes {
    expect scene.charts == live[minute].charts and scene.facts == live[minute].facts
    expect scene.riders == roads[minute]
  }

  // Each decision that's told is the officer's at that minute, and no change of topic goes untold.
  told = past.events.filter(event => event.is_decision)
  for event in told {
    reason = live[event.minute].facts[place(event.brigade)].reason
    expect event.text == words.sentence(words.reason(finished.land, reason))
  }

  for minute in 1..live.size {
    for index, fact in live[minute].facts {
      if topic(fact.reason) == topic(live[minute - 1].facts[index].reason) { continue }
      expect told.any(event => event.minute == minute and event.brigade == fact.state.brigade)
    }
  }
}

test "a brigade's story runs from the order to the rider to the officer" {
  events = History.of(scripted.play(1, [], (_, _) => {})).events
  story = events.filter(event => event.brigade == BrigadeId { side: :blue, number: 1 })
  expect story[..3].map(event => event.text) == [
    "You write: attack Ashby.",
    "A rider hands over the order of 09:00.",
    "Advancing on Ashby as ordered.",
  ]
  expect events.any(event => event.text.contains("is captured"))
}

// Returns the events of a steady officer who stays at (10, 8) among these others, and gets an order
// at 09:20.
fn story_of(instruction: Instruction, others: List<Sighting>) -> List<Text> {
  var officer = Officer.new(:steady), scenes = List<Scene>()
  for now in 0..90 {
    if now == 20 {
      _ = officer.receive(Order { serial: 0, written: 0, instruction }, men: 2000)
    }

    state = foot(blue(1), at(10, 8), seen: now)
    reason = officer.decide(Terrain.flat(), Outlook { own: state, others }).reason
    (steps_begun, delay) = (officer.steps_begun, officer.delay())
    fact = Fact { state, order: officer.order, reason, steps_begun, delay }
    scenes.push(Scene { facts: [fact], riders: [], charts: [] })
  }

  decisions(Terrain.flat(), scenes).map(event => "{clock_time(event.minute)} {event.text}")
}

test "a wait or a step that the officer's reason shows is told once" {
  expect story_of(Instruction.in_steps(blue(1), [Step { task: :march(at(14, 8)), hour: 30 }]), [])
    == ["09:20 Waiting until 09:30 to march to (14, 8).", "09:30 Marching to (14, 8) as ordered."]
}

test "a wait, a step and a missed hour are told even in a fight, where his reason never changes" {
  steps = [
    Step { task: :march(at(10, 8)), hour: 30 },
    Step { task: :march(at(10, 8)), hour: 60 },
    Step { task: :attack(at(14, 8)), hour: 10 },
  ]
  instruction = Instruction.in_steps(blue(1), steps)
  expect story_of(instruction, [foot(red(1), at(11, 8))]) == [
    "09:20 Waiting until 09:30 to march to (10, 8).",
    "09:30 He begins step 1: march to (10, 8).",
    "09:30 Waiting until 10:00 to march to (10, 8).",
    "10:00 He begins step 2: march to (10, 8).",
    "10:00 Missed the hour of 09:10, and wants orders.",
  ]
}

test "an order with one step and no hour has no events but the officer's reasons" {
  expect story_of(Instruction { brigade: blue(1), task: :march(at(10, 8)) }, [])
    == ["09:20 Holding (10, 8)."]
}
