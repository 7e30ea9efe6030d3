import /src/command/samples { blue, red }
import ./scripted { Move }

fn hold_at(minute: Minute) -> Sent {
  Sent { minute, instruction: Instruction { brigade: blue(1), task: :hold } }
}

test "playing a record gives the very same battle" (seed: u32, moves: List<Move>) {
  set_time_limit(120s)
  fought = scripted.play(seed, moves, (_, _) => {})
  expect Record.of(fought).play(editions.latest, _ => {}) == fought
}

test "a battle that's under way, or was conceded, comes back with its last orders" {
  var game = Battle.new(7)
  for _ in 0..30 { game.advance() }
  game.send(hold_at(30).instruction)
  if each(false, true) { game.concede() }
  expect Record.of(game).play(editions.latest, _ => {}) == game
}

test "a record that no battle could leave is refused" {
  fair = Record { seed: 1, sent: [], until: 20, was_conceded: false }
  to_the_enemy = Sent { minute: 0, instruction: Instruction { brigade: red(1), task: :hold } }
  record = each(
    Record { ..fair, until: -1 },
    Record { ..fair, until: 541 },
    Record { ..fair, until: 540, was_conceded: true },
    Record { ..fair, until: 540, sent: [hold_at(540)] },
    Record { ..fair, sent: [hold_at(21)] },
    Record { ..fair, sent: [hold_at(10), hold_at(5)] },
    Record { ..fair, sent: List.filled(9, hold_at(0)) },
    Record { ..fair, sent: [to_the_enemy] },
  )
  expect record.play(editions.latest, _ => {}) fails Impossible {}
}
