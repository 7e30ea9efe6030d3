// A battle as its seed and the player's orders, from which all the rest can be played again.
import /src/command/editions { Edition }
import /src/command/orders { Instruction }
import /src/command/units { Minute }
import ./battle { Battle }

pub data Sent { minute: Minute, instruction: Instruction }

pub data Record { seed: u32, sent: List<Sent>, until: Minute, was_conceded: Bool }

// No battle could have gone as the record says.
pub type Impossible {}

pub fn Record.of(game: Battle) -> Record {
  Record {
    seed: game.seed,
    sent: game.general(:blue).errands.map(errand => {
      Sent { minute: errand.order.written, instruction: errand.order.instruction }
    }),
    until: game.now,
    was_conceded: game.verdict?.ending == :conceded,
  }
}

// Fights the battle again, and calls `watch` at each minute once that minute's orders are sent.
pub fn Record.play(self, edition: Edition, watch: fn(Battle)) -> Battle {
  var game = Battle.new(@seed, edition), next = 0
  loop {
    while @sent.get(next) is some(sent) and sent.minute == game.now {
      if game.verdict is not none or sent.instruction.brigade.side != :blue { fail Impossible {} }
      game.send(sent.instruction) catch _ { fail Impossible {} }
      next += 1
    }

    watch(game)
    if game.now == @until { break }
    if game.verdict is not none { fail Impossible {} }
    game.advance()
  }

  if next < @sent.size or (@was_conceded and game.verdict is not none) { fail Impossible {} }
  if @was_conceded { game.concede() }
  game
}
