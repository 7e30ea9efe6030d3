// Whole battles for tests to watch: a player who follows a script, and some scripts for him.
import /src/command/orders { Fallback, Hour, Instruction, Step, Task, Trigger }
import /src/command/units { BrigadeId, Number }
import /src/land/spots { Spot }
import ./battle { Battle }

// The player waits, and then gives an order. Its first task stands apart so that generated moves
// have marches and attacks: given just a list of steps, the generator leaves it empty.
pub data Move {
  wait: u8,
  number: Number,
  task: Task,
  hour: Hour? = none,
  later: LaterSteps = [],
  fallback: Fallback?,
}

pub type LaterSteps = List<Step> where it.size <= 2

fn Move.instruction(self) -> Instruction {
  steps = if @task is :hold { [] } else { [Step { task: @task, hour: @hour }] + @later }
  Instruction.in_steps(BrigadeId { side: :blue, number: @number }, steps, @fallback)
}

// Plays a battle to its end, and calls `watch` with how it stood before and after each minute. The
// player opens by attacking the villages, so that there's always a fight.
pub fn play(seed: u32, moves: [Move], watch: fn(Battle, Battle)) -> Battle {
  var game = Battle.new(seed), next = 0, waited = 0
  for brigade in units.brigades_of(:blue) {
    village = game.land.villages[(brigade.number - 1) / 2]
    game.send(Instruction { brigade, task: :attack(village.at) })
  }

  while game.verdict is none {
    while moves.get(next) is some(move) and move.wait / 4 <= waited {
      if game.general(:blue).riders_at_hand() > 0 { game.send(move.instruction()) }
      (next, waited) = (next + 1, 0)
    }

    before = copy game
    game.advance()
    watch(before, game)
    waited += 1
  }

  game
}

// Twelve attacks, all over the middle of the field.
pub fn busy_day(seed: Int) -> List<Move> {
  List.filled_by(12, turn => Move {
    wait: u8((seed * 7 + turn * 53) % 200),
    number: 1 + (seed + turn * 5) % 6,
    task: :attack(Spot { x: 14 + (seed + turn * 7) % 12, y: (seed + turn * 5) % 17 }),
    fallback: none,
  })
}

// An order for each brigade that takes many words: a march between the villages, with a fallback.
pub fn long_orders(seed: Int) -> List<Move> {
  List.filled_by(6, turn => Move {
    wait: 40,
    number: 1 + turn,
    task: :march(Spot { x: 25, y: 5 + 6 * (turn / 3) }),
    fallback: Fallback { trigger: Trigger.all[(seed + turn) % 3], to: Spot { x: 10, y: 5 } },
  })
}

// A plan for each brigade: to gather short of the villages, attack on an hour, and then move on.
pub fn plans(seed: Int) -> List<Move> {
  List.filled_by(6, turn => Move {
    wait: 20,
    number: 1 + turn,
    task: :march(Spot { x: 11 + seed % 3, y: 4 + 8 * (turn / 3) }),
    hour: 5 + 10 * ((seed + turn) % 6),
    later: [
      Step { task: :attack(Spot { x: 19, y: 3 + 5 * (turn / 2) }), hour: 70 + 5 * (seed % 20) },
      Step { task: :march(Spot { x: 25, y: 5 }), hour: 150 + 30 * ((seed + turn) % 7) },
    ],
    fallback: Fallback { trigger: Trigger.all[(seed + turn) % 3], to: Spot { x: 10, y: 5 } },
  })
}

// Each brigade is to hold at or short of a village, with a refuge so near that a retreat is soon
// over. Some refuges are the village itself, which the enemy may have.
pub fn short_retreats(seed: u32) -> List<Move> {
  villages = Battle.new(seed).land.villages
  List.filled_by(6, turn => {
    village = villages[turn / 2].at
    Move {
      wait: 40,
      number: 1 + turn,
      task: :march(Spot { ..village, x: village.x - (seed + turn / 2) % 3 }),
      fallback: Fallback {
        trigger: Trigger.all[(seed + turn) % 3],
        to: Spot { ..village, x: village.x - (seed / 3 + turn) % 4 },
      },
    }
  })
}
