// Whole battles, watched by an umpire who knows everything, to see that nobody else does.
import /src/command/orders { Fallback, Hour, Instruction, Step, Task, Trigger }
import /src/command/units { BrigadeId, Number, Side }
import /src/land/spots { Spot }
import /src/land/terrain { Eye }
import ./battle { Battle, place }
import ./troops { Troops }
import ./umpire

// The player waits, and then gives an order. Its first task stands apart so that generated moves
// have marches and attacks: given just a list of steps, the generator leaves it empty.
pub data Move {
  wait: u8,
  number: Number,
  task: Task,
  hour: Hour? = none,
  later: LaterSteps = [],
  fallback: Fallback?,
}

pub type LaterSteps = List<Step> where it.size <= 2

fn Move.instruction(self) -> Instruction {
  steps = if @task is :hold { [] } else { [Step { task: @task, hour: @hour }] + @later }
  Instruction.in_steps(BrigadeId { side: :blue, number: @number }, steps, @fallback)
}

// Plays a battle to its end, and calls `watch` with how it stood before and after each minute. The
// player opens by attacking the villages, so that there's always a fight.
pub fn play(seed: u32, moves: [Move], watch: fn(Battle, Battle)) -> Battle {
  var game = Battle.new(seed), next = 0, waited = 0
  for brigade in units.brigades_of(:blue) {
    village = game.land.villages[(brigade.number - 1) / 2]
    game.send(Instruction { brigade, task: :attack(village.at) })
  }

  while game.verdict is none {
    while moves.get(next) is some(move) and move.wait / 4 <= waited {
      if game.general(:blue).riders_at_hand() > 0 { game.send(move.instruction()) }
      (next, waited) = (next + 1, 0)
    }

    before = copy game
    game.advance()
    watch(before, game)
    waited += 1
  }

  game
}

// Where everyone was at the end of a minute. `eyes` has blue's and then red's.
data Scene { armies: List<Troops>, eyes: List<List<Eye>> }

fn scene_of(game: Battle) -> Scene {
  eyes = Side.all.map(side => {
    var found: List<Eye> = [umpire.general_eye(game.general(side).hill)]
    for troops in game.armies.filter(each => each.id.side == side) {
      found.push(umpire.officer_eye(game.land, troops))
    }

    for rider in game.riders.filter(each => each.brigade.side == side) {
      found.push(umpire.rider_eye(rider.at))
    }

    found
  })

  Scene { armies: game.armies, eyes }
}

// Not even on a road does a horse cover two squares in three minutes.
fn could_ride(from: Spot, to: Spot, minutes: Int) -> Bool {
  3 * (from.steps_to(to) - 1) <= 2 * minutes
}

fn umpire_the_news(seed: u32, moves: [Move]) {
  var scenes: List<Scene> = [scene_of(Battle.new(seed))]
  _ = play(seed, moves, (before, game) => {
    scenes.push(scene_of(game))
    for side in Side.all {
      (was, hq) = (before.general(side), game.general(side))
      for id, news in hq.chart.latest {
        if was.chart.of(id) == news { continue }
        expect news.seen > (was.chart.of(id)?.seen else -1)

        real = scenes[news.seen].armies[place(id)]
        expect news.at == real.at and news.condition == real.condition
        if id.side != side { expect news.men % 500 == 0 }
        witnesses = scenes[news.seen].eyes[Int(side)].filter(eye => game.land.can_see(eye, real.at))
        expect witnesses.any(eye => could_ride(eye.at, hq.hill, game.now - news.seen))

        // If he didn't see it himself, a rider has just come in.
        is_in_view = news.seen == game.now and game.land.can_see(hq.eye(), real.at)
        expect is_in_view or hq.inbox.size > was.inbox.size
      }
    }
  })
}

test "a general knows only what his side saw, and no sooner than a horse could bring it" (
  seed: u32,
  moves: List<Move>,
) {
  set_time_limit(120s)
  umpire_the_news(seed, moves)
}

// Twelve attacks, all over the middle of the field.
pub fn busy_day(seed: Int) -> List<Move> {
  List.filled_by(12, turn => Move {
    wait: u8((seed * 7 + turn * 53) % 200),
    number: 1 + (seed + turn * 5) % 6,
    task: :attack(Spot { x: 14 + (seed + turn * 7) % 12, y: (seed + turn * 5) % 17 }),
    fallback: none,
  })
}

// An order for each brigade that takes many words: a march between the villages, with a fallback.
pub fn long_orders(seed: Int) -> List<Move> {
  List.filled_by(6, turn => Move {
    wait: 40,
    number: 1 + turn,
    task: :march(Spot { x: 25, y: 5 + 6 * (turn / 3) }),
    fallback: Fallback { trigger: Trigger.all[(seed + turn) % 3], to: Spot { x: 10, y: 5 } },
  })
}

// A plan for each brigade: to gather short of the villages, attack on an hour, and then move on.
pub fn plans(seed: Int) -> List<Move> {
  List.filled_by(6, turn => Move {
    wait: 20,
    number: 1 + turn,
    task: :march(Spot { x: 11 + seed % 3, y: 4 + 8 * (turn / 3) }),
    hour: 5 + 10 * ((seed + turn) % 6),
    later: [
      Step { task: :attack(Spot { x: 19, y: 3 + 5 * (turn / 2) }), hour: 70 + 5 * (seed % 20) },
      Step { task: :march(Spot { x: 25, y: 5 }), hour: 150 + 30 * ((seed + turn) % 7) },
    ],
    fallback: Fallback { trigger: Trigger.all[(seed + turn) % 3], to: Spot { x: 10, y: 5 } },
  })
}

test "news is no faster in the battles where a rider once outran his horse" {
  seed = each(1621, 1882, 2196, 3548)
  umpire_the_news(u32(seed), busy_day(seed))
}

test "an officer on either side has only orders that a rider brought him" (
  seed: u32,
  moves: List<Move>,
) {
  set_time_limit(120s)
  _ = play(seed, moves, (before, game) => {
    for index, troops in game.armies {
      (had, has) = (before.staffs[index].officer.order, game.staffs[index].officer.order)
      if has == had { continue }
      order = has else panic("an order was forgotten")
      hq = game.general(troops.id.side)
      expect order == hq.errands[order.serial].order and order.instruction.brigade == troops.id
      expect order.serial > (had?.serial else -1)
      expect could_ride(hq.hill, troops.at, game.now - order.written + 1)

      // The enemy general writes as a minute begins, so his rider may still have been on the hill.
      rider = before.riders.first_where(each => each.mission == :outward(order))
      expect rider is not none or order.written == before.now
      expect (rider?.at else hq.hill).steps_to(troops.at) <= 2

      // The rider wasn't one who had been captured.
      expect game.incidents.all(each => each.fate != :captured or each.mission != :outward(order))
    }
  })
}

test "no decision names an enemy that the officer can't see" (seed: u32, moves: List<Move>) {
  set_time_limit(120s)
  _ = play(seed, moves, (_, game) => {
    for index, troops in game.armies {
      named = match game.staffs[index].decision.reason {
        :assaulting(met) | :balking(met) | :seizing_chance(met) => met.foe
        :halted_by(met) | :defending(met) => met.foe
        :pursuing(foe) | :baffled_by(foe) => foe
        else => continue
      }

      expect game.land.can_see(umpire.officer_eye(game.land, troops), game.armies[place(named)].at)
    }
  })
}

test "enemies never pass through each other, and nobody moves two squares at once" (
  seed: u32,
  moves: List<Move>,
) {
  set_time_limit(120s)
  _ = play(seed, moves, (before, game) => {
    for index, troops in game.armies {
      was = before.armies[index]
      expect was.at.steps_to(troops.at) <= 1 and troops.men <= was.men
      if was.at == troops.at { continue }
      for other, enemy in before.armies {
        // Troops may overrun a routed brigade, even on the square that it has just run to.
        is_overrun = not was.condition.can_fight and enemy.at != troops.at
        if enemy.opposes(was) and not is_overrun { expect game.armies[other].at != troops.at }
      }
    }
  })
}

test "in real battles, riders are captured, lose the trail and are overtaken" {
  var fates = List<battle.Fate>(), overtaken = 0
  for seed in 0..12 {
    moves = List.filled_by(60, turn => Move {
      wait: u8(turn % 3 * 50),
      number: 1 + turn / 2 % 6,
      task: :attack(Spot { x: 14 + turn * 7 % 12, y: turn * 5 % 17 }),
      fallback: none,
    })

    game = play(u32(seed), moves, (_, _) => {})
    for incident in game.incidents { fates.push_unique(incident.fate) }
    overtaken += game.general(:blue).inbox.count(arrival => arrival.was_overtaken)
  }

  expect fates.size == battle.Fate.all.size and overtaken > 0
}

// Each brigade is to hold at or short of a village, with a refuge so near that a retreat is soon
// over. Some refuges are the village itself, which the enemy may have.
pub fn short_retreats(seed: u32) -> List<Move> {
  villages = Battle.new(seed).land.villages
  List.filled_by(6, turn => {
    village = villages[turn / 2].at
    Move {
      wait: 40,
      number: 1 + turn,
      task: :march(Spot { ..village, x: village.x - (seed + turn / 2) % 3 }),
      fallback: Fallback {
        trigger: Trigger.all[(seed + turn) % 3],
        to: Spot { ..village, x: village.x - (seed / 3 + turn) % 4 },
      },
    }
  })
}
