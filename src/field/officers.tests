// In whole battles, each officer has an understudy, who's told only what the umpire allows.
import /src/command/decisions { Reason }
import /src/command/letters { Report }
import /src/command/orders { Step }
import /src/command/units { BrigadeId }
import ./battle { Battle, place }
import ./scripted { Move }
import ./umpire

fn umpire_the_decisions(before: Battle, game: Battle) {
  incidents = game.incidents[before.incidents.size..]
  for index, troops in game.armies {
    var understudy = copy before.staffs[index]
    for incident in incidents.filter(each => each.brigade == troops.id) {
      if incident.fate is :delivered | :set_aside and incident.mission is :outward(order) {
        expect incident.at.steps_to(troops.at) <= 1
        expect understudy.officer.receive(order, troops.men) == (incident.fate is :delivered)
      }
    }

    outlook = umpire.outlook(game.land, troops, game.armies, game.now)
    understudy.decision = understudy.officer.decide(game.land, outlook)
    understudy.clerk.record(outlook)
    staff = game.staffs[index]
    expect staff.decision == understudy.decision and staff.officer == understudy.officer
    expect staff.clerk.chart == understudy.clerk.chart
  }
}

// Marches the brigades again, in the battle's order, on the decisions that the replay would show.
fn umpire_the_marches(before: Battle, game: Battle) {
  var armies = copy before.armies
  for turn in 0..armies.size {
    index = if game.now % 2 == 0 { turn } else { armies.size - 1 - turn }
    outlook = umpire.outlook(game.land, armies[index], armies, game.now)
    edit troops = armies[index]
    action = before.staffs[index].decision.action
    if action is :move(goal) | :close_with(_, goal)
        and (action is :move(_) or troops.at.steps_to(goal) > 1) {
      troops.march(
        game.land,
        goal,
        () => before.staffs[index].officer.next_square(game.land, outlook, goal),
        square => outlook.foes().any(foe => foe.at == square),
      )
    } else {
      troops.halt()
    }

    expect game.armies[index].at == troops.at and game.armies[index].stride == troops.stride
  }
}

test "an officer decides and marches by the orders that reached him and what he sees, and no more" (
  seed: u32,
  moves: List<Move>,
) {
  set_time_limit(120s)
  _ = scripted.play(seed, moves, (before, game) => {
    umpire_the_decisions(before, game)
    umpire_the_marches(before, game)
  })
}

// What an onlooker has seen of a brigade since its order came. `reached` counts the goals that it
// has been at or beside, in turn and each no sooner than its hour.
data Watch { reached: Size = 0, has_given_up: Bool = false }

fn is_due(step: Step, now: Int) -> Bool { (step.hour else 0) <= now }

test "nobody acts on a step before its hour, before the last goal, or after giving the order up" (
  seed: u32,
  moves: List<Move>,
) {
  set_time_limit(120s)
  var watches = List.filled(12, Watch {})
  _ = scripted.play(seed, scripted.plans(seed) + moves, (before, game) => {
    for index, staff in game.staffs {
      order = staff.officer.order else continue
      if before.staffs[index].officer.order != order { watches[index] = Watch {} }
      edit watch = watches[index]
      steps = order.instruction.steps()
      while steps.get(watch.reached) is some(step)
          and is_due(step, game.now)
          and game.armies[index].at.steps_to(step.goal()) <= 1 {
        watch.reached += 1
      }

      allowed = steps.first_items(watch.reached + 1)
        .filter(step => is_due(step, game.now) and not watch.has_given_up)
        .map(step => step.task)
      match staff.decision.reason {
        :marching(goal) => expect allowed.has(:march(goal))
        :advancing(goal) => expect allowed.has(:attack(goal))
        :assaulting(_) | :balking(_) | :pursuing(_) =>
          expect allowed.any(task => task is :attack(_))
        :waiting(hour, task) => {
          expect game.now < hour and not watch.has_given_up
          expect steps.first_items(watch.reached + 1).has(Step { task, hour })
        }
        :withdrawing(_, _) | :fleeing | :missed(_) => watch.has_given_up = true
        else => {}
      }
    }
  })
}

test "on either side, nobody chases or fires on a shattered brigade" (
  seed: u32,
  moves: List<Move>,
) {
  set_time_limit(120s)
  _ = scripted.play(seed, moves + scripted.busy_day(seed), (before, game) => {
    for index, troops in game.armies {
      if troops.condition is :shattered {
        expect game.staffs.all(staff => staff.decision.reason != :pursuing(troops.id))
      }

      if before.armies[index].condition is :shattered {
        expect troops.men == before.armies[index].men
      }

      if troops.activity is :fighting {
        expect game.armies.any(other => {
          other.id.side != troops.id.side
            and other.is_next_to(troops)
            and before.armies[place(other.id)].condition is not :shattered
        })
      }
    }
  })
}

fn umpire_the_calls_for_orders(seed: u32, moves: [Move]) {
  var last_letters = Map<BrigadeId, Report>()
  _ = scripted.play(seed, moves, (_, game) => {
    for rider in game.riders {
      if rider.mission is :homeward(letter)
          and letter.enclosed() is some(report)
          and report.written() == game.now {
        last_letters[rider.brigade] = report
      }
    }

    for brigade, letter in last_letters {
      if game.staffs[place(brigade)].decision.reason is :withdrawn(_) | :rallied | :missed(_) {
        expect letter.wants_orders() or game.now - letter.written() < 15
      }
    }
  })
}

test "an officer who wants orders has written so, unless he wrote in the last 15 minutes" (
  seed: u32,
  has_plans: Bool,
  moves: List<Move>,
) {
  set_time_limit(120s)
  first_moves = if has_plans { scripted.plans(seed) } else { scripted.short_retreats(seed) }
  umpire_the_calls_for_orders(seed, first_moves + moves)
}

test "he has written so in the battles where a retreat was over before his next letter" {
  seed = u32(each(36, 68, 77, 99))
  umpire_the_calls_for_orders(seed, scripted.short_retreats(seed))
}

fn is_on_his_way(reason: Reason) -> Bool {
  reason is :marching(_) | :advancing(_) | :returning(_) | :withdrawing(_, _)
}

fn umpire_the_fights(seed: u32, moves: [Move]) {
  var fought = [0; 12], stood = [0; 12]
  _ = scripted.play(seed, moves, (before, game) => {
    for index, troops in game.armies {
      is_stuck =
        is_on_his_way(before.staffs[index].decision.reason) and troops.activity is not :marching
      fought[index] = if is_stuck and troops.activity is :fighting { fought[index] + 1 } else { 0 }
      stood[index] = if is_stuck { stood[index] + 1 } else { 0 }
      expect fought[index] <= 1

      // Nor does he stand idle instead, though a second enemy may step into his new way.
      expect stood[index] <= 2
    }
  })
}

test "nobody stands and fights for more than a minute while he says that he's on his way" (
  seed: u32,
  moves: List<Move>,
) {
  set_time_limit(120s)
  umpire_the_fights(seed, scripted.short_retreats(seed) + moves)
}

test "nobody does so where he's barred just as he leaves one fight, and then falls back" {
  umpire_the_fights(1005, scripted.short_retreats(1005))
}
