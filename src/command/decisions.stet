// What an officer can decide to do, and the reasons that he can give in letters and in the replay.
pub module

import /src/land/spots { Spot }
import ./orders { Hour, Task, Trigger }
import ./outlook { Outlook }
import ./temper { Odds, Peril }
import ./units { BrigadeId }

// A brigade that stands or closes with an enemy fires. One that moves doesn't.
pub type Action = stand | move(Spot) | close_with(foe: BrigadeId, at: Spot)

// An enemy, and the odds that the officer reckoned against him.
pub data Contact { foe: BrigadeId, odds: Odds }

pub type Cause = fallback(Trigger, Peril) | lost_heart(Odds)

pub type Reason =
  | awaiting_orders
  | holding(Spot)
  | waiting(Hour, Task)
  | missed(Hour)
  | returning(Spot)
  | marching(Spot)
  | advancing(Spot)
  | assaulting(Contact)
  | balking(Contact)
  | seizing_chance(Contact)
  | halted_by(Contact)
  | defending(Contact)
  | pursuing(BrigadeId)
  | baffled_by(BrigadeId)
  | withdrawing(Spot, Cause)
  | withdrawn(Spot)
  | fleeing
  | rallied

// The reason is made with the action, so the replay never has to guess at it.
pub data Decision { action: Action, reason: Reason }

internal spec fn is_explained(decision: Decision) -> Bool {
  match decision.reason {
    :awaiting_orders | :holding(_) | :withdrawn(_) | :rallied => decision.action is :stand
    :waiting(_, _) | :missed(_) => decision.action is :stand
    :balking(_) | :halted_by(_) | :defending(_) | :baffled_by(_) => decision.action is :stand
    :returning(goal) | :marching(goal) | :advancing(goal) | :withdrawing(goal, _) =>
      decision.action is :move(to) and to.steps_to(goal) <= 1
    :fleeing => decision.action is :move(_)
    :assaulting(_) | :seizing_chance(_) | :pursuing(_) =>
      decision.action is :close_with(foe, _) and named_enemy(decision.reason) == foe
  }
}

spec fn named_enemy(reason: Reason) -> BrigadeId? {
  match reason {
    :assaulting(met) | :balking(met) | :seizing_chance(met) => met.foe
    :halted_by(met) | :defending(met) => met.foe
    :pursuing(foe) | :baffled_by(foe) => foe
    else => none
  }
}

internal spec fn names_only_the_seen(reason: Reason, outlook: Outlook) -> Bool {
  if named_enemy(reason) is some(named) {
    any other in outlook.others { other.brigade == named }
  }
}

internal spec fn goes_for_no_shattered(decision: Decision, outlook: Outlook) -> Bool {
  if decision.action is :close_with(foe, _) {
    any other in outlook.others { other.brigade == foe and other.condition is not :shattered }
  }
}
