// A brigade's commander. He's given the map, his orders and his outlook, and nothing else.
pub module

part officer/progress, officer/tactics

import /src/land/spots { Spot }
import /src/land/terrain { Terrain }
import ./chart { Sighting }
import ./decisions {
  Cause, Contact, Decision, Reason, goes_for_no_shattered, is_explained, names_only_the_seen,
}
import ./editions { Edition }
import ./orders { Hour, Order, Step, Task, step_of }
import ./outlook { Outlook }
import ./temper { Peril, Temper }
import ./tracks { Tracks }
import ./units { Men }

pub type Officer {
  pub readonly temper: Temper,
  edition: Edition,
  pub readonly order: Order? = none,
  pub readonly steps_begun: Size = 0,
  stage: Stage = :unsettled,
  men_when_ordered: Men = 0,
  tracks: Tracks = Tracks.new(),
}
  // Nothing but receiving an order changes the one that he's acting on.
  claim every method except [receive] { @order == old @order }
  // The hour that he's waiting for, or has missed, is that of his next step.
  claim match @stage {
    :early(_, hour, task) =>
      step_of(@order, @steps_begun) is some(next) and next.hour == hour and next.task == task
    :too_late(_, hour) => step_of(@order, @steps_begun)?.hour == hour
    else => true
  }

pub fn Officer.new(temper: Temper, edition: Edition = editions.latest) -> Officer {
  Officer { temper, edition }
}

// Takes up an order, and returns true, unless he already has one that was written later.
pub fn Officer.receive(edit self, order: Order, men: Men) -> Bool {
  claim result == match old @order {
    some(standing) => standing.serial < order.serial
    none => true
  }

  claim if result { @order == order and @steps_begun == 0 } else { identical(self, old self) }

  if @order is some(standing) and standing.serial >= order.serial { return false }
  @order = order
  @steps_begun = 0
  @stage = :unsettled
  @men_when_ordered = men
  @tracks = Tracks.new()
  true
}

pub fn Officer.decide(edit self, land: Terrain, outlook: Outlook) -> Decision {
  // The reason that he gives is for what he does, and names no enemy that he can't see.
  claim is_explained(result)
  claim names_only_the_seen(result.reason, outlook)

  // He never goes for a shattered brigade.
  claim if @edition.has(:shattered_are_spared) { goes_for_no_shattered(result, outlook) }

  // He says "as ordered" only of the order that he has, and that none has come only if none has.
  claim match result.reason {
    :awaiting_orders => @order is none
    :marching(goal) => @current_step()?.task == :march(goal)
    :advancing(goal) => @current_step()?.task == :attack(goal)
    :assaulting(_) => @current_step()?.task is some(:attack(_))
    else => true
  }

  claim keeps_the_hours(old self, self, outlook.own.seen)
  claim finishes_each_step(old self, self, outlook)
  claim gives_up_for_good(old self, self)
  claim delays_no_more(old self, self, outlook.own.seen)

  // What he says of an hour, a retreat or a rout is how he really stands with his order.
  claim match result.reason {
    :waiting(_, _) | :missed(_) => @delay() == result.reason
    :withdrawing(_, _) | :withdrawn(_) | :fleeing | :rallied => has_run(self)
    else => true
  }

  // He says that his men have broken just when they have.
  claim (result.reason is :fleeing) == (outlook.own.condition is :routed | :shattered)

  @keep_track(outlook.own.at)
  @update_stage(land, outlook)
  match @stage {
    :unsettled => panic("he has just read his order")
    :under_way => match @current_step()?.task {
      some(:march(goal)) => @march(land, outlook, goal)
      some(:attack(goal)) => @attack(land, outlook, goal)
      some(:hold) | none => panic("an officer with nowhere to go is posted")
    }
    :early(post, _, _) | :too_late(post, _) | :posted(post) => @guard(land, outlook, post)
    :retiring(refuge, cause) => @make_for(land, outlook, refuge, :withdrawing(refuge, cause))
    :retired(refuge) => @rest(outlook, :withdrawn(refuge))
    :scattered if outlook.own.condition.can_fight => @rest(outlook, :rallied)
    :scattered => Decision {
      action: :move(toward_rear(outlook.own, spots.width)),
      reason: :fleeing,
    }
  }
}

// Returns the next square on his way, or none if he's there.
pub fn Officer.next_square(self, land: Terrain, outlook: Outlook, goal: Spot) -> Spot? {
  outlook.next_square(land, goal, spot => @tracks.dread_of(spot))
}

fn Officer.keep_track(edit self, here: Spot) {
  if @edition.has(:officers_keep_tracks) { @tracks.note(here) }
}

// Returns where to stand at `goal`. If he has looked for a better square and come back, he stays.
fn Officer.berth(self, land: Terrain, outlook: Outlook, goal: Spot) -> Spot {
  outlook.berth(land, goal, will_stay: @tracks.has_come_back_to(outlook.own.at))
}

fn toward_rear(own: Sighting, squares: Int) -> Spot {
  spots.nearest(own.at.x + squares * own.brigade.side.rearward(), own.at.y)
}
