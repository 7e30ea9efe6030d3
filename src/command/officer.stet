// A brigade's commander. He's given the map, his orders and his outlook, and nothing else.
pub module

import /src/land/spots { Spot }
import /src/land/terrain { Terrain }
import ./chart { Sighting }
import ./decisions {
  Cause, Contact, Decision, Reason, goes_for_no_shattered, is_explained, names_only_the_seen,
}
import ./editions { Edition }
import ./orders { Hour, Order, Step, Task }
import ./outlook { Outlook }
import ./temper { Peril, Temper }
import ./tracks { Tracks }
import ./units { Men }

// How far he has got with his order. One who's `under_way` is on the last step that he began,
// and one who's `early` or `too_late` keeps a post for the hour of the next.
type Stage =
  | unsettled
  | early(post: Spot, Hour, Task)
  | too_late(post: Spot, Hour)
  | under_way
  | posted(Spot)
  | retiring(Spot, Cause)
  | retired(Spot)
  | scattered

pub type Officer {
  pub readonly temper: Temper,
  edition: Edition,
  pub readonly order: Order? = none,
  pub readonly steps_begun: Size = 0,
  stage: Stage = :unsettled,
  men_when_ordered: Men = 0,
  tracks: Tracks = Tracks.new(),
}
  // Nothing but receiving an order changes the one that he's acting on.
  claim every method except [receive] { @order == old @order }
  // The hour that he's waiting for, or has missed, is that of his next step.
  claim match @stage {
    :early(_, hour, task) =>
      step_of(@order, @steps_begun) is some(next) and next.hour == hour and next.task == task
    :too_late(_, hour) => step_of(@order, @steps_begun)?.hour == hour
    else => true
  }

// An order's step, counting from 0.
spec fn step_of(order: Order?, index: Int) -> Step? {
  given = (try order).instruction
  if given.task is :hold { return none }
  if index == 0 { Step { task: given.task, hour: given.hour } } else { given.later.get(index - 1) }
}

spec fn has_run(officer: Officer) -> Bool {
  officer.stage is :retiring(_, _) | :retired(_) | :scattered
}

spec fn has_given_up(officer: Officer) -> Bool {
  has_run(officer) or officer.stage is :too_late(_, _)
}

spec fn steps_finished(officer: Officer) -> Int {
  officer.steps_begun - if officer.stage is :under_way { 1 } else { 0 }
}

// He begins steps in turn, and none before its hour.
spec fn keeps_the_hours(was: Officer, now: Officer, minute: Int) -> Bool {
  now.steps_begun >= was.steps_begun and every index in was.steps_begun..now.steps_begun {
    step_of(was.order, index) is some(step) and (step.hour else minute) <= minute
  }
}

// He's at its goal and, if it's an attack, sees no enemy there who can still fight.
spec fn is_done(step: Step, outlook: Outlook) -> Bool {
  outlook.has_reached(step.goal())
    and if step.task is :attack(goal) {
      every other in outlook.others {
        other.brigade.side == outlook.own.brigade.side
          or not other.condition.can_fight
          or not goal.is_within(3, other.at)
      }
    }
}

// Unless he runs from it, he leaves a step only when it's done.
spec fn finishes_each_step(was: Officer, now: Officer, outlook: Outlook) -> Bool {
  has_run(now) or every index in steps_finished(was)..steps_finished(now) {
    step_of(was.order, index) is some(step) and is_done(step, outlook)
  }
}

// Once he has fallen back, broken or missed an hour, he begins no more of that order.
spec fn gives_up_for_good(was: Officer, now: Officer) -> Bool {
  if has_given_up(was) or has_run(now) { has_given_up(now) and now.steps_begun == was.steps_begun }
}

// He waits no longer than the hour, and misses it only if he's later than his temper allows.
spec fn delays_no_more(was: Officer, now: Officer, minute: Int) -> Bool {
  match now.stage {
    :early(_, hour, _) => minute < hour
    :too_late(_, hour) => was.stage is :too_late(_, _) or not was.temper.goes_on(minute - hour)
    else => true
  }
}

// A bold officer leaves his road or his post for an enemy this close to it, and an order to attack
// a square covers the enemies this close to that.
const reach = 3

// How far a bold officer chases a beaten enemy from the square that he was told to attack.
const pursuit_reach = 5

pub fn Officer.new(temper: Temper, edition: Edition = editions.latest) -> Officer {
  Officer { temper, edition }
}

// Takes up an order, and returns true, unless he already has one that was written later.
pub fn Officer.receive(edit self, order: Order, men: Men) -> Bool {
  claim result == match old @order {
    some(standing) => standing.serial < order.serial
    none => true
  }

  claim if result { @order == order and @steps_begun == 0 } else { identical(self, old self) }

  if @order is some(standing) and standing.serial >= order.serial { return false }
  @order = order
  @steps_begun = 0
  @stage = :unsettled
  @men_when_ordered = men
  @tracks = Tracks.new()
  true
}

pub fn Officer.decide(edit self, land: Terrain, outlook: Outlook) -> Decision {
  // The reason that he gives is for what he does, and names no enemy that he can't see.
  claim is_explained(result)
  claim names_only_the_seen(result.reason, outlook)

  // He never goes for a shattered brigade.
  claim if @edition.has(:shattered_are_spared) { goes_for_no_shattered(result, outlook) }

  // He says "as ordered" only of the order that he has, and that none has come only if none has.
  claim match result.reason {
    :awaiting_orders => @order is none
    :marching(goal) => @current_step()?.task == :march(goal)
    :advancing(goal) => @current_step()?.task == :attack(goal)
    :assaulting(_) => @current_step()?.task is some(:attack(_))
    else => true
  }

  claim keeps_the_hours(old self, self, outlook.own.seen)
  claim finishes_each_step(old self, self, outlook)
  claim gives_up_for_good(old self, self)
  claim delays_no_more(old self, self, outlook.own.seen)

  // What he says of an hour, a retreat or a rout is how he really stands with his order.
  claim match result.reason {
    :waiting(_, _) | :missed(_) => @delay() == result.reason
    :withdrawing(_, _) | :withdrawn(_) | :fleeing | :rallied => has_run(self)
    else => true
  }

  // He says that his men have broken just when they have.
  claim (result.reason is :fleeing) == (outlook.own.condition is :routed | :shattered)

  @keep_track(outlook.own.at)
  @update_stage(land, outlook)
  match @stage {
    :unsettled => panic("he has just read his order")
    :under_way => match @current_step()?.task {
      some(:march(goal)) => @march(land, outlook, goal)
      some(:attack(goal)) => @attack(land, outlook, goal)
      some(:hold) | none => panic("an officer with nowhere to go is posted")
    }
    :early(post, _, _) | :too_late(post, _) | :posted(post) => @guard(land, outlook, post)
    :retiring(refuge, cause) => @make_for(land, outlook, refuge, :withdrawing(refuge, cause))
    :retired(refuge) => @rest(outlook, :withdrawn(refuge))
    :scattered if outlook.own.condition.can_fight => @rest(outlook, :rallied)
    :scattered => Decision {
      action: :move(toward_rear(outlook.own, spots.width)),
      reason: :fleeing,
    }
  }
}

// Returns the next square on his way, or none if he's there.
pub fn Officer.next_square(self, land: Terrain, outlook: Outlook, goal: Spot) -> Spot? {
  outlook.next_square(land, goal, spot => @tracks.dread_of(spot))
}

fn Officer.keep_track(edit self, here: Spot) {
  if @edition.has(:officers_keep_tracks) { @tracks.note(here) }
}

// Returns where to stand at `goal`. If he has looked for a better square and come back, he stays.
fn Officer.berth(self, land: Terrain, outlook: Outlook, goal: Spot) -> Spot {
  outlook.berth(land, goal, will_stay: @tracks.has_come_back_to(outlook.own.at))
}

// Returns a step of the order that he has, counting from 0.
fn Officer.step(self, index: Int) -> Step? {
  claim result == step_of(@order, index)

  (try @order).instruction.steps().get(index)
}

fn Officer.current_step(self) -> Step? {
  if @stage is :under_way { @step(@steps_begun - 1) } else { none }
}

fn Officer.update_stage(edit self, land: Terrain, outlook: Outlook) {
  claim keeps_the_hours(old self, self, outlook.own.seen)
  claim finishes_each_step(old self, self, outlook)
  claim gives_up_for_good(old self, self)
  claim delays_no_more(old self, self, outlook.own.seen)
  claim if not outlook.own.condition.can_fight { @stage is :scattered }

  here = outlook.own.at
  if not outlook.own.condition.can_fight { @stage = :scattered }
  match @stage {
    :scattered | :retired(_) => {}
    :retiring(refuge, _) => if @berth(land, outlook, refuge) == here { @stage = :retired(refuge) }
    _ if @retreat(outlook) is some(retiring) => @stage = retiring
    :unsettled => @come_to_step(outlook, here)
    :early(_, hour, _) => if outlook.own.seen >= hour { @begin_step(outlook) }
    :under_way | :too_late(_, _) | :posted(_) => {}
  }

  // A step may be finished as soon as it's begun.
  while @current_step() is some(step) and @has_finished(land, outlook, step) {
    invariant finishes_each_step(old self, self, outlook)
    invariant if not outlook.own.condition.can_fight { @stage is :scattered }

    @come_to_step(outlook, step.goal())
  }
}

fn Officer.has_finished(self, land: Terrain, outlook: Outlook, step: Step) -> Bool {
  claim if result { is_done(step, outlook) }

  is_contested = step.task is :attack(goal) and @quarry(outlook, goal) is not none
  @berth(land, outlook, step.goal()) == outlook.own.at and not is_contested
}

// He turns to the next step of his order, and keeps `post` unless it's time to begin one.
fn Officer.come_to_step(edit self, outlook: Outlook, post: Spot) {
  now = outlook.own.seen
  match @step(@steps_begun) {
    none => @stage = :posted(post)
    some(Step { task, hour: some(hour) }) if now < hour => @stage = :early(post, hour, task)
    some(Step { hour: some(hour), .. }) if not @temper.goes_on(now - hour) =>
      @stage = :too_late(post, hour)
    some(_) => @begin_step(outlook)
  }
}

// He sets out as he would on a new order, except that his losses still count from the old one.
fn Officer.begin_step(edit self, outlook: Outlook) {
  @steps_begun += 1
  @stage = :under_way
  @tracks = Tracks.new()
  @keep_track(outlook.own.at)
}

// Returns where he'll retire to and why, if it's time to.
fn Officer.retreat(self, outlook: Outlook) -> Stage? {
  odds = outlook.odds_here()
  if @order?.instruction.fallback is some(fallback) {
    peril = Peril {
      nearest_foe: outlook.foes().map(foe => foe.at.steps_to(outlook.own.at)).min(),
      odds,
      percent_lost: 100 - (outlook.own.men * 100).ceil_div(@men_when_ordered),
    }

    if not @temper.is_triggered(fallback.trigger, peril) { return none }
    return :retiring(fallback.to, :fallback(fallback.trigger, peril))
  }

  if not @temper.loses_heart(odds) { return none }
  :retiring(toward_rear(outlook.own, 5), :lost_heart(odds))
}

// Only an enemy ahead of him matters, so an order to march away breaks off a fight.
fn Officer.march(edit self, land: Terrain, outlook: Outlook, goal: Spot) -> Decision {
  claim names_only_the_seen(result.reason, outlook)

  here = outlook.own.at
  if outlook.foes().first_where(foe => foe.at.tenths_to(goal) < here.tenths_to(goal)) is some(foe) {
    met = contact(outlook, foe)
    if here.is_within(reach, foe.at) and @temper.seizes_chance(met.odds) {
      return @close_with(outlook, foe, :seizing_chance(met))
    }

    if here.is_within(@temper.wariness, foe.at) { return @rest(outlook, :halted_by(met)) }
  }

  @make_for(land, outlook, goal, :marching(goal))
}

fn Officer.attack(edit self, land: Terrain, outlook: Outlook, goal: Spot) -> Decision {
  claim names_only_the_seen(result.reason, outlook)

  foe = @quarry(outlook, goal) else return @make_for(land, outlook, goal, :advancing(goal))
  if not foe.condition.can_fight { return @close_with(outlook, foe, :pursuing(foe.brigade)) }
  met = contact(outlook, foe)
  if @temper.dares_attack(met.odds) { return @close_with(outlook, foe, :assaulting(met)) }
  @rest(outlook, :balking(met))
}

// Returns the enemy that an order to attack `goal` means, as he reads it.
fn Officer.quarry(self, outlook: Outlook, goal: Spot) -> Sighting? {
  claim if result is some(foe) { outlook.others.has(foe) }

  foes = outlook.foes()
  if foes.first_where(foe => goal.is_within(reach, foe.at) or outlook.is_next_to(foe))
      is some(foe) {
    return foe
  }

  if @temper is not :bold { return none }
  outlook.enemies().first_where(enemy => {
    is_spared = enemy.condition is :shattered and @edition.has(:shattered_are_spared)
    not enemy.condition.can_fight and not is_spared and goal.is_within(pursuit_reach, enemy.at)
  })
}

fn Officer.guard(edit self, land: Terrain, outlook: Outlook, post: Spot) -> Decision {
  claim names_only_the_seen(result.reason, outlook)

  is_at_post = outlook.own.at == @berth(land, outlook, post)
  if outlook.adjacent_foe() is some(foe) and (is_at_post or not @is_tempted(outlook, post, foe)) {
    return @rest(outlook, :defending(contact(outlook, foe)))
  }

  if outlook.foes().first() is some(foe) and @is_tempted(outlook, post, foe) {
    return @close_with(outlook, foe, :seizing_chance(contact(outlook, foe)))
  }

  if not is_at_post { return @make_for(land, outlook, post, :returning(post)) }
  if @order is none { return @rest(outlook, :awaiting_orders) }
  @rest(outlook, @delay() else :holding(post))
}

fn Officer.is_tempted(self, outlook: Outlook, post: Spot, foe: Sighting) -> Bool {
  post.is_within(reach, foe.at) and @temper.seizes_chance(outlook.odds_against(foe))
}

// Returns how an hour is keeping him from his next step, if one is.
pub fn Officer.delay(self) -> Reason? {
  match @stage {
    :early(_, hour, task) => :waiting(hour, task)
    :too_late(_, hour) => :missed(hour)
    else => none
  }
}

// He moves to his berth at `goal`, unless he's held up, and then he stands to fight.
fn Officer.make_for(
  edit self,
  land: Terrain,
  outlook: Outlook,
  goal: Spot,
  reason: Reason,
) -> Decision {
  berth = @berth(land, outlook, goal)
  if @held_up_by(land, outlook, berth) is some(foe) {
    return @rest(outlook, :defending(contact(outlook, foe)))
  }

  Decision { action: :move(berth), reason }
}

// Returns the enemy to fight, if his men are at a stand next to one and can get no nearer to
// `goal`.
fn Officer.held_up_by(self, land: Terrain, outlook: Outlook, goal: Spot) -> Sighting? {
  if not @edition.has(:held_up_stand_to_fight) or outlook.own.activity is :marching { return none }
  nearest = try outlook.adjacent_foe()
  next = @next_square(land, outlook, goal) else return nearest
  if outlook.foes().any(foe => foe.at == next) { nearest } else { none }
}

// He goes for an enemy, unless that means leaving a square that he keeps coming back to. To stand
// there is no rest, which would wipe out his tracks and so set him off again.
fn Officer.close_with(self, outlook: Outlook, foe: Sighting, reason: Reason) -> Decision {
  if not outlook.is_next_to(foe) and @tracks.is_baffled_at(outlook.own.at) {
    return stand(outlook, :baffled_by(foe.brigade))
  }

  Decision { action: :close_with(foe.brigade, foe.at), reason }
}

// He stands, and forgets the way that he came.
fn Officer.rest(edit self, outlook: Outlook, reason: Reason) -> Decision {
  @tracks.rest_at(outlook.own.at)
  stand(outlook, reason)
}

// A brigade that stands next to an enemy has to fight him, whatever it stopped for.
fn stand(outlook: Outlook, reason: Reason) -> Decision {
  claim if names_only_the_seen(reason, outlook) { names_only_the_seen(result.reason, outlook) }

  foe = outlook.adjacent_foe() else return Decision { action: :stand, reason }
  Decision { action: :stand, reason: :defending(contact(outlook, foe)) }
}

fn contact(outlook: Outlook, foe: Sighting) -> Contact {
  Contact { foe: foe.brigade, odds: outlook.odds_against(foe) }
}

fn toward_rear(own: Sighting, squares: Int) -> Spot {
  spots.nearest(own.at.x + squares * own.brigade.side.rearward(), own.at.y)
}
