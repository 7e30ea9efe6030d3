// How an officer gets through his order: its steps, their hours, and when he gives it up.
part of officer

// How far he has got with his order. One who's `under_way` is on the last step that he began,
// and one who's `early` or `too_late` keeps a post for the hour of the next.
type Stage =
  | unsettled
  | early(post: Spot, Hour, Task)
  | too_late(post: Spot, Hour)
  | under_way
  | posted(Spot)
  | retiring(Spot, Cause)
  | retired(Spot)
  | scattered

// Returns a step of the order that he has, counting from 0.
fn Officer.step(self, index: Int) -> Step? {
  claim result == step_of(@order, index)

  (try @order).instruction.steps().get(index)
}

fn Officer.current_step(self) -> Step? {
  if @stage is :under_way { @step(@steps_begun - 1) } else { none }
}

fn Officer.update_stage(edit self, land: Terrain, outlook: Outlook) {
  claim keeps_the_hours(old self, self, outlook.own.seen)
  claim finishes_each_step(old self, self, outlook)
  claim gives_up_for_good(old self, self)
  claim delays_no_more(old self, self, outlook.own.seen)
  claim if not outlook.own.condition.can_fight { @stage is :scattered }

  here = outlook.own.at
  if not outlook.own.condition.can_fight { @stage = :scattered }
  match @stage {
    :scattered | :retired(_) => {}
    :retiring(refuge, _) => if @berth(land, outlook, refuge) == here { @stage = :retired(refuge) }
    _ if @retreat(outlook) is some(retiring) => @stage = retiring
    :unsettled => @come_to_step(outlook, here)
    :early(_, hour, _) => if outlook.own.seen >= hour { @begin_step(outlook) }
    :under_way | :too_late(_, _) | :posted(_) => {}
  }

  // A step may be finished as soon as it's begun.
  while @current_step() is some(step) and @has_finished(land, outlook, step) {
    @come_to_step(outlook, step.goal())
  }
}

fn Officer.has_finished(self, land: Terrain, outlook: Outlook, step: Step) -> Bool {
  claim if result { is_done(step, outlook) }

  is_contested = step.task is :attack(goal) and @quarry(outlook, goal) is not none
  @berth(land, outlook, step.goal()) == outlook.own.at and not is_contested
}

// He turns to the next step of his order, and keeps `post` unless it's time to begin one.
fn Officer.come_to_step(edit self, outlook: Outlook, post: Spot) {
  now = outlook.own.seen
  match @step(@steps_begun) {
    none => @stage = :posted(post)
    some(Step { task, hour: some(hour) }) if now < hour => @stage = :early(post, hour, task)
    some(Step { hour: some(hour), .. }) if not @temper.goes_on(now - hour) =>
      @stage = :too_late(post, hour)
    some(_) => @begin_step(outlook)
  }
}

// He sets out as he would on a new order, except that his losses still count from the old one.
fn Officer.begin_step(edit self, outlook: Outlook) {
  @steps_begun += 1
  @stage = :under_way
  @tracks = Tracks.new()
  @keep_track(outlook.own.at)
}

// Returns where he'll retire to and why, if it's time to.
fn Officer.retreat(self, outlook: Outlook) -> Stage? {
  odds = outlook.odds_here()
  if @order?.instruction.fallback is some(fallback) {
    peril = Peril {
      nearest_foe: outlook.foes().map(foe => foe.at.steps_to(outlook.own.at)).min(),
      odds,
      percent_lost: 100 - (outlook.own.men * 100).ceil_div(@men_when_ordered),
    }

    if not @temper.is_triggered(fallback.trigger, peril) { return none }
    return :retiring(fallback.to, :fallback(fallback.trigger, peril))
  }

  if not @temper.loses_heart(odds) { return none }
  :retiring(toward_rear(outlook.own, 5), :lost_heart(odds))
}

// Returns how an hour is keeping him from his next step, if one is.
pub fn Officer.delay(self) -> Reason? {
  match @stage {
    :early(_, hour, task) => :waiting(hour, task)
    :too_late(_, hour) => :missed(hour)
    else => none
  }
}

// The rest of this file is for the claims, and repeats some of the code on purpose.

spec fn has_run(officer: Officer) -> Bool {
  officer.stage is :retiring(_, _) | :retired(_) | :scattered
}

spec fn has_given_up(officer: Officer) -> Bool {
  has_run(officer) or officer.stage is :too_late(_, _)
}

spec fn steps_finished(officer: Officer) -> Int {
  officer.steps_begun - if officer.stage is :under_way { 1 } else { 0 }
}

// He begins steps in turn, and none before its hour.
spec fn keeps_the_hours(was: Officer, now: Officer, minute: Int) -> Bool {
  now.steps_begun >= was.steps_begun and every index in was.steps_begun..now.steps_begun {
    step_of(was.order, index) is some(step) and (step.hour else minute) <= minute
  }
}

// He's at its goal and, if it's an attack, sees no enemy there who can still fight.
spec fn is_done(step: Step, outlook: Outlook) -> Bool {
  outlook.has_reached(step.goal())
    and if step.task is :attack(goal) {
      every other in outlook.others {
        other.brigade.side == outlook.own.brigade.side
          or not other.condition.can_fight
          or not goal.is_within(3, other.at)
      }
    }
}

// Unless he runs from it, he leaves a step only when it's done.
spec fn finishes_each_step(was: Officer, now: Officer, outlook: Outlook) -> Bool {
  has_run(now) or every index in steps_finished(was)..steps_finished(now) {
    step_of(was.order, index) is some(step) and is_done(step, outlook)
  }
}

// Once he has fallen back, broken or missed an hour, he begins no more of that order.
spec fn gives_up_for_good(was: Officer, now: Officer) -> Bool {
  if has_given_up(was) or has_run(now) { has_given_up(now) and now.steps_begun == was.steps_begun }
}

// He waits no longer than the hour, and misses it only if he's later than his temper allows.
spec fn delays_no_more(was: Officer, now: Officer, minute: Int) -> Bool {
  match now.stage {
    :early(_, hour, _) => minute < hour
    :too_late(_, hour) => was.stage is :too_late(_, _) or not was.temper.goes_on(minute - hour)
    else => true
  }
}
