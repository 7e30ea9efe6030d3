// Writing an order, one key at a time: a task, a place and, if you like, an hour, more steps and a
// fallback.
pub module

import extra/tui { Key }
import /src/command/headquarters { Headquarters }
import /src/command/orders {
  Fallback, Hour, Instruction, Step, Task, Trigger, last_hour, minutes_between_hours,
}
import /src/command/units { BrigadeId, Minute }
import /src/land/spots { Spot }
import /src/land/terrain { Terrain }

pub type Phase =
  | placing_goal
  | reviewing
  | choosing_task
  | setting_hour
  | choosing_trigger
  | placing_fallback

// The cursor is the last goal or the fallback itself, so the order is whole in every phase.
pub data Draft { instruction: Instruction, phase: Phase }

pub type Outcome = editing | canceled | finished

// With Shift, the cursor moves this many squares.
const long_move = 4

// A fallback starts this many squares behind the goal.
const usual_retreat = 4

// Returns a new draft, if this is the key for a task.
pub fn Draft.begin(key: Key, hq: Headquarters, brigade: BrigadeId) -> Draft? {
  here = hq.last_seen(brigade).at
  task: Task = match key {
    :char('m') => :march(here)
    :char('a') => :attack(here)
    :char('h') => :hold
    else => return none
  }

  phase: Phase = if task is :hold { :reviewing } else { :placing_goal }
  Draft { instruction: Instruction { brigade, task }, phase }
}

pub fn Draft.cursor(self) -> Spot? {
  match @phase {
    :placing_goal => @last_step().goal()
    :placing_fallback => @instruction.fallback?.to
    :reviewing | :choosing_task | :setting_hour | :choosing_trigger => none
  }
}

pub fn Draft.can_add_step(self) -> Bool { 0 < @instruction.steps().size < orders.most_steps }

// Esc can drop any step but the first.
pub fn Draft.can_drop_step(self) -> Bool { @instruction.steps().size > 1 }

pub fn Draft.can_set_hour(self, now: Minute) -> Bool {
  @instruction.last_step() is not none and now < last_hour
}

pub fn Draft.press(
  edit self,
  key: Key,
  is_shifted: Bool,
  land: Terrain,
  hq: Headquarters,
) -> Outcome {
  match (@phase, key) {
    (:placing_goal, :escape) if @can_drop_step() => @drop_step()
    (:placing_goal | :reviewing, :escape) => return :canceled
    (:reviewing, :enter) => return :finished
    (:placing_goal | :reviewing, :char('f')) => @phase = :choosing_trigger
    (:placing_goal | :reviewing, :char('n')) if @can_add_step() => @phase = :choosing_task
    (:placing_goal | :reviewing, :char('t')) if @can_set_hour(hq.now) => @start_hour(land, hq)
    (:placing_goal | :setting_hour | :placing_fallback, :enter) => @phase = :reviewing
    (:setting_hour, :escape) => {
      @set_hour(none)
      @phase = :reviewing
    }
    (:setting_hour, _) => {
      hour = @last_step().hour else panic("an hour is being set")
      (across, down) = direction(key)
      @set_hour(hour_from(hour + across * minutes_between_hours - down * 60, hq.now))
    }
    (:choosing_task, :escape) => @phase = :reviewing
    (:choosing_task, :char('m')) => @add_step(:march(@last_step().goal()))
    (:choosing_task, :char('a')) => @add_step(:attack(@last_step().goal()))
    (:choosing_trigger | :placing_fallback, :escape) => {
      @instruction.fallback = none
      @phase = :reviewing
    }
    (:choosing_trigger, :char('e')) => @start_fallback(:enemy_near, hq)
    (:choosing_trigger, :char('o')) => @start_fallback(:outnumbered, hq)
    (:choosing_trigger, :char('l')) => @start_fallback(:heavy_losses, hq)
    (:placing_goal | :placing_fallback, _) => {
      cursor = @cursor() else panic("a place is being chosen")
      @put_cursor(moved(cursor, key, is_shifted, landmarks(land, hq)))
    }
    else => {}
  }

  :editing
}

fn Draft.last_step(self) -> Step {
  @instruction.last_step() else panic("Hold is neither aimed nor given more")
}

fn Draft.earlier_steps(self) -> List<Step> {
  steps = @instruction.steps()
  steps[..steps.size - 1]
}

fn Draft.set_steps(edit self, steps: [Step]) {
  @instruction = Instruction.in_steps(@instruction.brigade, steps, @instruction.fallback)
}

fn Draft.set_last_step(edit self, step: Step) { @set_steps(@earlier_steps() + [step]) }

fn Draft.add_step(edit self, task: Task) {
  @set_steps(@instruction.steps() + [Step { task }])
  @phase = :placing_goal
}

fn Draft.drop_step(edit self) {
  @set_steps(@earlier_steps())
  @phase = :reviewing
}

fn Draft.set_hour(edit self, hour: Hour?) { @set_last_step(Step { ..@last_step(), hour }) }

fn Draft.start_hour(edit self, land: Terrain, hq: Headquarters) {
  ready = hq.expected_through(land, @instruction.brigade, @earlier_steps())
  @set_hour(hour_from(ready, hq.now))
  @phase = :setting_hour
}

// Returns the first hour from `wanted` on that's later than now, or else the last of the day.
fn hour_from(wanted: Minute, now: Minute) -> Hour {
  require 0 <= now < last_hour

  claim now < result
  claim result >= min(wanted, last_hour)
  claim result - minutes_between_hours < wanted or result - minutes_between_hours <= now

  wanted.clamp(now + 1, last_hour).round_up(minutes_between_hours)
}

fn Draft.start_fallback(edit self, trigger: Trigger, hq: Headquarters) {
  front =
    @instruction.last_step().map(step => step.goal()) else hq.last_seen(@instruction.brigade).at
  to = spots.nearest(front.x + usual_retreat * hq.side.rearward(), front.y)
  @instruction.fallback = Fallback { trigger, to }
  @phase = :placing_fallback
}

fn Draft.put_cursor(edit self, spot: Spot) {
  if @phase is :placing_goal {
    step = @last_step()
    @set_last_step(Step {
      ..step,
      task: if step.task is :attack(_) { :attack(spot) } else { :march(spot) },
    })
  } else if edit @instruction.fallback is some(fallback) {
    fallback.to = spot
  }
}

// The places that Tab jumps to: the villages, the enemy as he was reported, and the general's hill.
fn landmarks(land: Terrain, hq: Headquarters) -> List<Spot> {
  var places = land.villages.map(village => village.at)
  for foe in hq.chart.fighting_force(hq.side.enemy(), 0) { places.push_unique(foe.at) }
  places.push_unique(hq.hill)
  places
}

fn moved(cursor: Spot, key: Key, is_shifted: Bool, places: [Spot]) -> Spot {
  if key is :tab {
    current = places.find(cursor) else return places[if is_shifted { places.size - 1 } else { 0 }]
    return places[(current + if is_shifted { -1 } else { 1 }).floor_mod(places.size)]
  }

  (across, down) = direction(key)
  squares = if is_shifted or key is :char('A'..='Z') { long_move } else { 1 }
  spots.nearest(cursor.x + across * squares, cursor.y + down * squares)
}

table direction(key: Key) -> (Int, Int) {
  :left or :char('h') or :char('H')  => (-1, 0)
  :right or :char('l') or :char('L') => (1, 0)
  :up or :char('k') or :char('K')    => (0, -1)
  :down or :char('j') or :char('J')  => (0, 1)
  else                               => (0, 0)
}
