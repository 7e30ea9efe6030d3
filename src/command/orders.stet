// What a general can write to a brigade.
pub module

import /src/land/spots { Spot }
import ./units { BrigadeId, Minute, nightfall }

// To hold is to stay wherever the order finds you.
pub type Task = march(Spot) | hold | attack(Spot)

pub fn Task.goal(self) -> Spot? {
  match self {
    :march(spot) | :attack(spot) => spot
    :hold => none
  }
}

pub table Trigger | phrase: Str {
  enemy_near      | "if the enemy nears"
  outnumbered     | "if outnumbered"
  heavy_losses    | "if losses mount"
}

pub data Fallback { trigger: Trigger, to: Spot }

pub const minutes_between_hours = 5
pub const last_hour = nightfall - minutes_between_hours

// A time that an order can name.
pub type Hour = Minute where 0 < it <= last_hour and it % minutes_between_hours == 0

// One part of a march or an attack, which isn't to be begun before its hour.
pub data Step { task: Task, hour: Hour? = none } where task is not :hold

pub fn Step.goal(self) -> Spot { @task.goal() else panic("a step is never to hold") }

pub const most_steps = 3

// An order before it's sent. `task` and `hour` are Hold or the first step, and `later` has any
// others. That's because saves hold this type, and had it before orders had steps. Only this file
// needs to know so: elsewhere, use `in_steps`, `steps` and `last_step`, or give just a `task`.
pub data Instruction {
  brigade: BrigadeId,
  task: Task,
  hour: Hour? = none,
  later: List<Step> = [],
  fallback: Fallback? = none,
} where later.size < most_steps and (task is not :hold or (hour is none and later.is_empty()))

// With no steps, it's an order to hold.
pub fn Instruction.in_steps(
  brigade: BrigadeId,
  steps: [Step],
  fallback: Fallback? = none,
) -> Instruction {
  require steps.size <= most_steps

  claim result.steps() == steps and result.brigade == brigade and result.fallback == fallback

  first = steps.first() else return Instruction { brigade, task: :hold, fallback }
  Instruction { brigade, task: first.task, hour: first.hour, later: steps[1..], fallback }
}

// Hold has no steps.
pub fn Instruction.steps(self) -> List<Step> {
  if @task is :hold { [] } else { [Step { task: @task, hour: @hour }] + @later }
}

pub fn Instruction.last_step(self) -> Step? {
  claim result == @steps().last()

  if @task is :hold { return none }
  @later.last() else Step { task: @task, hour: @hour }
}

// Whether it's a single task, to be begun at once.
pub fn Instruction.is_plain(self) -> Bool { @hour is none and @later.is_empty() }

// A general numbers his orders as he writes them, so two in one minute can still be told apart.
pub data Order { serial: Size, written: Minute, instruction: Instruction }

// An order's step, counting from 0.
internal spec fn step_of(order: Order?, index: Int) -> Step? {
  given = (try order).instruction
  if given.task is :hold { return none }
  if index == 0 { Step { task: given.task, hour: given.hour } } else { given.later.get(index - 1) }
}
