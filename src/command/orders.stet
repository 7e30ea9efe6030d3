// What a general can write to a brigade.
pub module

import /src/land/spots { Spot }
import ./units { BrigadeId, Minute }

// To hold is to stay wherever the order finds you.
pub type Task = march(Spot) | hold | attack(Spot)

pub fn Task.goal(self) -> Spot? {
  match self {
    :march(spot) | :attack(spot) => spot
    :hold => none
  }
}

pub table Trigger | phrase: Str {
  enemy_near      | "if the enemy nears"
  outnumbered     | "if outnumbered"
  heavy_losses    | "if losses mount"
}

pub data Fallback { trigger: Trigger, to: Spot }

// An order before it's sent.
pub data Instruction { brigade: BrigadeId, task: Task, fallback: Fallback? = none }

// A general numbers his orders as he writes them, so two in one minute can still be told apart.
pub data Order { serial: Size, written: Minute, instruction: Instruction }
