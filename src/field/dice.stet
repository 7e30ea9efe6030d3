// The battle's luck. Each roll has a stream of its own, named by what it's for, so that something
// which happens out of sight can't change the luck of anything else.
import random { Rng }
import /src/command/units { BrigadeId, Minute }

pub type Purpose = fire | capture | lead

// The luck of one minute of one battle.
pub data Dice { seed: u32, now: Minute }

// `which` tells apart several rolls for one brigade, such as those of its riders.
pub fn Dice.for_roll(self, purpose: Purpose, brigade: BrigadeId, which: Int = 0) -> Rng {
  who = 10 * Int(brigade.side) + brigade.number
  random.stream(@seed, ((which * 1000 + @now) * 100 + who) * 10 + Int(purpose))
}
