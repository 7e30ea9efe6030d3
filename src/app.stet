// The state of the interface.
import random
import ./land/generate { Battlefield }

pub data App { field: Battlefield }

pub fn App.new(seed: u32) -> App {
  var rng = random.new(seed)
  App { field: generate.battlefield(edit rng) }
}
