// Raises an army from a seed, and draws it up in front of its general.
import random { Rng }
import /src/command/headquarters { Commander }
import /src/command/temper { Temper }
import /src/command/units { Arm, Side }
import /src/land/spots { Spot }
import ./troops { Troops }

pub data Army { troops: List<Troops>, commanders: List<Commander> }

table surnames(side: Side) -> [Str; 12] {
  :blue => [
    "Abbot", "Blake", "Crane", "Drake", "Ellis", "Frome", "Grey", "Hale", "Innes", "Keane", "Lowe",
    "Moore",
  ]
  :red  => [
    "Arnim", "Brandt", "Dorn", "Falk", "Graf", "Horn", "Kleist", "Lenz", "Roth", "Stein", "Tauber",
    "Voss",
  ]
}

// From north to south: each brigade's arm, and how far it stands ahead of the hill and to its
// south.
const line_of_battle: List<(Arm, Int, Int)> = [
  (:horse, 2, -3),
  (:foot, 3, -2),
  (:foot, 3, -1),
  (:foot, 3, 1),
  (:foot, 3, 2),
  (:horse, 2, 3),
]

// Both armies have the same strength and two officers of each temper, dealt out differently.
pub fn raise(side: Side, hill: Spot, edit rng: Rng) -> Army {
  names = rng.sample(surnames(side), units.brigades_per_side)
  var tempers = Temper.all.flat_map(temper => [temper, temper])
  var foot: List<Int> = [2000, 2200, 2600, 2800], horse: List<Int> = [1100, 1400]
  rng.shuffle(edit tempers)
  rng.shuffle(edit foot)
  rng.shuffle(edit horse)

  var army = Army { troops: [], commanders: [] }
  for index, id in units.brigades_of(side) {
    (arm, ahead, south) = line_of_battle[index]
    men = if arm is :foot { foot.remove(0) } else { horse.remove(0) }
    at = Spot { x: hill.x - ahead * side.rearward(), y: hill.y + south }
    army.troops.push(Troops { id, arm, at, mustered: men, men })
    army.commanders.push(Commander { name: names[index], temper: tempers[index] })
  }

  army
}
