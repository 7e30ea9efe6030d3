// Makes a battlefield from a seed: a hill for each general, and three villages between them.
pub module

import random { Rng }
import ./spots { Spot }
import ./terrain { Ground, Terrain, Village }

pub data Battlefield { terrain: Terrain, west_hill: Spot, east_hill: Spot }

const village_names: List<Text> = [
  "Ashby", "Belmar", "Corven", "Dunlow", "Elstow", "Farne", "Gorsey", "Holm", "Ketter", "Lydd",
  "Marden", "Orwell", "Pell", "Rusk", "Thorn", "Wexley",
]

const middle = spots.width / 2

pub fn battlefield(edit rng: Rng) -> Battlefield {
  var land = Terrain.flat()
  for _ in 0..6 { scatter(edit land, :hill, rng.between(10, 22), edit rng) }
  for _ in 0..11 { scatter(edit land, :wood, rng.between(8, 24), edit rng) }
  dig_river(edit land, edit rng)

  west_hill = Spot { x: 3, y: rng.between(6, 10) }
  east_hill = Spot { x: spots.width - 4, y: rng.between(6, 10) }
  for summit in [west_hill, east_hill] { raise_hill(edit land, summit) }

  found_villages(edit land, edit rng)
  for at, village in copy land.villages {
    for summit in [west_hill, east_hill] { lay_road(edit land, village.at, summit) }
    if at > 0 { lay_road(edit land, village.at, land.villages[at - 1].at) }
  }

  // The roads end at the foot of each hill.
  for summit in [west_hill, east_hill] {
    for spot in summit.neighbors() + [summit] { land.set_ground(spot, :hill) }
  }

  Battlefield { terrain: land, west_hill, east_hill }
}

// Grows one patch of ground from a random square.
fn scatter(edit land: Terrain, ground: Ground, size: Int, edit rng: Rng) {
  var patch: List<Spot> = [Spot { x: rng.below(spots.width), y: rng.below(spots.height) }]
  for _ in 0..size {
    from = patch[rng.below(patch.size)]
    (across, down) = [(1, 0), (-1, 0), (0, 1), (0, -1)][rng.below(4)]
    patch.push_unique(spots.nearest(from.x + across, from.y + down))
  }

  for spot in patch { land.set_ground(spot, ground) }
}

// The river winds from north to south, and has no diagonal gap for troops to slip through.
fn dig_river(edit land: Terrain, edit rng: Rng) {
  var x = middle + rng.between(-3, 3)
  for y in 0..spots.height {
    next_x = (x + rng.between(-1, 1)).clamp(middle - 5, middle + 5)
    (left, right) = (min(x, next_x), max(x, next_x))
    for bank in [left - 1, right + 1] {
      if rng.below(4) == 0 { land.set_ground(Spot { x: bank, y }, :marsh) }
    }

    for water in left..=right { land.set_ground(Spot { x: water, y }, :river) }
    x = next_x
  }
}

// A general's hill has clear ground around it, for his army to form up in his sight.
fn raise_hill(edit land: Terrain, summit: Spot) {
  for spot in spots.all() {
    if summit.steps_to(spot) <= 1 {
      land.set_ground(spot, :hill)
    } else if summit.is_within(4, spot) {
      land.set_ground(spot, :open)
    }
  }
}

// One village is nearer to each army, and one is in the middle. The villages are too far apart for
// a brigade to hold two.
fn found_villages(edit land: Terrain, edit rng: Rng) {
  names = rng.sample(village_names, 3)
  lean = rng.between(2, 4)
  var offsets = [-lean, 0, lean]
  rng.shuffle(edit offsets)
  for number, offset in offsets {
    at = Spot { x: middle + offset, y: 2 + 6 * number }
    land.set_ground(at, :village)
    land.villages.push(Village { name: names[number], at })
  }
}

fn lay_road(edit land: Terrain, from: Spot, to: Spot) {
  for spot in land.route(from, to, _ => 0) {
    match land.ground(spot) {
      :river => land.set_ground(spot, :bridge)
      :open | :wood | :hill | :marsh => land.set_ground(spot, :road)
      :road | :bridge | :village => {}
    }
  }
}

fn from_seed(seed: Int) -> Battlefield {
  var rng = random.new(seed)
  battlefield(edit rng)
}

test "a battlefield has three villages, well apart, and a hill for each general" (seed: u32) {
  field = from_seed(seed)
  villages = field.terrain.villages
  expect Set.of(villages.map(village => village.name)).size == 3
  for village in villages {
    expect field.terrain.ground(village.at) is :village
    expect villages.count(other => other.at.steps_to(village.at) < 6) == 1
  }

  expect field.terrain.ground(field.west_hill) is :hill
  expect field.terrain.ground(field.east_hill) is :hill
}

test "a seed always gives the same battlefield, and another seed gives another" {
  expect from_seed(1) == from_seed(1) and from_seed(1) != from_seed(2)
}
