import /src/command/orders { Instruction }
import /src/land/generate
import /src/command/samples { at, foot, red, report }
import /src/command/units { Side }
import ./muster { foot_at }

const hill = Spot { x: 3, y: 8 }

// The tests of riders with orders are run for both armies, which have to be alike.
fn first_of(side: Side) -> BrigadeId { BrigadeId { side, number: 1 } }

// A rider for the first brigade, which was last reported 16 squares to the east.
fn sent_east(side: Side, serial: Size = 0) -> Rider {
  var known = Chart.new()
  known.note(foot(first_of(side), at(19, 8)))
  instruction = Instruction { brigade: first_of(side), task: :hold }
  Rider.with_order(Order { serial, written: 0, instruction }, hill, known)
}

// Rides to the end of the journey, and returns each thing that happened, with its minute.
fn journey(
  edit rider: Rider,
  armies: [Troops],
  seed: u32 = 1,
  land: Terrain = Terrain.flat(),
) -> List<(Progress, Minute)> {
  var happened = List<(Progress, Minute)>()
  for now in 1..500 {
    progress = rider.ride(land, armies, Dice { seed, now }, editions.latest)
    if progress is not :riding { happened.push((progress, now)) }
    if progress is :found_brigade | :reached_hill | :captured { break }
  }

  happened
}

test "a ride takes time, and more over rough country" {
  side = each(Side.all)
  var rider = sent_east(side), woods = Terrain.flat()
  expect journey(edit rider, [foot_at(first_of(side), 19, 8)]) == [(:found_brigade, 38)]

  for spot in spots.all() { woods.set_ground(spot, :wood) }
  rider = sent_east(side)
  expect journey(edit rider, [foot_at(first_of(side), 19, 8)], land: woods)
    == [(:found_brigade, 75)]
}

test "he rides to where the brigade was, and loses time if it has gone" (seed: u32) {
  side = each(Side.all)
  var rider = sent_east(side)
  happened = journey(edit rider, [foot_at(first_of(side), 19, 1)], seed)
  expect happened[0] == (:lost_the_trail, 40) and happened[1].1 >= 48
}

test "sometimes he never finds it, and comes back to say so" {
  side = each(Side.all)
  var failures = 0
  for seed in 0..100 {
    var rider = sent_east(side)
    if journey(edit rider, [foot_at(first_of(side), 19, 1)], u32(seed)).last()?.0 == :reached_hill {
      expect rider.mission == :homeward(:not_found(0))
      failures += 1
    }
  }

  expect 1 <= failures <= 30
}

test "enemy horse beside the brigade take some riders, and not all" {
  side = each(Side.all)
  armies = [
    foot_at(first_of(side), 19, 8),
    Troops { ..foot_at(first_of(side.enemy()), 19, 9), arm: :horse },
  ]
  var captures = 0
  for serial in 0..100 {
    var rider = sent_east(side, serial)
    if journey(edit rider, armies).last()?.0 == :captured { captures += 1 }
  }

  expect 20 <= captures <= 80
}

test "he brings home what he passed on the way" {
  var rider = Rider.with_report(report(0, at(19, 8)), hill, Chart.new())
  expect journey(edit rider, [foot_at(red(1), 10, 5)]) == [(:reached_hill, 40)]
  expect rider.chart.of(red(1))?.at == at(10, 5)
}

test "a rider who turns back from a river is no faster for the time that he spent in it" {
  side = each(Side.all)
  var land = Terrain.flat()
  for spot in spots.all() {
    land.set_ground(spot, if spot.x == 16 { :river } else { :road })
  }

  var rider = sent_east(side)
  armies = [foot_at(first_of(side), 19, 1)]
  for now in 1..=29 {
    _ = rider.ride(land, armies, Dice { seed: 1, now }, editions.latest)
  }

  // He has been wading for nine minutes. Twelve squares of road take 19 and a half.
  expect rider.at == at(15, 8)
  rider.turn_home(:not_found(0), Chart.new())
  expect journey(edit rider, armies, land: land) is [(:reached_hill, 19 | 20)]
}

test "however often he turns aside, no stretch of his ride is quicker than its ground allows" (
  seed: u32,
) {
  side = each(Side.all)
  var rng = random.new(seed), rider = sent_east(side)
  land = generate.battlefield(edit rng).terrain

  // For each square that he has entered, the minute and the effort of his whole ride to there.
  var steps: List<(Minute, Int)> = [(0, 0)]
  for now in 1..200 {
    if rng.below(6) == 0 {
      rider.destination = spots.from_index(rng.below(land.squares.size))
    }

    from = rider.at
    rider.gallop(land, now, editions.latest)
    if rider.at == from { continue }
    total = steps[steps.size - 1].1 + land.effort(from, rider.at)

    // An open square takes 100, and he may have had part of a minute in hand.
    expect steps.all(((minute, effort)) => total - effort < 40 * (now - minute + 1))
    steps.push((now, total))
  }

  expect steps.size > 10
}
