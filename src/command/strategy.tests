import /src/land/terrain { Village }
import ./letters { Report }
import ./samples { at, blue, foot, general, hear, red, report }

const north = Spot { x: 19, y: 2 }
const middle = Spot { x: 19, y: 8 }
const south = Spot { x: 19, y: 14 }

fn land() -> Terrain {
  villages = [north, middle, south].map(spot => Village { name: "Holm", at: spot })
  Terrain { ..Terrain.flat(), villages }
}

// Writes all that he wants to, and returns it.
fn give_orders(edit hq: Headquarters, neglected: Size = 0) -> List<Instruction> {
  var given = List<Instruction>()
  while next_order(land(), hq, neglected) is some(instruction) {
    _ = hq.write(land(), instruction)
    given.push(instruction)
  }

  given
}

fn sent_to(given: [Instruction], goal: Spot) -> Int {
  given.count(each => each.task.goal() == goal)
}

fn hear_of(edit hq: Headquarters, enemies: [Sighting]) {
  hear(edit hq, Report { ..report(0), own: hq.last_seen(red(1)) }, enemies)
}

test "he opens with one order for each brigade, and most go to two villages" {
  var hq = general(:red)
  given = give_orders(edit hq)
  expect given.map(each => each.brigade) == units.brigades_of(:red)
  expect sent_to(given, north) <= 1 and sent_to(given, middle) >= 2 and sent_to(given, south) >= 2
}

test "he stays away from a village where a strong enemy was reported, true or not" {
  var hq = general(:red)
  hear_of(edit hq, [1, 2, 3].map(number => foot(blue(number), south)))
  expect sent_to(give_orders(edit hq), south) == 0
}

test "he waits for his rider, and writes again only when he's overdue" {
  var hq = general(:red)
  _ = give_orders(edit hq)
  due = hq.errands.map(errand => errand.due).min() else panic("he sent riders")
  hear_of(edit hq, [1, 2, 3].map(number => foot(blue(number), south)))
  hq.watch(due, [], [])
  expect give_orders(edit hq).is_empty()
  hq.watch(due + 1, [], [])
  expect not give_orders(edit hq).is_empty()
}

test "he attacks raiders who come near his hill" {
  var hq = general(:red)
  hq.watch(0, [foot(blue(1), at(33, 5))], [])
  expect give_orders(edit hq).any(each => each.task == :attack(at(33, 5)))
}
