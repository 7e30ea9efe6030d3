import system { FakeDisk }
import tasks
import ./command/orders { Fallback, Instruction, Step }
import ./command/samples { at, blue, red }
import ./command/units
import ./replay/history { History }

with Fs, Disk, FileInfo, FileControl = FakeDisk.new()

fn battle_at(minute: Int) -> Battle {
  var game = Battle.new(7)
  fallback = Fallback { trigger: :outnumbered, to: at(9, 9) }
  game.send(Instruction { brigade: blue(2), task: :attack(at(19, 8)), fallback })
  game.send(Instruction { brigade: blue(3), task: :hold })
  for _ in 0..minute { game.advance() }
  game
}

test "a loaded battle is the one that was saved, down to the riders on the road" {
  game = battle_at(each(0, 3, 200, 540))
  var shelf = Shelf.empty()
  expect shelf.has_unsaved(game)
  shelf.save(game)
  (loaded, loaded_shelf) = load("battle-7.save")
  expect loaded == game and not shelf.has_unsaved(game) and not loaded_shelf.has_unsaved(game)
}

test "a battle replaces its own file, and never another's" {
  var first = Shelf.empty(), second = Shelf.empty()
  first.save(battle_at(10))
  second.save(battle_at(20))
  second.save(battle_at(30))
  expect load("battle-7.save").0.now == 10 and load("battle-7-2.save").0.now == 30
  expect Fs.files.size == 2
}

test "two games that save the same battle at once get a file each" {
  minutes = [10, 20]
  _ = tasks.map(minutes, minute => {
    var shelf = Shelf.empty()
    shelf.save(battle_at(minute))
  })

  expect [load("battle-7.save").0.now, load("battle-7-2.save").0.now].sorted() == minutes
}

test "two games that carry on from one file don't save over each other" {
  var original = Shelf.empty()
  original.save(battle_at(0))
  shelves = [load("battle-7.save").1, load("battle-7.save").1]
  simulate(only: [], () => {
    _ = tasks.map([0, 1], index => {
      var shelf = copy shelves[index]
      shelf.save(battle_at(1 + index))
      shelf.save(battle_at(3 + index))
    })
  })

  expect Fs.files.size == 2
  expect [load("battle-7.save").0.now, load("battle-7-2.save").0.now].sorted() == [3, 4]
}

test "a battle whose file has gone saves there again, unless another has taken the name" {
  var first = Shelf.empty(), second = Shelf.empty()
  first.save(battle_at(10))
  io.remove("battle-7.save")
  first.save(battle_at(15))
  expect load("battle-7.save").0.now == 15

  io.remove("battle-7.save")
  second.save(battle_at(20))
  first.save(battle_at(30))
  expect load("battle-7.save").0.now == 20 and load("battle-7-2.save").0.now == 30
}

test "a battle that can't go back in its own file takes a free name" {
  io.make_folders("stick")
  io.save("stick/mine.save", encode(battle_at(10)))
  var shelf = load("stick/mine.save").1
  io.remove_tree("stick")
  if each(false, true) { io.make_folders("stick/mine.save") }

  shelf.save(battle_at(20))
  shelf.save(battle_at(30))
  expect load("battle-7.save").0.now == 30 and Fs.files.size == 1
}

test "a save that fails leaves the last one, and the battle still unsaved" {
  var shelf = Shelf.empty()
  shelf.save(battle_at(10))
  Fs.free_bytes = 0
  expect shelf.save(battle_at(20)) fails io.Error { reason: :full, .. }
  expect load("battle-7.save").0.now == 10 and shelf.has_unsaved(battle_at(20))
}

test "a power cut during a save leaves the old battle or the new" {
  var shelf = Shelf.empty()
  shelf.save(battle_at(10))
  Disk.power_loss_after = each(0..8)
  shelf.save(battle_at(20)) catch _ {}
  Disk.restart(each(0..4))
  expect load("battle-7.save").0.now is 10 | 20
}

test "a file with any one bit changed is refused" {
  whole = encode(each(battle_at(20), planned_battle_at(0)))
  for index in 0..whole.size {
    for bit in 0..8 {
      var damaged = copy whole
      damaged[index] ^= 1 << bit
      expect decode(damaged) fails _
    }
  }
}

test "a battle that now plays out differently is refused" {
  saved = SavedBattle { record: Record.of(battle_at(20)), check: 1 }
  expect decode(bytes.encode(saved)) fails :plays_differently
  expect decode("a shopping list") fails :not_a_battle
}

// The first version of the game wrote this. Its hash holds only while the battle goes the same way.
const old_save: [u8] = embed "golden/battle-30.save"

test "a save from an earlier version still loads" {
  game = decode(old_save)
  expect game.now == 500 and game.general(:blue).errands.size == 9
}

const second_edition_save: [u8] = embed "golden/battle-250.save"

test "a save from the second edition still loads" {
  game = decode(second_edition_save)
  expect game.edition is :second and game.now == 450
}

// An officer paces in each of these battles if it's fought under the second edition.
const save_with_pacing: [u8] = embed "golden/battle-7.save"
const third_edition_save: [u8] = embed "golden/battle-19.save"

test "saves from just before and after officers kept their tracks still load" {
  (contents, edition) =
    each((save_with_pacing, Edition.second), (third_edition_save, Edition.third))
  game = decode(contents)
  expect game.edition == edition and game.now == 360
}

test "an older battle keeps its rules when it's carried on, saved again and replayed" {
  var game = decode(old_save)
  while game.verdict is none { game.advance() }
  expect game.edition is :first and decode(encode(game)) == game

  last_scene = History.of(game).scenes[game.now]
  expect last_scene.facts.map(fact => fact.state) == game.truth()
  expect last_scene.charts == Side.all.map(side => game.general(side).chart)
}

test "a save keeps its edition even if the battle has so far gone the same under each" {
  game = Battle.new(7, each(Edition.all))
  expect decode(encode(game)) == game
}

// These were written just before orders had steps. The first has no orders, and the second has
// every task and every kind of fallback.
const unbegun_save: [u8] = embed "golden/battle-42.save"
const save_with_fallbacks: [u8] = embed "golden/battle-43.save"

test "saves from before orders had steps still load" {
  expect decode(unbegun_save) == Battle.new(42, :third)
  game = decode(save_with_fallbacks)
  expect game.now == 400 and game.general(:blue).errands.size == 7
}

fn planned_battle_at(minute: Int) -> Battle {
  var game = Battle.new(7)
  steps = [
    Step { task: :march(at(9, 9)), hour: 30 },
    Step { task: :attack(at(19, 8)), hour: 120 },
    Step { task: :march(at(19, 2)) },
  ]
  game.send(Instruction.in_steps(blue(2), steps))
  game.send(Instruction.in_steps(blue(3), [Step { task: :march(at(9, 5)), hour: 5 }]))
  for _ in 0..minute { game.advance() }
  game
}

test "a save keeps an order's steps and hours" {
  game = planned_battle_at(each(0, 20, 200))
  expect decode(encode(game)) == game
}

// By 13:00, one officer has waited twice, and another has missed an hour.
const save_with_steps: [u8] = embed "golden/battle-42-steps.save"

test "a save from the first version with steps still loads" {
  game = decode(save_with_steps)
  expect game.now == 240 and game.staffs[2].decision.reason == :missed(5)
}

test "a battle under any edition takes an order in steps, and keeps it in a save" {
  var game = Battle.new(42, each(Edition.all))
  steps = [Step { task: :march(at(10, 7)), hour: 10 }, Step { task: :march(at(10, 3)) }]
  game.send(Instruction.in_steps(blue(3), steps))
  for _ in 0..90 { game.advance() }
  expect game.staffs[2].decision.reason == :holding(at(10, 3)) and decode(encode(game)) == game
}

// These were written just before the fourth edition. Each battle has a fault that it cured, and has
// to keep it.
const save_with_pursuit: [u8] = embed "golden/battle-10.save"
const save_with_held_up_march: [u8] = embed "golden/battle-77.save"

test "in a save from the third edition, a shattered brigade is still chased and fired on" {
  game = decode(save_with_pursuit)
  expect game.now == 420 and game.staffs[1].decision.reason == :pursuing(red(4))
  expect game.armies[9].condition is :shattered and game.armies[9].men == 1
}

test "in a save from the third edition, an officer who's held up writes what he did before" {
  game = decode(save_with_held_up_march)
  letter = game.general(:blue).inbox.first_where(each => units.clock_time(each.at) == "11:11")
  report = letter?.letter.enclosed() else panic("Ellis wrote from Marden")
  expect report.own.activity is :fighting and report.reason is :marching(_)
}

// In the first, officers are held up as they fall back. In the second, a chase shatters a brigade.
const save_with_barred_retreats: [u8] = embed "golden/battle-17.save"
const save_after_pursuit: [u8] = embed "golden/battle-21.save"

test "saves from the fourth edition still load" {
  game = decode(each(save_with_barred_retreats, save_after_pursuit))
  expect game.edition is :fourth and game.now == 420
}
