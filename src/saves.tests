import system { FakeDisk }
import tasks
import ./command/orders { Fallback, Instruction, Step }
import ./command/samples { at, blue }
import ./golden { Save }
import ./replay/history { History }

with Fs, Disk, FileInfo, FileControl = FakeDisk.new()

fn battle_at(minute: Int) -> Battle {
  var game = Battle.new(7)
  fallback = Fallback { trigger: :outnumbered, to: at(9, 9) }
  game.send(Instruction { brigade: blue(2), task: :attack(at(19, 8)), fallback })
  game.send(Instruction { brigade: blue(3), task: :hold })
  for _ in 0..minute { game.advance() }
  game
}

test "a loaded battle is the one that was saved, down to the riders on the road" {
  game = battle_at(each(0, 3, 200, 540))
  var shelf = Shelf.empty()
  expect shelf.has_unsaved(game)
  shelf.save(game)
  (loaded, loaded_shelf) = load("battle-7.save")
  expect loaded == game and not shelf.has_unsaved(game) and not loaded_shelf.has_unsaved(game)
}

test "a battle replaces its own file, and never another's" {
  var first = Shelf.empty(), second = Shelf.empty()
  first.save(battle_at(10))
  second.save(battle_at(20))
  second.save(battle_at(30))
  expect load("battle-7.save").0.now == 10 and load("battle-7-2.save").0.now == 30
  expect Fs.files.size == 2
}

test "two games that save the same battle at once get a file each" {
  minutes = [10, 20]
  _ = tasks.map(minutes, minute => {
    var shelf = Shelf.empty()
    shelf.save(battle_at(minute))
  })

  expect [load("battle-7.save").0.now, load("battle-7-2.save").0.now].sorted() == minutes
}

test "two games that carry on from one file don't save over each other" {
  var original = Shelf.empty()
  original.save(battle_at(0))
  shelves = [load("battle-7.save").1, load("battle-7.save").1]
  simulate(only: [], () => {
    _ = tasks.map([0, 1], index => {
      var shelf = copy shelves[index]
      shelf.save(battle_at(1 + index))
      shelf.save(battle_at(3 + index))
    })
  })

  expect Fs.files.size == 2
  expect [load("battle-7.save").0.now, load("battle-7-2.save").0.now].sorted() == [3, 4]
}

test "a battle whose file has gone saves there again, unless another has taken the name" {
  var first = Shelf.empty(), second = Shelf.empty()
  first.save(battle_at(10))
  io.remove("battle-7.save")
  first.save(battle_at(15))
  expect load("battle-7.save").0.now == 15

  io.remove("battle-7.save")
  second.save(battle_at(20))
  first.save(battle_at(30))
  expect load("battle-7.save").0.now == 20 and load("battle-7-2.save").0.now == 30
}

test "a battle that can't go back in its own file takes a free name" {
  io.make_folders("stick")
  io.save("stick/mine.save", encode(battle_at(10)))
  var shelf = load("stick/mine.save").1
  io.remove_tree("stick")
  if each(false, true) { io.make_folders("stick/mine.save") }

  shelf.save(battle_at(20))
  shelf.save(battle_at(30))
  expect load("battle-7.save").0.now == 30 and Fs.files.size == 1
}

test "a save that fails leaves the last one, and the battle still unsaved" {
  var shelf = Shelf.empty()
  shelf.save(battle_at(10))
  Fs.free_bytes = 0
  expect shelf.save(battle_at(20)) fails io.Error { reason: :full, .. }
  expect load("battle-7.save").0.now == 10 and shelf.has_unsaved(battle_at(20))
}

test "a power cut during a save leaves the old battle or the new" {
  var shelf = Shelf.empty()
  shelf.save(battle_at(10))
  Disk.power_loss_after = each(0..8)
  shelf.save(battle_at(20)) catch _ {}
  Disk.restart(each(0..4))
  expect load("battle-7.save").0.now is 10 | 20
}

test "a file with any one bit changed is refused" {
  whole = encode(each(battle_at(20), planned_battle_at(0)))
  for index in 0..whole.size {
    for bit in 0..8 {
      var damaged = copy whole
      damaged[index] ^= 1 << bit
      expect decode(damaged) fails _
    }
  }
}

test "a battle that now plays out differently is refused" {
  saved = SavedBattle { record: Record.of(battle_at(20)), check: 1 }
  expect decode(bytes.encode(saved)) fails :plays_differently
  expect decode("a shopping list") fails :not_a_battle
}

test "an older battle keeps its rules when it's carried on, saved again and replayed" {
  var game = decode(Save.first_edition_oldest.contents())
  while game.verdict is none { game.advance() }
  expect game.edition is :first and decode(encode(game)) == game

  last_scene = History.of(game).scenes[game.now]
  expect last_scene.facts.map(fact => fact.state) == game.truth()
  expect last_scene.charts == Side.all.map(side => game.general(side).chart)
}

test "a save keeps its edition even if the battle has so far gone the same under each" {
  game = Battle.new(7, each(Edition.all))
  expect decode(encode(game)) == game
}

fn planned_battle_at(minute: Int) -> Battle {
  var game = Battle.new(7)
  steps = [
    Step { task: :march(at(9, 9)), hour: 30 },
    Step { task: :attack(at(19, 8)), hour: 120 },
    Step { task: :march(at(19, 2)) },
  ]
  game.send(Instruction.in_steps(blue(2), steps))
  game.send(Instruction.in_steps(blue(3), [Step { task: :march(at(9, 5)), hour: 5 }]))
  for _ in 0..minute { game.advance() }
  game
}

test "a save keeps an order's steps and hours" {
  game = planned_battle_at(each(0, 20, 200))
  expect decode(encode(game)) == game
}

test "a battle under any edition takes an order in steps, and keeps it in a save" {
  var game = Battle.new(42, each(Edition.all))
  steps = [Step { task: :march(at(10, 7)), hour: 10 }, Step { task: :march(at(10, 3)) }]
  game.send(Instruction.in_steps(blue(3), steps))
  for _ in 0..90 { game.advance() }
  expect game.staffs[2].decision.reason == :holding(at(10, 3)) and decode(encode(game)) == game
}
