// The saves in golden/, which earlier versions of the game wrote. Each loads only while its battle
// goes just as it did, so never change or remove one, and add one for each new edition.
import io
import system { FakeDisk }
import ./command/editions { Edition }
import ./command/samples { red }
import ./command/units { clock_time }
import ./field/battle { Battle }
import ./saves { Shelf }

with Fs, Disk, FileInfo, FileControl = FakeDisk.new()

// Each is named as its file is. `orders` is how many the player had written.
pub table Save                   | edition: Edition | seed: u32 | saved_at: Str | orders: Int {
  // The first version of the game wrote this.
  first_edition_oldest           | :first           | 30        | "17:20"       | 9
  // This was written as soon as there was a second edition.
  second_edition_oldest          | :second          | 250       | "16:30"       | 18
  // An officer paces in this battle.
  second_edition_pacing          | :second          | 7         | "15:00"       | 6
  // One would pace in this too, if it were fought under the second edition.
  third_edition_no_pacing        | :third           | 19        | "15:00"       | 6
  // These two are from just before orders had steps. One has no orders, and the other has every
  // task and every kind of fallback.
  third_edition_unbegun          | :third           | 42        | "09:00"       | 0
  third_edition_every_fallback   | :third           | 43        | "15:40"       | 7
  // This is from the first version with steps. One officer has waited twice, and one is too late.
  third_edition_steps            | :third           | 42        | "13:00"       | 2
  // Lowe chases a shattered brigade.
  third_edition_endless_chase    | :third           | 10        | "16:00"       | 6
  // Ellis fights while he writes that he's marching.
  third_edition_held_up          | :third           | 77        | "11:30"       | 2
  // Keane is about to fall back and be slow to write so, as playtests/stars.tests checks.
  third_edition_late_call        | :third           | 177       | "10:20"       | 1
  // Officers are held up as they fall back.
  fourth_edition_barred_retreats | :fourth          | 17        | "16:00"       | 6
  // A chase shatters a brigade, and so ends.
  fourth_edition_chase_ends      | :fourth          | 21        | "16:00"       | 6
}

const files = embed "golden/"

pub fn Save.contents(self) -> List<u8> {
  (_, contents) = files.first_where(((file, _)) => file == "{@name}.save") else panic("it's kept")
  contents
}

// Puts the file on the test's fake disk, and returns where.
pub fn Save.put_on_disk(self) -> Path {
  io.save("golden.save", @contents())
  "golden.save"
}

fn Save.load(self) -> Battle { saves.load(@put_on_disk()).0 }

test "every file is listed, and every edition has one" {
  expect files.size == Save.all.size
  expect Edition.all.all(edition => Save.all.any(save => save.edition == edition))
}

test "each save still loads, under its own edition and as it was left" {
  save = each(Save.all)
  game = save.load()
  expect game.edition == save.edition and game.seed == save.seed
  expect clock_time(game.now) == save.saved_at and game.general(:blue).errands.size == save.orders
}

test "a battle that's saved again has the bytes that it had, if it's from since orders had steps" {
  save = each(Save.third_edition_steps, :fourth_edition_barred_retreats, :fourth_edition_chase_ends)
  var shelf = Shelf.empty()
  shelf.save(save.load())
  expect io.read("battle-{save.seed}.save") == save.contents()
}

test "the unbegun save is a new battle of its edition" {
  expect Save.third_edition_unbegun.load() == Battle.new(42, :third)
}

test "in the save with steps, an officer has missed his hour" {
  expect Save.third_edition_steps.load().staffs[2].decision.reason == :missed(5)
}

test "in a save from the third edition, a shattered brigade is still chased and fired on" {
  game = Save.third_edition_endless_chase.load()
  expect game.staffs[1].decision.reason == :pursuing(red(4))
  expect game.armies[9].condition is :shattered and game.armies[9].men == 1
}

test "in a save from the third edition, an officer who's held up writes what he did before" {
  game = Save.third_edition_held_up.load()
  letter = game.general(:blue).inbox.first_where(each => clock_time(each.at) == "11:11")
  report = letter?.letter.enclosed() else panic("Ellis wrote from Marden")
  expect report.own.activity is :fighting and report.reason is :marching(_)
}
