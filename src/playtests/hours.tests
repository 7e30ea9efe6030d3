// What officers do with the steps and hours that you've written.
import system { FakeDisk }
import /src/app { App }
import /src/command/samples { blue }
import /src/command/units
import /src/golden { Save }
import /src/replay/history { History }
import ./game { Game, unwrapped }

// Fights on to this time and concedes. Returns what the replay tells of a brigade's reasons.
fn Game.reasons_until(edit self, time: Str, number: Int) -> List<Text> {
  _ = @fight_until(time)
  _ = @press("xy")
  History.of(@app.battle).events.filter_map(event => {
    if not event.is_decision or event.brigade != blue(number) { return none }
    "{units.clock_time(event.minute)} {event.text}"
  })
}

test "Hale waits for his hour, in a new battle, after loading, or in a save from before hours"
    with Fs, Disk, FileInfo, FileControl = FakeDisk.new() {
  var game = Game.new(42)
  if each(false, true) {
    game.app = App.load(Save.third_edition_unbegun.put_on_disk())
  }

  _ = game.press("3mL")
  review = game.set_hour("10:00")
  expect review.contains("Write: at 10:00, march to 7 W of Ketter")
  expect review.contains("Expected there about 10:33.")
  _ = game.press("\r")
  expect unwrapped(game.book_at("09:45")).contains(
    "09:14 ◄ 3 Hale (wrote 09:06): has your order; waiting until 10:00 to march to 7 W of Ketter"
  )

  if each(false, true) { game.save_and_load() }
  expect game.reasons_until("11:00", 3) == [
    "09:06 Waiting until 10:00 to march to 7 W of Ketter.",
    "10:00 Marching to 7 W of Ketter as ordered.",
    "10:33 Holding 7 W of Ketter.",
  ]
}

test "Hale goes from one march to the next without holding, and the same after loading"
    with Fs, Disk, FileInfo, FileControl = FakeDisk.new() {
  var game = Game.new(42)
  review = game.press("3mLnmK\r")
  expect review.contains("Write: march to 7 W of Ketter; then march to 7 NW of Ketter")
  expect review.contains("Expected there about 10:14.")
  _ = game.press("\r....")
  if each(false, true) { game.save_and_load() }
  expect game.reasons_until("11:00", 3) == [
    "09:06 Marching to 7 W of Ketter as ordered.",
    "09:39 Marching to 7 NW of Ketter as ordered.",
    "10:12 Holding 7 NW of Ketter.",
  ]
}

test "cautious Ellis goes on when he's 15 minutes late, and stops the clock when he's 20" {
  (hour, reason) = each(
    ("09:45", "10:00 Advancing on Rusk as ordered."),
    ("09:40", "10:00 Missed the hour of 09:40, and wants orders."),
  )
  var game = Game.new(42)
  _ = game.press("2mKHna\t")
  expect game.set_hour(hour).contains("Write: march to 17 W of Rusk; then at {hour}, attack Rusk")
  _ = game.press("\r")
  if hour == "09:40" {
    screen = game.wait_by_key_until("10:19")
    expect screen.lines().has("10:19 News: 2 Ellis wants orders.")
      and screen.contains("2*Ellis now")
  }

  expect game.reasons_until("10:20", 2)[1..] == [reason]
}

test "steady Hale goes on at 41 minutes late but not at 46, and bold Innes at 66" {
  (number, hour, reason) = each(
    (3, "09:40", "10:16 Advancing on Lydd as ordered."),
    (3, "09:35", "10:16 Advancing on Lydd as ordered."),
    (3, "09:30", "10:16 Missed the hour of 09:30, and wants orders."),
    (4, "09:05", "10:11 Advancing on Lydd as ordered."),
  )
  var game = Game.new(42)
  _ = game.press("{number}mJJna\t\t\t")
  expect game.set_hour(hour).contains("march to 11 SW of Ketter; then at {hour}, attack Lydd")
  _ = game.press("\r")
  expect game.reasons_until("10:30", number)[1..] == [reason]
}

test "Abbot falls back while he waits, and then lets his hour go by" {
  var game = Game.new(42)
  _ = game.press("1m\t\tna\x1b[Z")
  _ = game.set_hour("12:00")
  expect unwrapped(game.press("fe\t\tH\r")).contains(
    "march to Ketter; then at 12:00, attack Rusk; if the enemy nears, fall back to 4 W of Ketter"
  )

  _ = game.press("\r")
  reasons = game.reasons_until("12:30", 1)
  expect reasons.size == 4 and reasons[1] == "09:57 Waiting until 12:00 to attack Rusk."
  expect reasons[2].starts_with("10:31 Falling back to 4 W of Ketter")
  expect reasons[3] == "10:51 Fell back to 4 W of Ketter, and wants orders."
}

test "an order to hold replaces one whose hour hasn't come" {
  var game = Game.new(42)
  start = game.app.battle.armies[2].at
  _ = game.press("3mL")
  _ = game.set_hour("10:00")
  _ = game.press("\r......h\r")
  expect game.reasons_until("11:00", 3)[1..] == ["09:36 Holding 11 W of Ketter."]
  expect game.app.battle.armies[2].at == start and game.app.battle.armies[2].minutes_in_place == 120
}
