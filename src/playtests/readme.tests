// README.md's example, key for key. Change the two together.
import system { FakeDisk }
import /src/app { App }
import ./game { Game, news_line, unwrapped }
import ./keys { down, up }

test "the first battle in the README goes as it says"
    with Fs, Disk, FileInfo, FileControl = FakeDisk.new() {
  var game = Game.new(42)
  expect game.press("3mL").lines().has("Write: march to 7 W of Ketter")
  expect game.press("na\t\t").lines().has("Write: march to 7 W of Ketter; then attack Ketter")
  expect game.press("t{up}\r").contains("; then at 10:45, attack Ketter")
  expect unwrapped(game.press("fo\r")).contains(
    "Write: march to 7 W of Ketter; then at 10:45, attack Ketter; if outnumbered, fall back to 4 W of Ketter Expected there about 11:42."
  )
  expect game.press("\r").contains("Order of 09:00, answer due 09:31")

  answered = game.press("...")
  expect answered.starts_with("09:15") and answered.contains("Order of 09:00, received")
  expect answered.lines()
    .has("09:14 3 Hale (wrote 09:06): has your order; marching to 7 W of Ketter as ordered")

  _ = game.press("s\rq")
  expect game.app.has_quit
  game = Game.new()
  game.app = App.load("battle-42.save")
  expect game.press(" ").starts_with("09:15 ►►")
  stopped = game.let_pass(40s)
  expect stopped.starts_with("11:52 paused")
  expect news_line(stopped)
    == "11:52 News: 3 Hale is falling back. Enemy B is sighted. Enemy E is sighted."

  replay = game.press("xy\r3{down.repeat(4)}")
  expect replay.starts_with("11:25 What you believed")
  for line in [
    "Believed: 2,000 foot, firm, marching 5 W of Ketter (as of 11:16)",
    "In truth: 2,000 foot, firm, marching 3 W of Ketter",
    "3 Hale (steady): falling back to 4 W of Ketter, calling 2,000 against 4,500 outnumbered",
  ] {
    expect unwrapped(replay).contains(line)
  }

  _ = game.press("qd")
  expect game.app.has_quit
}
