// How a battle ends, its result, and the replay.
import /src/notices
import ./game { Game, unwrapped }
import ./keys { abbot_to_ketter, end, escape, home, right, up }

test "when night falls, the replay begins" {
  var game = Game.new()
  expect not game.press("p" + ".".repeat(107)).contains("What happened")
  screen = game.press("...")
  expect screen.contains("Defeat") and screen.contains("Night fell at 18:00.")
  expect game.press("\r ").contains("09:00 What you believed")
  expect game.let_pass(1s).contains("09:10 What you believed")
}

test "conceding asks first, and then opens the replay" {
  var game = Game.new()
  _ = game.press(".x{escape}")
  expect game.app.battle.verdict is none
  expect game.press("xy").contains("You gave up the field at 09:05.")
  screen = game.press("\r?")
  expect notices.replay_help.lines().all(line => screen.contains(line))
}

test "the result sets your tallies beside the enemy's" {
  var game = Game.at_noon()
  screen = game.press("xy")
  for line in [
    "Defeat",
    "You gave up the field at 12:00.",
    "Villages held               1      2",
    "  as you believed           1      2",
    "Men lost                1,325  1,254",
    "Orders written              6     10",
    "Riders captured             2      1",
  ] {
    expect screen.contains(line)
  }
}

test "the replay goes to either end, back by events and back by a minute" {
  var game = Game.at_noon()
  expect game.press("xy\r{end}").starts_with("12:00 What you believed")
  expect game.press(up).starts_with("10:30 What you believed")
  screen = game.press(up)
  expect screen.starts_with("10:20 What you believed")
  expect screen.lines().has("10:20 The rider with the report of 10:19 is captured 1 W of Rusk.")
  expect game.press(",").starts_with("10:19 What you believed")
  expect game.press(home).starts_with("09:00 What you believed")
}

test "in the replay, v shows the result again, and n asks before it leaves an unsaved battle" {
  var game = Game.at_noon()
  replay = game.press("xy\r{end}{up}{up},{home}")
  expect game.press("v").contains("You gave up the field at 12:00.")
  expect game.press("\r") == replay
  asked = game.press("n")
  expect asked.contains("Start a new battle?")
  expect asked.contains("This battle isn't saved as it stands.")
}

test "at 80 by 24, a long order hides neither a reason nor an event in the replay" {
  var game = Game.new()
  _ = game.press("1a\tL\rfeH\r\rp{".".repeat(20)}xy\r")
  handed_over = game.press("j")
  falling_back = unwrapped(game.press("jj"))
  expect falling_back.contains("falling back to 4 W of Ashby, calling an enemy at 4 squares near")
  expect handed_over.contains("09:08 A rider hands over the order of 09:00.")
}

test "at 80 by 24, the replay's maps give up a row to what was believed, only while they have to" {
  var game = Game.new(42)
  _ = game.press(abbot_to_ketter)
  _ = game.wait_by_key_until("10:35")
  for (keys, hour) in [("mKH", "12:00"), ("nmJJ", "13:00"), ("nmLL", "14:00")] {
    _ = game.press(keys)
    _ = game.set_hour(hour)
  }

  _ = game.press("fo\t\tH\r\r")
  _ = game.fight_until("11:10")
  screen = game.press("xy\r{right.repeat(19)}")
  written = [
    "at 12:00, march to 4 NW of Ketter",
    "then at 13:00, march to 4 SW of Ketter",
    "then at 14:00, march to 2 N of Lydd",
    "if outnumbered, fall back to 4 W of Ketter",
  ].join("; ")
  reason = "falling back to 4 W of Ketter, calling an enemy at 4 squares near"
  expect unwrapped(screen).contains("{reason} 10:35 You write: {written}. Space play")
  expect screen.lines()[1 + 16].starts_with("Believed: ")
  expect game.press(".").lines()[1 + 17].starts_with("Believed: ")
}
