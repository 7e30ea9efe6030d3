// A Session runs the view with no terminal.
import ./command/units
import ./playtests/game { Game, unwrapped }
import ./playtests/keys { abbot_to_ketter, end, escape, foot_to_the_middle, home, right, up }

test "at first the map has the villages and your brigades, and no enemy" {
  var game = Game.new()
  screen = game.press("")
  expect game.app.battle.land.villages.all(village => screen.contains(village.name))
  expect ["1♞", "2▪", "3▪", "4▪", "5▪", "6♞"].all(counter => screen.contains(counter))
  expect screen.count("▪") + screen.count("♞") == 6
}

test "at 80 by 24, the whole map is in view above the roster" {
  var game = Game.new()
  expect game.press("").lines()[1 + 17].starts_with("1 Grey now")
}

test "the clock runs only when it's told to" {
  var game = Game.new()
  expect game.let_pass(1s).contains("09:00 paused")
  _ = game.press(" ")
  expect game.let_pass(1s).contains("09:05 ►►")
  _ = game.press(" ")
  expect game.let_pass(1s).contains("09:05 paused")
  expect game.press(".").contains("09:10 paused")
}

test "Tab goes round the brigades that you know of" {
  var game = Game.new()
  _ = game.press("5\t")
  expect game.app.desk.selected.label() == "6"
  _ = game.press("\t")
  expect game.app.desk.selected.label() == "1"
}

test "the clock waits while you write" {
  var game = Game.new()
  _ = game.press(" m")
  expect game.let_pass(1s).contains("09:00 paused")
}

test "when night falls, the replay begins" {
  var game = Game.new()
  expect not game.press("p" + ".".repeat(107)).contains("What happened")
  screen = game.press("...")
  expect screen.contains("Defeat") and screen.contains("Night fell at 18:00.")
  expect game.press("\r ").contains("09:00 What you believed")
  expect game.let_pass(1s).contains("09:10 What you believed")
}

test "the whole briefing fits a terminal of 80 by 24, and stops the clock" {
  var game = Game.new()
  screen = game.press(" ?")
  expect notices.briefing.lines().all(line => screen.contains(line))
    and screen.contains("Press any key")
  _ = game.let_pass(1s)
  expect game.app.battle.now == 0
}

test "conceding asks first, and then opens the replay" {
  var game = Game.new()
  _ = game.press(".x{escape}")
  expect game.app.battle.verdict is none
  expect game.press("xy").contains("You gave up the field at 09:05.")
  screen = game.press("\r?")
  expect notices.replay_help.lines().all(line => screen.contains(line))
}

test "through a whole battle, the screen has an enemy only once he's on your chart" {
  var game = Game.new(u32(each(1..4)), size: (120, 40))
  _ = game.press("{foot_to_the_middle}p")
  enemy_names = game.app.battle.general(:red).commanders.map(commander => commander.name)
  while game.app.battle.verdict is none {
    screen = game.press("\t")
    for enemy in units.brigades_of(:red) {
      is_drawn = ["▪", "♞", "×", "!"].any(emblem => screen.contains("{enemy.label()}{emblem}"))
      expect is_drawn == (game.app.battle.general(:blue).chart.of(enemy) is not none)
    }

    expect not enemy_names.any(name => screen.contains(name)) and not screen.contains("captured")
    _ = game.press(".")
  }
}

test "through a whole battle, every cell and color comes from your headquarters and desk" {
  set_time_limit(120s)
  var game = Game.new(u32(each(15, 31)))
  var shown = game.frame_after(foot_to_the_middle)
  while game.app.battle.verdict is none {
    var allowed = tui.Frame.new((80, 24))
    hilltop.draw(
      edit allowed,
      game.app.battle.land,
      game.app.battle.general(:blue),
      game.app.desk,
      :true_color,
    )
    expect shown.runs() == allowed.runs()
    shown = game.frame_after("\t.")
  }
}

// These are whole moves as well as single keys, so that random play gets somewhere.
const inputs: List<Text> = [
  "1", "4", "\t", "\x1b[Z", "m", "a", "h", "f", "e", "o", "l", "\r", "\x1b", " ", ".", "+", "-",
  "d", "p", "?", "x", "y", "v", "j", "K", "\x1b[D", "\x1b[F", "\x1b[6~", "é", "n", "t", "mLt",
  "naKt\r", "a\t\r\r", "h\r", "..........",
]

test "no keys make it panic, on a terminal of any size" (choices: List<u8>, columns: u8, rows: u8) {
  set_time_limit(120s)
  var game = Game.new(2, size: (Int(columns), rows / 4))
  for choice in choices.first_items(40) {
    _ = game.press(inputs[choice % inputs.size])
    _ = game.let_pass(100ms)
    expect (game.app.replay is none) == (game.app.battle.verdict is none)
  }
}

test "on a narrow terminal, the roster cuts names and keeps the age of the news" {
  var game = Game.new(size: (60, 18))
  expect game.press("").contains("1 Gre now 2 Ell now")
}

test "at 80 by 24, a long order hides neither a reason nor an event in the replay" {
  var game = Game.new()
  _ = game.press("1a\tL\rfeH\r\rp{".".repeat(20)}xy\r")
  handed_over = game.press("j")
  falling_back = unwrapped(game.press("jj"))
  expect falling_back.contains("falling back to 4 W of Ashby, calling an enemy at 4 squares near")
  expect handed_over.contains("09:08 A rider hands over the order of 09:00.")
}

test "at 80 by 24, the replay's maps give up a row to what was believed, only while they have to" {
  var game = Game.new(42)
  _ = game.press(abbot_to_ketter)
  _ = game.wait_by_key_until("10:35")
  for (keys, hour) in [("mKH", "12:00"), ("nmJJ", "13:00"), ("nmLL", "14:00")] {
    _ = game.press(keys)
    _ = game.set_hour(hour)
  }

  _ = game.press("fo\t\tH\r\r")
  _ = game.fight_until("11:10")
  screen = game.press("xy\r{right.repeat(19)}")
  written = [
    "at 12:00, march to 4 NW of Ketter",
    "then at 13:00, march to 4 SW of Ketter",
    "then at 14:00, march to 2 N of Lydd",
    "if outnumbered, fall back to 4 W of Ketter",
  ].join("; ")
  reason = "falling back to 4 W of Ketter, calling an enemy at 4 squares near"
  expect unwrapped(screen).contains("{reason} 10:35 You write: {written}. Space play")
  expect screen.lines()[1 + 16].starts_with("Believed: ")
  expect game.press(".").lines()[1 + 17].starts_with("Believed: ")
}

test "p says whether the clock stops for news, and the heading shows its speed" {
  var game = Game.new(42)
  expect game.press("p").lines().has("The clock won't stop for urgent news.")
  expect game.press("p").lines().has("The clock stops for urgent news.")
  for (keys, arrows) in [("-- ", 1), ("=", 2), ("++", 3)] {
    expect game.press(keys).lines()[0].count("►") == arrows
  }
}

test "the heading has the time, the riders at hand and who's believed to hold each village" {
  var game = Game.at_noon()
  expect game.press("").lines()[0]
    == "12:00 paused 6h00 left  Riders 8  Rusk theirs? Ketter ours? Lydd theirs?"
}

test "an enemy who's picked is told of as he was last seen, and takes no orders" {
  var game = Game.at_noon()
  picked = game.press("6\t").lines()
  expect picked.has("Enemy A at 10:36: 1,000 horse, firm, marching in Rusk")
  expect picked.has("That was 1h24 ago.")
  expect game.press("m").lines().has("Enemy A takes no orders from you. Pick one of 1 to 6.")
  expect game.app.desk.draft is none
}

test "the result sets your tallies beside the enemy's" {
  var game = Game.at_noon()
  screen = game.press("xy")
  for line in [
    "Defeat",
    "You gave up the field at 12:00.",
    "Villages held               1      2",
    "  as you believed           1      2",
    "Men lost                1,325  1,254",
    "Orders written              6     10",
    "Riders captured             2      1",
  ] {
    expect screen.contains(line)
  }
}

test "the replay goes to either end, back by events and back by a minute" {
  var game = Game.at_noon()
  expect game.press("xy\r{end}").starts_with("12:00 What you believed")
  expect game.press(up).starts_with("10:30 What you believed")
  screen = game.press(up)
  expect screen.starts_with("10:20 What you believed")
  expect screen.lines().has("10:20 The rider with the report of 10:19 is captured 1 W of Rusk.")
  expect game.press(",").starts_with("10:19 What you believed")
  expect game.press(home).starts_with("09:00 What you believed")
}

test "in the replay, v shows the result again, and n asks before it leaves an unsaved battle" {
  var game = Game.at_noon()
  replay = game.press("xy\r{end}{up}{up},{home}")
  expect game.press("v").contains("You gave up the field at 12:00.")
  expect game.press("\r") == replay
  asked = game.press("n")
  expect asked.contains("Start a new battle?")
  expect asked.contains("This battle isn't saved as it stands.")
}
