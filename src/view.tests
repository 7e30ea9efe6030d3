// The battle screen as a whole, and its clock. src/playtests has the game's other subjects.
import ./command/units
import ./playtests/game { Game }
import ./playtests/keys { foot_to_the_middle }

test "at first the map has the villages and your brigades, and no enemy" {
  var game = Game.new()
  screen = game.press("")
  expect game.app.battle.land.villages.all(village => screen.contains(village.name))
  expect ["1♞", "2▪", "3▪", "4▪", "5▪", "6♞"].all(counter => screen.contains(counter))
  expect screen.count("▪") + screen.count("♞") == 6
}

test "at 80 by 24, the whole map is in view above the roster" {
  var game = Game.new()
  expect game.press("").lines()[1 + 17].starts_with("1 Grey now")
}

test "on a narrow terminal, the roster cuts names and keeps the age of the news" {
  var game = Game.new(size: (60, 18))
  expect game.press("").contains("1 Gre now 2 Ell now")
}

test "the heading has the time, the riders at hand and who's believed to hold each village" {
  var game = Game.at_noon()
  expect game.press("").lines()[0]
    == "12:00 paused 6h00 left  Riders 8  Rusk theirs? Ketter ours? Lydd theirs?"
}

test "Tab goes round the brigades that you know of" {
  var game = Game.new()
  _ = game.press("5\t")
  expect game.app.desk.selected.label() == "6"
  _ = game.press("\t")
  expect game.app.desk.selected.label() == "1"
}

test "an enemy who's picked is told of as he was last seen, and takes no orders" {
  var game = Game.at_noon()
  picked = game.press("6\t").lines()
  expect picked.has("Enemy A at 10:36: 1,000 horse, firm, marching in Rusk")
  expect picked.has("That was 1h24 ago.")
  expect game.press("m").lines().has("Enemy A takes no orders from you. Pick one of 1 to 6.")
  expect game.app.desk.draft is none
}

test "the clock runs only when it's told to" {
  var game = Game.new()
  expect game.let_pass(1s).contains("09:00 paused")
  _ = game.press(" ")
  expect game.let_pass(1s).contains("09:05 ►►")
  _ = game.press(" ")
  expect game.let_pass(1s).contains("09:05 paused")
  expect game.press(".").contains("09:10 paused")
}

test "the clock waits while you write" {
  var game = Game.new()
  _ = game.press(" m")
  expect game.let_pass(1s).contains("09:00 paused")
}

test "p says whether the clock stops for news, and the heading shows its speed" {
  var game = Game.new(42)
  expect game.press("p").lines().has("The clock won't stop for urgent news.")
  expect game.press("p").lines().has("The clock stops for urgent news.")
  for (keys, arrows) in [("-- ", 1), ("=", 2), ("++", 3)] {
    expect game.press(keys).lines()[0].count("►") == arrows
  }
}

test "the whole briefing fits a terminal of 80 by 24, and stops the clock" {
  var game = Game.new()
  screen = game.press(" ?")
  expect notices.briefing.lines().all(line => screen.contains(line))
    and screen.contains("Press any key")
  _ = game.let_pass(1s)
  expect game.app.battle.now == 0
}

test "through a whole battle, the screen has an enemy only once he's on your chart" {
  var game = Game.new(u32(each(1..4)), size: (120, 40))
  _ = game.press("{foot_to_the_middle}p")
  enemy_names = game.app.battle.general(:red).commanders.map(commander => commander.name)
  while game.app.battle.verdict is none {
    screen = game.press("\t")
    for enemy in units.brigades_of(:red) {
      is_drawn = ["▪", "♞", "×", "!"].any(emblem => screen.contains("{enemy.label()}{emblem}"))
      expect is_drawn == (game.app.battle.general(:blue).chart.of(enemy) is not none)
    }

    expect not enemy_names.any(name => screen.contains(name)) and not screen.contains("captured")
    _ = game.press(".")
  }
}

test "through a whole battle, every cell and color comes from your headquarters and desk" {
  set_time_limit(120s)
  var game = Game.new(u32(each(15, 31)))
  var shown = game.frame_after(foot_to_the_middle)
  while game.app.battle.verdict is none {
    var allowed = tui.Frame.new((80, 24))
    hilltop.draw(
      edit allowed,
      game.app.battle.land,
      game.app.battle.general(:blue),
      game.app.desk,
      :true_color,
    )
    expect shown.runs() == allowed.runs()
    shown = game.frame_after("\t.")
  }
}

// These are whole moves as well as single keys, so that random play gets somewhere.
const inputs: List<Text> = [
  "1", "4", "\t", "\x1b[Z", "m", "a", "h", "f", "e", "o", "l", "\r", "\x1b", " ", ".", "+", "-",
  "d", "p", "?", "x", "y", "v", "j", "K", "\x1b[D", "\x1b[F", "\x1b[6~", "é", "n", "t", "mLt",
  "naKt\r", "a\t\r\r", "h\r", "..........",
]

test "no keys make it panic, on a terminal of any size" (choices: List<u8>, columns: u8, rows: u8) {
  set_time_limit(120s)
  var game = Game.new(2, size: (Int(columns), rows / 4))
  for choice in choices.first_items(40) {
    _ = game.press(inputs[choice % inputs.size])
    _ = game.let_pass(100ms)
    expect (game.app.replay is none) == (game.app.battle.verdict is none)
  }
}
