// A Session runs the view with no terminal.
import io
import system { FakeDisk }
import ./command/samples { blue, red }
import ./command/units { BrigadeId }
import ./field/battle { Battle, place }
import ./playtests/game { Game, news_line, unwrapped }
import ./playtests/keys {
  abbot_to_ketter, end, escape, foot_to_the_middle, home, right, three_attacks_with, up,
}
import ./replay/history { Fact, History }

test "at first the map has the villages and your brigades, and no enemy" {
  var game = Game.new()
  screen = game.press("")
  expect game.app.battle.land.villages.all(village => screen.contains(village.name))
  expect ["1♞", "2▪", "3▪", "4▪", "5▪", "6♞"].all(counter => screen.contains(counter))
  expect screen.count("▪") + screen.count("♞") == 6
}

test "at 80 by 24, the whole map is in view above the roster" {
  var game = Game.new()
  expect game.press("").lines()[1 + 17].starts_with("1 Grey now")
}

test "the clock runs only when it's told to" {
  var game = Game.new()
  expect game.let_pass(1s).contains("09:00 paused")
  _ = game.press(" ")
  expect game.let_pass(1s).contains("09:05 ►►")
  _ = game.press(" ")
  expect game.let_pass(1s).contains("09:05 paused")
  expect game.press(".").contains("09:10 paused")
}

test "Tab goes round the brigades that you know of" {
  var game = Game.new()
  _ = game.press("5\t")
  expect game.app.desk.selected.label() == "6"
  _ = game.press("\t")
  expect game.app.desk.selected.label() == "1"
}

test "the clock waits while you write" {
  var game = Game.new()
  _ = game.press(" m")
  expect game.let_pass(1s).contains("09:00 paused")
}

test "when night falls, the replay begins" {
  var game = Game.new()
  expect not game.press("p" + ".".repeat(107)).contains("What happened")
  screen = game.press("...")
  expect screen.contains("Defeat") and screen.contains("Night fell at 18:00.")
  expect game.press("\r ").contains("09:00 What you believed")
  expect game.let_pass(1s).contains("09:10 What you believed")
}

test "the whole briefing fits a terminal of 80 by 24, and stops the clock" {
  var game = Game.new()
  screen = game.press(" ?")
  expect notices.briefing.lines().all(line => screen.contains(line))
    and screen.contains("Press any key")
  _ = game.let_pass(1s)
  expect game.app.battle.now == 0
}

test "conceding asks first, and then opens the replay" {
  var game = Game.new()
  _ = game.press(".x{escape}")
  expect game.app.battle.verdict is none
  expect game.press("xy").contains("You gave up the field at 09:05.")
  screen = game.press("\r?")
  expect notices.replay_help.lines().all(line => screen.contains(line))
}

test "through a whole battle, the screen has an enemy only once he's on your chart" {
  var game = Game.new(u32(each(1..4)), size: (120, 40))
  _ = game.press("{foot_to_the_middle}p")
  enemy_names = game.app.battle.general(:red).commanders.map(commander => commander.name)
  while game.app.battle.verdict is none {
    screen = game.press("\t")
    for enemy in units.brigades_of(:red) {
      is_drawn = ["▪", "♞", "×", "!"].any(emblem => screen.contains("{enemy.label()}{emblem}"))
      expect is_drawn == (game.app.battle.general(:blue).chart.of(enemy) is not none)
    }

    expect not enemy_names.any(name => screen.contains(name)) and not screen.contains("captured")
    _ = game.press(".")
  }
}

test "through a whole battle, every cell and color comes from your headquarters and desk" {
  set_time_limit(120s)
  var game = Game.new(u32(each(15, 31)))
  var shown = game.frame_after(foot_to_the_middle)
  while game.app.battle.verdict is none {
    var allowed = tui.Frame.new((80, 24))
    hilltop.draw(
      edit allowed,
      game.app.battle.land,
      game.app.battle.general(:blue),
      game.app.desk,
      :true_color,
    )
    expect shown.runs() == allowed.runs()
    shown = game.frame_after("\t.")
  }
}

// These are whole moves as well as single keys, so that random play gets somewhere.
const inputs: List<Text> = [
  "1", "4", "\t", "\x1b[Z", "m", "a", "h", "f", "e", "o", "l", "\r", "\x1b", " ", ".", "+", "-",
  "d", "p", "?", "x", "y", "v", "j", "K", "\x1b[D", "\x1b[F", "\x1b[6~", "é", "n", "t", "mLt",
  "naKt\r", "a\t\r\r", "h\r", "..........",
]

test "no keys make it panic, on a terminal of any size" (choices: List<u8>, columns: u8, rows: u8) {
  set_time_limit(120s)
  var game = Game.new(2, size: (Int(columns), rows / 4))
  for choice in choices.first_items(40) {
    _ = game.press(inputs[choice % inputs.size])
    _ = game.let_pass(100ms)
    expect (game.app.replay is none) == (game.app.battle.verdict is none)
  }
}

test "on a narrow terminal, the roster cuts names and keeps the age of the news" {
  var game = Game.new(size: (60, 18))
  expect game.press("").contains("1 Gre now 2 Ell now")
}

test "at 80 by 24, a long order hides neither a reason nor an event in the replay" {
  var game = Game.new()
  _ = game.press("1a\tL\rfeH\r\rp{".".repeat(20)}xy\r")
  handed_over = game.press("j")
  falling_back = unwrapped(game.press("jj"))
  expect falling_back.contains("falling back to 4 W of Ashby, calling an enemy at 4 squares near")
  expect handed_over.contains("09:08 A rider hands over the order of 09:00.")
}

test "at 80 by 24, the replay's maps give up a row to what was believed, only while they have to" {
  var game = Game.new(42)
  _ = game.press(abbot_to_ketter)
  _ = game.wait_by_key_until("10:35")
  for (keys, hour) in [("mKH", "12:00"), ("nmJJ", "13:00"), ("nmLL", "14:00")] {
    _ = game.press(keys)
    _ = game.set_hour(hour)
  }

  _ = game.press("fo\t\tH\r\r")
  _ = game.fight_until("11:10")
  screen = game.press("xy\r{right.repeat(19)}")
  written = [
    "at 12:00, march to 4 NW of Ketter",
    "then at 13:00, march to 4 SW of Ketter",
    "then at 14:00, march to 2 N of Lydd",
    "if outnumbered, fall back to 4 W of Ketter",
  ].join("; ")
  reason = "falling back to 4 W of Ketter, calling an enemy at 4 squares near"
  expect unwrapped(screen).contains("{reason} 10:35 You write: {written}. Space play")
  expect screen.lines()[1 + 16].starts_with("Believed: ")
  expect game.press(".").lines()[1 + 17].starts_with("Believed: ")
}

test "Abbot's star comes with his letter, and stops the clock unless that's turned off" {
  stops = each(true, false)
  var game = Game.new(42)
  expect unwrapped(game.press(abbot_to_ketter))
    .contains("march to Ketter; if the enemy nears, fall back to 4 W of Ketter")
  expect game.news_until("11:16").last()
    == "11:03 News: 1 Abbot is falling back. Enemy E is sighted."
  expect not game.roster().contains("*")

  _ = game.press(if stops { " " } else { "p " })
  expect game.news_until("11:17") == ["11:17 News: 1 Abbot wants orders."]
  expect game.roster().starts_with("1*Abbot 20m")
  expect game.let_pass(1s).starts_with(if stops { "11:17 paused" } else { "11:22 ►►" })
  expect game.news_until("11:47") == ["11:47 News: Enemy B is sighted."]
}

test "Abbot's star goes as an order is sent, and letters that cross it don't bring it back" {
  var game = Game.new(42)
  _ = game.press(abbot_to_ketter)
  expect game.wait_by_key_until("11:17").contains("1*Abbot")
  expect game.press("h\r").contains("1 Abbot 20m")
  while game.time() < "12:30" {
    news = game.news_until(units.clock_time(game.app.battle.now + 1))
    expect not game.roster().contains("*") and not news.any(line => line.contains("Abbot"))
  }

  book = game.press("d").lines()
  for (came, says) in [
    ("11:32", "wants orders"),
    ("11:47", "wants orders"),
    ("12:04", "has your order; holding 4 W of Ketter"),
  ] {
    expect book.any(line => line.starts_with("{came} ◄ 1 Abbot") and line.contains(says))
  }
}

test "retreats and a rally each bring a star, and all fit the roster at 80 columns" {
  var game = Game.after_three_attacks(42)
  expect game.news_until("12:39").filter(line => line.contains("wants orders")) == [
    "11:01 News: 1 Abbot wants orders.",
    "11:40 News: 2 Ellis wants orders.",
    "12:39 News: 6 Grey wants orders.",
  ]
  expect game.roster()
    == "1*Abbot 28m  2*Ellis 28m  3 Hale 33m   4 Innes 33m  5 Crane 40m  6*Grey now"
}

test "Lowe's star is told before the sighting that comes with it" {
  var game = Game.after_three_attacks(31)
  expect news_line(game.wait_by_key_until("11:53"))
    == "11:53 News: 1 Lowe wants orders. Enemy D is sighted."
}

test "Crane's star waits until his answer is overdue, and the same after loading"
    with Fs, Disk, FileInfo, FileControl = FakeDisk.new() {
  var game = Game.after_three_attacks(66)
  _ = game.fight_until("10:19")
  expect game.press("1h\r").contains("answer due 11:30")
  expect not game.news_until("11:20")
    .any(line => line.starts_with("11:09") or line.contains("Crane wants"))
  expect game.book_at("11:20")
    .lines()
    .any(line => line.starts_with("11:09 ◄ 1 Crane") and line.contains("wants orders"))

  if each(false, true) { game.save_and_load() }
  expect not game.roster().contains("*")
  expect not game.news_until("11:30").any(line => line.contains("Crane"))
  expect game.roster().starts_with("1 Crane")
  expect game.news_until("11:31") == ["11:31 News: 1 Crane wants orders."]
  expect game.roster().starts_with("1*Crane")
}

test "a loaded battle has Abbot's star at once, and doesn't announce it again"
    with Fs, Disk, FileInfo, FileControl = FakeDisk.new() {
  var game = Game.new(42)
  _ = game.press(abbot_to_ketter)
  _ = game.wait_by_key_until("11:22")
  game.save_and_load()
  expect game.roster().starts_with("1*Abbot") and not game.press("").contains("News:")
  expect game.news_until("11:47") == ["11:47 News: Enemy B is sighted."]
}

const save_before_a_retreat: [u8] = embed "golden/battle-177.save"

test "Keane's star comes as late as it did, in a save from the third edition"
    with Fs, Disk, FileInfo, FileControl = FakeDisk.new() {
  var game = Game.new()
  io.save("earlier.save", save_before_a_retreat)
  game.app = App.load("earlier.save")
  expect game.press("").starts_with("10:20 paused")
  expect game.news_until("11:58").filter(line => line.contains("wants orders"))
    == ["11:58 News: 1 Keane wants orders."]
  expect game.book_at("11:58").contains("11:58 ◄ 1 Keane (wrote 11:31): fell back to 4 W of Lydd")
}

// Sends every brigade against the square that's the enemy's hill in battle 10, and then against a
// village, and returns the whole day.
fn raid(seed: u32) -> History {
  var game = Game.new(seed)
  for number in 1..=6 {
    _ = game.press("{number}a\t\tLLLLLkkna{"\t".repeat((number + 1) / 2)}\r\r")
  }

  while game.app.replay is none { game.app.beat() }
  History.of(game.app.battle)
}

// Returns the first minute at which a brigade's state and reason are such, if there is one.
fn History.first_time(self, brigade: BrigadeId, is_such: fn(Fact) -> Bool) -> Text? {
  units.clock_time(try @scenes.find_where(scene => is_such(scene.facts[place(brigade)])))
}

test "a bold officer chases a routed brigade, and goes on with his order when one is shattered" {
  set_time_limit(120s)

  // In battle 10, F is shattered, and D gets away from Lowe. In 21, the chase itself shatters A.
  (seed, chaser, quarry, wreck, shattered_at) =
    each((10, blue(2), red(4), red(6), "12:32"), (21, blue(2), red(1), red(1), "14:12"))
  day = raid(u32(seed))
  expect day.first_time(chaser, fact => fact.reason == :pursuing(quarry)) is not none
  expect day.first_time(wreck, fact => fact.state.condition is :shattered) == shattered_at

  after = day.scenes.filter(scene => scene.facts[place(wreck)].state.condition is :shattered)
  for scene in after {
    expect scene.facts[place(wreck)].state.men == after[0].facts[place(wreck)].state.men
    expect scene.facts.all(fact => fact.reason != :pursuing(wreck))
  }

  northern_village = Battle.new(u32(seed)).land.villages[0].at
  expect after.any(scene => scene.facts[place(chaser)].reason == :advancing(northern_village))
}

test "Keane writes that he wants orders 15 minutes after he wrote that he was holding" {
  var game = Game.new(177)
  expect unwrapped(game.press("1a\tfe\r\r"))
    .contains("attack Lydd; if the enemy nears, fall back to 4 W of Lydd")
  expect game.news_until("11:58").filter(line => line.contains("wants orders"))
    == ["11:13 News: 1 Keane wants orders."]
  expect game.roster().starts_with("1*Keane")

  letters = game.press("d").lines().filter(line => line.contains("◄ 1 Keane")).reversed()
  holding = letters.find_where(line => line.contains("(wrote 10:31): holding Lydd"))
    else panic("he reached Lydd")
  expect letters[holding + 1].contains("(wrote 10:46): fell back to 4 W of Lydd, and wants orders")
}

// Concedes, and returns what the replay has of a brigade in each minute from one time to another.
fn Game.facts_between(edit self, number: Int, from: Str, to: Str) -> List<Fact> {
  _ = @press("xy")
  facts = History.of(@app.battle).scenes.map(scene => scene.facts[place(blue(number))])
  facts.filter(fact => from <= units.clock_time(fact.state.seen)[..] <= to)
}

test "Ellis, who fights in Marden while Drake has it, gives the fight as his reason" {
  var game = Game.new(77)
  _ = game.press("1m\t\r\r2m\t\r\r")
  expect game.news_until("11:35").filter(line => line.contains("Ellis"))
    == ["11:11 News: 2 Ellis is engaged."]
  expect game.book_at("11:35").contains("11:11 ◄ 2 Ellis (wrote 10:37): standing to fight")

  marden = game.app.battle.land.villages[0].at
  for fact in game.facts_between(2, "10:28", "10:55") {
    expect fact.state.at == marden and fact.state.activity is :fighting
    expect fact.reason is :defending(_)
  }

  expect game.press("\r2{right.repeat(18)}").contains("2 Ellis (bold): standing to fight ")
}

test "Hale falls back toward Dunlow though the enemy has it, and says so only until he's held up" {
  var game = Game.new(17)
  _ = game.press(three_attacks_with("fo\t\t"))
  expect unwrapped(game.press("1")).contains("if outnumbered, fall back to Dunlow")
  _ = game.fight_until("11:00")

  land = game.app.battle.land
  for fact in game.facts_between(1, "10:03", "11:00") {
    expect fact.steps_begun == 1
    if units.clock_time(fact.state.seen) < "10:21" {
      expect fact.reason is :withdrawing(refuge, _) and land.place_name(refuge) == "Dunlow"
    } else if fact.state.condition.can_fight {
      expect land.place_name(fact.state.at) == "1 NW of Dunlow" and fact.reason is :defending(_)
    }
  }
}

test "p says whether the clock stops for news, and the heading shows its speed" {
  var game = Game.new(42)
  expect game.press("p").lines().has("The clock won't stop for urgent news.")
  expect game.press("p").lines().has("The clock stops for urgent news.")
  for (keys, arrows) in [("-- ", 1), ("=", 2), ("++", 3)] {
    expect game.press(keys).lines()[0].count("►") == arrows
  }
}

test "the heading has the time, the riders at hand and who's believed to hold each village" {
  var game = Game.at_noon()
  expect game.press("").lines()[0]
    == "12:00 paused 6h00 left  Riders 8  Rusk theirs? Ketter ours? Lydd theirs?"
}

test "an enemy who's picked is told of as he was last seen, and takes no orders" {
  var game = Game.at_noon()
  picked = game.press("6\t").lines()
  expect picked.has("Enemy A at 10:36: 1,000 horse, firm, marching in Rusk")
  expect picked.has("That was 1h24 ago.")
  expect game.press("m").lines().has("Enemy A takes no orders from you. Pick one of 1 to 6.")
  expect game.app.desk.draft is none
}

test "the result sets your tallies beside the enemy's" {
  var game = Game.at_noon()
  screen = game.press("xy")
  for line in [
    "Defeat",
    "You gave up the field at 12:00.",
    "Villages held               1      2",
    "  as you believed           1      2",
    "Men lost                1,325  1,254",
    "Orders written              6     10",
    "Riders captured             2      1",
  ] {
    expect screen.contains(line)
  }
}

test "the replay goes to either end, back by events and back by a minute" {
  var game = Game.at_noon()
  expect game.press("xy\r{end}").starts_with("12:00 What you believed")
  expect game.press(up).starts_with("10:30 What you believed")
  screen = game.press(up)
  expect screen.starts_with("10:20 What you believed")
  expect screen.lines().has("10:20 The rider with the report of 10:19 is captured 1 W of Rusk.")
  expect game.press(",").starts_with("10:19 What you believed")
  expect game.press(home).starts_with("09:00 What you believed")
}

test "in the replay, v shows the result again, and n asks before it leaves an unsaved battle" {
  var game = Game.at_noon()
  replay = game.press("xy\r{end}{up}{up},{home}")
  expect game.press("v").contains("You gave up the field at 12:00.")
  expect game.press("\r") == replay
  asked = game.press("n")
  expect asked.contains("Start a new battle?")
  expect asked.contains("This battle isn't saved as it stands.")
}
