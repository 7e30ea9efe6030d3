// The roster's stars, which mark the officers who want orders.
import system { FakeDisk }
import /src/app { App }
import /src/command/units
import /src/golden { Save }
import ./game { Game, news_line, unwrapped }
import ./keys { abbot_to_ketter }

test "Abbot's star comes with his letter, and stops the clock unless that's turned off" {
  stops = each(true, false)
  var game = Game.new(42)
  expect unwrapped(game.press(abbot_to_ketter))
    .contains("march to Ketter; if the enemy nears, fall back to 4 W of Ketter")
  expect game.news_until("11:16").last()
    == "11:03 News: 1 Abbot is falling back. Enemy E is sighted."
  expect not game.roster().contains("*")

  _ = game.press(if stops { " " } else { "p " })
  expect game.news_until("11:17") == ["11:17 News: 1 Abbot wants orders."]
  expect game.roster().starts_with("1*Abbot 20m")
  expect game.let_pass(1s).starts_with(if stops { "11:17 paused" } else { "11:22 ►►" })
  expect game.news_until("11:47") == ["11:47 News: Enemy B is sighted."]
}

test "Abbot's star goes as an order is sent, and letters that cross it don't bring it back" {
  var game = Game.new(42)
  _ = game.press(abbot_to_ketter)
  expect game.wait_by_key_until("11:17").contains("1*Abbot")
  expect game.press("h\r").contains("1 Abbot 20m")
  while game.time() < "12:30" {
    news = game.news_until(units.clock_time(game.app.battle.now + 1))
    expect not game.roster().contains("*") and not news.any(line => line.contains("Abbot"))
  }

  book = game.press("d").lines()
  for (came, says) in [
    ("11:32", "wants orders"),
    ("11:47", "wants orders"),
    ("12:04", "has your order; holding 4 W of Ketter"),
  ] {
    expect book.any(line => line.starts_with("{came} ◄ 1 Abbot") and line.contains(says))
  }
}

test "retreats and a rally each bring a star, and all fit the roster at 80 columns" {
  var game = Game.after_three_attacks(42)
  expect game.news_until("12:39").filter(line => line.contains("wants orders")) == [
    "11:01 News: 1 Abbot wants orders.",
    "11:40 News: 2 Ellis wants orders.",
    "12:39 News: 6 Grey wants orders.",
  ]
  expect game.roster()
    == "1*Abbot 28m  2*Ellis 28m  3 Hale 33m   4 Innes 33m  5 Crane 40m  6*Grey now"
}

test "Lowe's star is told before the sighting that comes with it" {
  var game = Game.after_three_attacks(31)
  expect news_line(game.wait_by_key_until("11:53"))
    == "11:53 News: 1 Lowe wants orders. Enemy D is sighted."
}

test "Crane's star waits until his answer is overdue, and the same after loading"
    with Fs, Disk, FileInfo, FileControl = FakeDisk.new() {
  var game = Game.after_three_attacks(66)
  _ = game.fight_until("10:19")
  expect game.press("1h\r").contains("answer due 11:30")
  expect not game.news_until("11:20")
    .any(line => line.starts_with("11:09") or line.contains("Crane wants"))
  expect game.book_at("11:20")
    .lines()
    .any(line => line.starts_with("11:09 ◄ 1 Crane") and line.contains("wants orders"))

  if each(false, true) { game.save_and_load() }
  expect not game.roster().contains("*")
  expect not game.news_until("11:30").any(line => line.contains("Crane"))
  expect game.roster().starts_with("1 Crane")
  expect game.news_until("11:31") == ["11:31 News: 1 Crane wants orders."]
  expect game.roster().starts_with("1*Crane")
}

test "a loaded battle has Abbot's star at once, and doesn't announce it again"
    with Fs, Disk, FileInfo, FileControl = FakeDisk.new() {
  var game = Game.new(42)
  _ = game.press(abbot_to_ketter)
  _ = game.wait_by_key_until("11:22")
  game.save_and_load()
  expect game.roster().starts_with("1*Abbot") and not game.press("").contains("News:")
  expect game.news_until("11:47") == ["11:47 News: Enemy B is sighted."]
}

test "Keane writes that he wants orders 15 minutes after he wrote that he was holding" {
  var game = Game.new(177)
  expect unwrapped(game.press("1a\tfe\r\r"))
    .contains("attack Lydd; if the enemy nears, fall back to 4 W of Lydd")
  expect game.news_until("11:58").filter(line => line.contains("wants orders"))
    == ["11:13 News: 1 Keane wants orders."]
  expect game.roster().starts_with("1*Keane")

  letters = game.press("d").lines().filter(line => line.contains("◄ 1 Keane")).reversed()
  holding = letters.find_where(line => line.contains("(wrote 10:31): holding Lydd"))
    else panic("he reached Lydd")
  expect letters[holding + 1].contains("(wrote 10:46): fell back to 4 W of Lydd, and wants orders")
}

test "Keane's star comes as late as it did, in a save from the third edition"
    with Fs, Disk, FileInfo, FileControl = FakeDisk.new() {
  var game = Game.new()
  game.app = App.load(Save.third_edition_late_call.put_on_disk())
  expect game.press("").starts_with("10:20 paused")
  expect game.news_until("11:58").filter(line => line.contains("wants orders"))
    == ["11:58 News: 1 Keane wants orders."]
  expect game.book_at("11:58").contains("11:58 ◄ 1 Keane (wrote 11:31): fell back to 4 W of Lydd")
}
