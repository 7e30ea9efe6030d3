// The News line, which stops the clock, and the dispatch book.
import system { FakeDisk }
import /src/app { App }
import ./game { Game, news_line, unwrapped }
import ./keys {
  down, escape, foot_to_the_middle, page_down, page_up, three_attacks, three_attacks_with,
}

test "urgent news stops the clock, unless that's turned off" {
  var game = Game.new()
  _ = game.press("{foot_to_the_middle}+ ")
  screen = game.let_pass(20s)
  expect screen.contains("paused") and screen.contains("is sighted")

  game = Game.new()
  _ = game.press("{foot_to_the_middle}+p ")
  expect game.let_pass(20s).contains("►►►")
}

test "the News line goes by the letter if you know no better" {
  (seed, time, line) = each(
    (15, "10:54", "10:54 News: 3 Grey is engaged. 4 Keane is engaged. Enemy D is sighted."),
    (15, "11:13", "11:13 News: 1 Drake has broken."),
    (8, "12:13", "12:13 News: 4 Blake has broken."),
  )
  var game = Game.after_three_attacks(u32(seed))
  expect news_line(game.wait_by_key_until(time)) == line
}

test "the News line says so if you've seen a brigade break or rally since it wrote" {
  (seed, time, line) = each(
    (15, "10:55", "10:55 News: 1 Drake was engaged, but has since broken. Enemy E is sighted."),
    (17, "13:00", "13:00 News: 4 Frome broke, but has since rallied."),
    (31, "12:13", "12:13 News: 2 Drake was engaged, but has since broken."),
    (31, "12:51", "12:51 News: 2 Drake broke, but has since rallied."),
  )
  var game = Game.after_three_attacks(u32(seed))
  expect news_line(game.wait_by_key_until(time)) == line
}

test "a News line that stays up while the clock runs keeps up with what you learn" {
  (seed, time, line) = each(
    (4, "11:22", "11:22 News: 1 Moore has stopped."),
    (4, "11:23", "11:22 News: 1 Moore had stopped, but has since broken."),
    (3, "14:15", "12:51 News: 2 Lowe has broken."),
    (3, "14:16", "14:16 News: 2 Lowe wants orders."),
    (19, "13:40", "12:58 News: 2 Abbot has broken."),
    (19, "13:41", "12:58 News: 2 Abbot broke, but has since rallied."),
  )
  var game = Game.after_three_attacks(u32(seed))
  _ = game.press("p ")
  expect news_line(game.fight_until(time)) == line
}

test "at 80 by 24, a long order doesn't cut off the News line" {
  var game = Game.new(2)
  _ = game.press(three_attacks_with("fe"))
  screen = unwrapped(game.wait_by_key_until("11:09"))
  expect screen.contains(
    "News: 5 Blake is falling back. Enemy C is sighted. Enemy D is sighted. Enemy B is sighted."
  )
}

test "Grey's halt under each new order is news once, though he had missed an hour before" {
  var game = Game.new(1)
  _ = game.press("1m\tHna\tt{down}{down}\r\r")
  expect game.news_until("10:29").last() == "10:29 News: 1 Grey wants orders."
  _ = game.press("a\t\r\r ")
  expect game.news_until("11:20").last() == "11:20 News: 1 Grey has stopped."
  expect game.press("").starts_with("11:20 paused") and game.roster().starts_with("1 Grey")
  refusal = "won't attack B without help, 1,100 against 2,000"
  expect unwrapped(game.book_at("11:20")).contains("has your order; {refusal}")

  is_told_again = each(false, true)
  _ = game.fight_until("11:25")
  if is_told_again { _ = game.press("a\t\r\r") }
  expect game.news_until("13:20").filter(line => line.contains("Grey"))
    == if is_told_again { ["12:16 News: 1 Grey has stopped."] } else { [] }

  came = if is_told_again { "13:20" } else { "12:24" }
  expect game.book_at("13:20")
    .lines()
    .any(line => line.starts_with("{came} ◄ 1 Grey") and line.contains("won't attack B"))
}

test "the dispatch book has orders and answers, and scrolls back to the first" {
  var game = Game.new()
  expect game.press("d").contains("Nothing has been written yet")
  screen = game.press("{escape}2h\r....d")
  expect screen.contains("◄ 2 Ellis (wrote 09:0") and screen.contains("hold your ground (received)")
  screen_at_end = game.press("jjjjj")
  expect screen_at_end.contains("09:00 ► 2 Ellis") and not screen_at_end.contains("◄")
}

test "Page Down, Space and Page Up turn the pages of the dispatch book" {
  var game = Game.at_noon()
  for (key, top) in [
    ("d", "11:43 ◄ 5 Crane"),
    (page_down, "11:12 ◄ 2 Ellis"),
    (" ", "10:30 ◄ 5 Crane"),
    (page_up, "11:12 ◄ 2 Ellis"),
  ] {
    expect game.press(key).lines()[1].starts_with(top)
  }
}

test "an order stays received when a later one is answered, and after loading"
    with Fs, Disk, FileInfo, FileControl = FakeDisk.new() {
  var game = Game.new(30, size: (120, 40))
  _ = game.press(three_attacks)
  for (time, village) in [("11:03", "Ketter"), ("11:28", "Belmar"), ("11:54", "Farne")] {
    _ = game.wait_by_key_until(time)
    index = game.app.battle.land.villages.find_where(each => each.name == village)
      else panic("battle 30 has this village")
    _ = game.press("5a{"\t".repeat(index + 1)}\r\r")
  }

  entry = "11:28 ► 5 Lowe: attack Belmar"
  expect game.book_at("12:50").contains("{entry} (answer due 12:53)")
  expect game.book_at("12:55").contains("{entry} (received)")
  expect game.book_at("13:00").contains("{entry} (received)")

  _ = game.press("s")
  game.app = App.load("battle-30.save")
  expect game.book_at("13:00").contains("{entry} (received)")
}
