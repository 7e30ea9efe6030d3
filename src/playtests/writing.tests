// Writing an order: its task, goal, steps, hours and fallback, and what you're told as you write.
import /src/command/orders { Fallback, Instruction, Step }
import /src/command/samples { at, blue }
import ./game { Game, unwrapped }
import ./keys { down, escape, left, right, shift_up, up }

test "single keys compose an attack on a village, with a fallback" {
  var game = Game.new()
  expect game.press("3a\t\t\rfok\r")
    .contains("Write: attack Corven; if outnumbered, fall back to 4 W of Corven")
  expect game.orders_sent().is_empty()
  expect game.press("\r").contains("Order of 09:00, answer due")

  village = game.app.battle.land.villages[1].at
  fallback = Fallback { trigger: :outnumbered, to: at(village.x - 4, village.y - 1) }
  expect game.orders_sent() == [Instruction { brigade: blue(3), task: :attack(village), fallback }]
}

test "the cursor moves by arrows or letters, and stops at the edge" {
  var game = Game.new()
  start = game.app.battle.armies[3].at
  _ = game.press("4m{right}L{shift_up}j\r\r" + "5mHHHJJJ\r\r" + "6h\r")
  expect game.orders_sent().map(order => order.task)
    == [:march(at(start.x + 5, start.y - 3)), :march(at(0, 16)), :hold]
}

test "with no rider at hand, no order can be begun" {
  var game = Game.new()
  expect game.press("h\r".repeat(8) + "h").contains("All of your riders are out")
  expect game.orders_sent().size == 8
}

test "Esc drops a fallback, and then the order" {
  var game = Game.new()
  expect game.press("hfe").contains("fall back")
  screen = game.press(escape)
  expect screen.contains("Write: hold your ground") and not screen.contains("fall back to")
  expect not game.press(escape).contains("Write:") and game.orders_sent().is_empty()
}

test "while you aim, the square's ground is told, and who was reported on it" {
  (keys, told) = each(
    ("1a\t", "Expected there about 10:07. There: village, quick going, good cover."),
    ("4m", "There: open ground. 4 Innes at 09:00, 2,800 foot."),
  )
  var game = Game.new(42)
  expect unwrapped(game.press(keys)).contains(told)
}

test "while you choose a fallback, his reading of each condition is told" {
  (keys, told) = each(
    ("1a\tf", "To him, near is 4 squares, outnumbered is over 100 to 100, and losses are 6%."),
    ("4mf", "To him, near is 1 square, outnumbered is over 200 to 100, and losses are 18%."),
  )
  var game = Game.new(42)
  expect game.press(keys).lines().has(told)
}

test "an estimate follows the cursor, and stays for the review, but Hold has none" {
  var game = Game.new(42)
  aiming = game.press("3mL")  // The ride takes 8 minutes, and the march 33.
  expect aiming.contains("Expected there about 09:41. There: ")
    and aiming.contains("Hale does as he's told")
  expect not game.press("l").contains("09:41")
  review = game.press("h\r")
  expect review.contains("Expected there about 09:41.") and review.contains("A rider needs about")
  expect not game.press("{escape}h").contains("Expected")
}

test "n adds a step that's aimed from the last goal, as the fallback is, and there's no fourth" {
  var game = Game.new(42)
  start = game.app.battle.armies[2].at
  _ = game.press("3mLnaK\rnmL{each("", "\r")}nmfe\r\r")
  steps = [
    Step { task: :march(at(start.x + 4, start.y)) },
    Step { task: :attack(at(start.x + 4, start.y - 4)) },
    Step { task: :march(at(start.x + 8, start.y - 4)) },
  ]
  fallback = Fallback { trigger: :enemy_near, to: at(start.x + 4, start.y - 4) }
  expect game.orders_sent() == [Instruction.in_steps(blue(3), steps, fallback)]
}

test "Esc drops only the step that's being chosen, and then the order" {
  var game = Game.new(42)
  review = game.press("3mLnaKfe\r")
  _ = game.press(each("n", "nh", "nm", "naLL"))
  expect game.press(escape) == review
  expect not game.press(escape).contains("Write:") and game.orders_sent().is_empty()
}

test "the map traces every step, before and after it's sent, and no way hides a goal" {
  var game = Game.new(42)
  rows = game.press("6mJnmLnaHH\r{each("", "\r")}").lines()[1..].map(line => line.char_list())
  stops = [game.app.battle.armies[5].at, at(5, 15), at(9, 15), at(1, 15)]
  ways = [0, 1, 2].map(leg => game.app.battle.land.route(stops[leg], stops[leg + 1], _ => 0))
  expect ways[2].has(stops[1])
  for spot in ways.join([]) {
    expect rows[spot.y][spot.x * 80 / 39] == if stops.has(spot) { '◎' } else { '∘' }
  }
}

test "t starts at the first hour by which he's expected to be ready, and the arrows move it" {
  var game = Game.new(42)
  expect game.press("3mLt").contains("Write: at 09:10, march to 7 W of Ketter")
  expect game.press("{up}{up}{right}").contains("Write: at 11:15, march")
  screen = game.press("{down}{left}{left}{left}")
  expect screen.contains("Write: at 10:00, march")
    and screen.contains("Expected there about 10:33.")
  expect game.press("\rnmKt").contains("7 W of Ketter; then at 10:35, march to 7 NW of Ketter")
}

test "an hour is later than now, and no later than 17:55" {
  var game = Game.new(42)
  expect game.press("p.3mLt{down}{left}").contains("Write: at 09:10, march")
  expect game.press("{up.repeat(10)}{right}").contains("Write: at 17:55, march")
  expect game.press("\rnmKt").contains("then at 17:55, march")

  _ = game.press("{escape}{escape}")
  _ = game.wait_by_key_until("17:55")
  aiming = game.press("mL")
  expect game.press("t") == aiming and not aiming.contains("t hour")
}

test "his limit is told while the hour is set" {
  (number, limit) =
    each((2, "at most 15 minutes late."), (3, "at most 45 minutes late."), (4, "always goes on"))
  var game = Game.new(42)
  expect game.press("{number}mLt").contains(limit)
}

test "Esc drops only the hour that's being set" {
  var game = Game.new(42)
  review = game.press("{each("3mL", "3mLt\rnaK", "3mLfe\rnaK")}\r")
  _ = game.press("t{up}")
  expect game.press(escape) == review
}

test "t and n leave a Hold as it is" {
  var game = Game.new(42)
  review = game.press("3h")
  expect game.press(each("t", "n", "nm")) == review
}

test "at 80 by 24, every key that's offered while you write fits its row" {
  var game = Game.new(42)
  screen = game.press(each("m", "m\r", "mn", "mnm", "mt"))
  expect not screen.lines()[23].contains("…")
}

test "at 80 by 24, the longest order can be read with its estimate, and is all in the book" {
  var game = Game.new(42)
  for (keys, hour) in [("3mJJ", "10:00"), ("nmk", "11:30"), ("nmh", "12:00")] {
    _ = game.press(keys)
    _ = game.set_hour(hour)
  }

  written = [
    "at 10:00, march to 11 SW of Ketter",
    "then at 11:30, march to 11 SW of Ketter",
    "then at 12:00, march to 12 SW of Ketter",
    "if the enemy nears, fall back to 16 W of Ketter",
  ].join("; ")
  aiming = unwrapped(game.press("fe"))
  review = unwrapped(game.press("\r"))
  expect aiming.contains("Write: {written} Expected there about 12:09.")
  expect review.contains("Write: {written} Expected there about 12:09. Enter send")
  expect unwrapped(game.press("nm")) == review

  // His limit has room too.
  expect game.press("t")
    .contains("Expected there about 11:49. He goes on if he's at most 45 minutes late.")
  _ = game.press("{right.repeat(4)}\r\r")
  expect unwrapped(game.press("d")).contains("3 Hale: {written} (answer due")
}
