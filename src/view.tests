// A Session runs the view with no terminal.

type Game { app: App, session: ui.Session }

fn Game.new(seed: u32 = 1, size: (Int, Int) = (80, 24)) -> Game {
  Game { app: App.new(seed), session: ui.Session.new(size) }
}

// Types these keys, and returns the text on the screen.
fn Game.press(edit self, keys: Str) -> Text {
  @session.send_keys(keys, uses_alt: false)
  @session.render((edit provider) => with ui.View = edit provider { show(edit @app) }).text()
}

// Lets real time pass.
fn Game.wait(edit self, time: Duration) -> Text {
  for _ in 0..time.ms() / 100 {
    @session.advance(100ms)
    _ = @press("")
  }

  @press("")
}

test "at first the map has the villages and your brigades, and no enemy" {
  var game = Game.new()
  screen = game.press("")
  expect game.app.battle.land.villages.all(village => screen.contains(village.name))
  expect ["1♞", "2▪", "3▪", "4▪", "5▪", "6♞"].all(counter => screen.contains(counter))
  expect screen.count("▪") + screen.count("♞") == 6
}

test "the clock runs only when it's told to" {
  var game = Game.new()
  expect game.wait(1s).contains("09:00 paused")
  _ = game.press(" ")
  expect game.wait(1s).contains("09:05 ►►")
  _ = game.press(" ")
  expect game.wait(1s).contains("09:05 paused")
  expect game.press(".").contains("09:10 paused")
}

test "Tab goes round the brigades that you know of" {
  var game = Game.new()
  _ = game.press("5\t")
  expect game.app.desk.selected.label() == "6"
  _ = game.press("\t")
  expect game.app.desk.selected.label() == "1"
}
