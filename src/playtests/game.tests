// The whole game as a player meets it: keys go in and screens come out, with no terminal.
import extra/term_ui as ui
import extra/tui
import /src/app { App }
import /src/command/orders { Instruction }
import /src/command/units { clock_time }
import /src/view
import ./keys { down, right, three_attacks }

pub type Game { pub app: App, session: ui.Session }

pub fn Game.new(seed: u32 = 1, size: (Int, Int) = (80, 24)) -> Game {
  var game = Game { app: App.new(seed), session: ui.Session.new(size) }
  _ = game.press("\r")  // This closes the briefing.
  game
}

// It's still 09:00.
pub fn Game.after_three_attacks(seed: u32) -> Game {
  var game = Game.new(seed)
  _ = game.press(three_attacks)
  game
}

// Battle 42, three hours after the three attacks were ordered.
pub fn Game.at_noon() -> Game {
  var game = Game.after_three_attacks(42)
  _ = game.fight_until("12:00")
  game
}

// Types these keys, and returns the text on the screen.
pub fn Game.press(edit self, typed: Str) -> Text { @frame_after(typed).text() }

pub fn Game.frame_after(edit self, typed: Str) -> tui.Frame {
  @session.send_keys(typed, uses_alt: false)
  @session.render((edit provider) => with ui.View = edit provider {
    view.show(edit @app, :true_color)
  })
}

// Gives the last step this hour, by the arrows, and returns the screen for review.
pub fn Game.set_hour(edit self, time: Str) -> Text {
  _ = @press("t{down.repeat(9)}")
  while not @press("").contains("at {time}, ") {
    earlier = @press("")
    expect @press(right) != earlier
  }

  @press("\r")
}

// This needs a fake disk.
pub fn Game.save_and_load(edit self) {
  @app.save()
  @app = App.load(@app.shelf.path else panic("it was saved"))
}

// Lets real time pass, and returns the screen. The battle goes on only if its clock is running.
pub fn Game.let_pass(edit self, time: Duration) -> Text {
  for _ in 0..time.ms() / 100 {
    @session.advance(100ms)
    _ = @press("")
  }

  @press("")
}

// Fights on to this time, whatever news comes, and returns the screen. No key is pressed, so the
// last News line is still up. Use this unless the test is about stopping for news.
pub fn Game.fight_until(edit self, time: Str) -> Text {
  while @time() < time and @app.replay is none { @app.beat() }
  expect @time() == time
  @press("")
}

// Presses `.` until this time, and returns the screen. That waits five minutes unless news cuts it
// short, so reaching a time such as 11:17 shows that news stopped the clock then.
pub fn Game.wait_by_key_until(edit self, time: Str) -> Text {
  while @time() < time { _ = @press(".") }
  expect @time() == time
  @press("")
}

// Fights on to this time a minute at a time, and returns each News line as it first reads.
pub fn Game.news_until(edit self, time: Str) -> List<Text> {
  var lines = List<Text>()
  while @time() < time {
    minute = clock_time(@app.battle.now + 1)
    if news_line(@fight_until(minute)) is some(line) and line.starts_with("{minute} News: ") {
      lines.push(line)
    }
  }

  lines
}

// Fights on to this time, and returns the dispatch book's first page.
pub fn Game.book_at(edit self, time: Str) -> Text {
  _ = @fight_until(time)
  screen = @press("d")
  _ = @press("d")
  screen
}

pub fn Game.time(self) -> Text { clock_time(@app.battle.now) }

pub fn Game.orders_sent(self) -> List<Instruction> {
  @app.battle.general(:blue).errands.map(errand => errand.order.instruction)
}

// At 80 by 24, this is the row under the heading and the map.
pub fn Game.roster(edit self) -> Text { @press("").lines()[1 + 17] }

pub fn news_line(screen: Str) -> Text? {
  line = try screen.lines().first_where(each => each.contains("News:"))
  line.trim()
}

// Joins a screen's rows, so that a sentence can be found wherever it wraps.
pub fn unwrapped(screen: Str) -> Text { screen.replace("\n", " ") }
