// Steps through a finished battle, with a general's belief beside the truth.
import colors { ColorSupport }
import extra/tui { Frame, Key, Run }
import /src/command/chart { Sighting }
import /src/command/units { BrigadeId, Minute, Side, clock_time }
import /src/field/battle { Battle, place }
import /src/land/spots { Spot }
import /src/screen/board { Board }
import /src/screen/palette
import /src/screen/panel { Passage, strong, text }
import /src/screen/words
import ./history { Event, History, Scene }

pub type Viewer {
  // The app is copied at each key, so this is shared.
  past: Frozen<History>,
  pub readonly minute: Minute = 0,
  pub readonly is_playing: Bool = false,
  selected: BrigadeId = BrigadeId { side: :blue, number: 1 },
  // Whose belief is on the left.
  believer: Side = :blue,
}

// Four rows on one brigade, at least one of its events, and the keys.
const least_panel_rows = 6

pub fn Viewer.new(finished: Battle) -> Viewer { Viewer { past: Frozen.of(History.of(finished)) } }

fn Viewer.last_minute(self) -> Minute { @past.scenes.size - 1 }

fn Viewer.story(self) -> List<Event> { @past.events.filter(event => event.brigade == @selected) }

pub fn Viewer.step(edit self, minutes: Int) {
  @minute = (@minute + minutes).clamp(0, @last_minute())
  if @minute == @last_minute() { @is_playing = false }
}

pub fn Viewer.press(edit self, key: Key, is_shifted: Bool) {
  match key {
    :char(' ') => {
      if @minute == @last_minute() { @minute = 0 }
      @is_playing = not @is_playing
    }
    :left | :char('h') => @step(-5)
    :right | :char('l') => @step(5)
    :char(',') => @step(-1)
    :char('.') => @step(1)
    :home => @minute = 0
    :end => @step(@last_minute())
    :up | :char('k') =>
      @minute = @story().last_where(event => event.minute < @minute)?.minute else 0
    :down | :char('j') => {
      @minute = @story().first_where(event => event.minute > @minute)?.minute else @last_minute()
    }
    :char('e') => @believer = @believer.enemy()
    :char(label) if units.blue_brigade(label) is some(brigade) => @selected = brigade
    :tab => {
      all = units.all_brigades()
      @selected = all[(place(@selected) + if is_shifted { -1 } else { 1 }).floor_mod(all.size)]
    }
    else => {}
  }
}

pub fn Viewer.draw(self, edit frame: Frame, game: Battle, support: ColorSupport) {
  scene = @past.scenes[@minute]
  columns = max((frame.columns - 1) / 2, 0)

  // The maps give way to what was believed, the reason and the minute's event.
  passage = @about_brigade(game, scene)
  believed = passage.above[0]
  panel_rows = max(panel.rows_for([believed] + passage.vital, frame.columns) + 1, least_panel_rows)

  // Each map has only half of the width, so any more height would stretch it out of shape.
  rows = max(min(frame.rows - 1 - panel_rows, max(spots.height, columns / 3)), 0)
  panel.put_lines(edit frame, 1, 1 + rows, [])

  whose = if @believer is :blue { "you" } else { "the enemy" }
  left_title = "{clock_time(@minute)} What {whose} believed".pad_end(frame.columns - columns)
  panel.put_line(edit frame, 0, [strong(left_title), strong("What happened")], palette.bar)
  belief = scene.charts[Int(@believer)].latest.values()
  frame.put_frame(0, 1, @map(game, belief, [], columns, rows, support))
  truth = scene.facts.map(fact => fact.state)
  frame.put_frame(
    frame.columns - columns,
    1,
    @map(game, truth, scene.riders, columns, rows, support),
  )

  panel.put_passage(edit frame, 1 + rows, frame.rows - 1, passage)
  panel.put_keys(edit frame, [
    ("Space", if @is_playing { "stop" } else { "play" }),
    ("←→", "time"),
    ("↑↓", "events"),
    ("Tab", "brigade"),
    ("e", "enemy's map"),
    ("?", "help"),
  ])
}

fn Viewer.map(
  self,
  game: Battle,
  brigades: [Sighting],
  riders: [(Side, Spot)],
  columns: Int,
  rows: Int,
  support: ColorSupport,
) -> Frame {
  var board = Board.new(game.land, columns, rows, support, _ => false)
  board.name_villages(game.land, brigades)
  for (side, at) in riders {
    board.mark(at, "•", palette.banner(side).toward(palette.white, 60))
  }

  for side in Side.all { board.mark_hill(side, game.general(side).hill) }
  board.place_brigades(brigades, @minute, @selected)

  var frame = Frame.new((columns, rows))
  board.show(edit frame, @past.scenes[@minute].facts[place(@selected)].state.at)
  frame
}

fn Viewer.about_brigade(self, game: Battle, scene: Scene) -> Passage {
  fact = scene.facts[place(@selected)]
  commander = game.general(@selected.side).commander(@selected.number)
  belief = match scene.charts[Int(@believer)].of(@selected) {
    some(seen) => "{words.sighting(game.land, seen)} (as of {clock_time(seen.seen)})"
    none => "nothing at all"
  }

  order = match fact.order {
    some(had) => "{clock_time(had.written)} {words.instruction(game.land, had.instruction)}"
    none => "none has reached him"
  }

  var passage = Passage {
    above: [
      [text("Believed: ", palette.gray), text(belief)],
      [text("In truth: ", palette.gray), text(words.sighting(game.land, fact.state))],
      [text("Order:    ", palette.gray), text(order)],
    ],
    vital: [
      [
        strong("{@selected.label()} {commander.name} ({commander.temper}): "),
        text(words.reason(game.land, fact.reason), palette.white),
      ],
    ],
  }

  // Up and Down go to an event, so there's always room for one of this minute's.
  for index, event in @events_so_far() {
    is_now = event.minute == @minute
    line = [
      text(
        "{clock_time(event.minute)} {event.text}",
        if is_now { palette.white } else { palette.gray },
      ),
    ]
    if is_now and index == 0 { passage.vital.push(line) } else { passage.below.push(line) }
  }

  passage
}

// The latest first. The officer's latest decision is left out, since it's in the row above.
fn Viewer.events_so_far(self) -> List<Event> {
  var events = @story().filter(event => event.minute <= @minute)
  if events.find_last_where(event => event.is_decision) is some(latest) {
    _ = events.remove(latest)
  }

  events.reversed()
}
