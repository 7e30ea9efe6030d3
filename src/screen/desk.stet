// What the player is doing during a battle, and what his keys do. Like all of this folder, it's
// given his headquarters, and can't import the battle itself.
pub module

import extra/tui { Key }
import /src/command/headquarters { Headquarters }
import /src/command/orders { Instruction }
import /src/command/units { BrigadeId, Minute }
import /src/land/terrain { Terrain }
import ./alarms { Alarm, Alarms }
import ./book { Book }
import ./composer { Draft }
import ./words

// The real time that a minute of the battle takes, at each speed.
const minute_lengths = [500ms, 200ms, 70ms]

pub type Speed = Int where 0 <= it < minute_lengths.size

pub data Desk {
  selected: BrigadeId = BrigadeId { side: :blue, number: 1 },
  is_running: Bool = false,
  speed: Speed = 1,
  draft: Draft? = none,
  book: Book? = none,
  alarms: Alarms = Alarms.new(),
  stops_for_news: Bool = true,
  // This is shown until the next key.
  notice: Notice? = none,
}

// News isn't kept as words, since the clock may run on under it and bring later news.
pub type Notice = remark(Text) | news(came: Minute, List<Alarm>)

pub fn Notice.line(self, hq: Headquarters) -> Text {
  match self {
    :remark(remark) => remark
    :news(came, urgent) =>
      "{units.clock_time(came)} News: {urgent.map(alarm => alarm.sentence(hq)).join(" ")}"
  }
}

// What a key asks of the battle.
pub type Request = wait(minutes: Int) | send(Instruction)

pub fn Desk.minute_length(self) -> Duration { minute_lengths[@speed] }

// The clock waits while the general reads or writes.
pub fn Desk.is_clock_running(self) -> Bool { @is_running and @draft is none and @book is none }

// Passes over the news that came before a battle was saved.
pub fn Desk.catch_up(edit self, hq: Headquarters) { _ = @alarms.check(hq) }

// Looks through a minute's news, and returns true if it has stopped the clock for it.
pub fn Desk.read_news(edit self, hq: Headquarters) -> Bool {
  urgent = @alarms.check(hq)
  if urgent.is_empty() { return false }
  @notice = :news(hq.now, urgent)
  if @stops_for_news { @is_running = false }
  @stops_for_news
}

pub fn Desk.press(
  edit self,
  key: Key,
  is_shifted: Bool,
  land: Terrain,
  hq: Headquarters,
) -> Request? {
  @notice = none
  if edit @draft is some(draft) {
    outcome = draft.press(key, is_shifted, land, hq)
    instruction = draft.instruction
    if outcome is not :editing { @draft = none }
    if outcome is not :finished { return none }
    @alarms.note_order_to(instruction.brigade)
    return :send(instruction)
  }

  if edit @book is some(open) {
    if key is :escape | :char('d') { @book = none } else { open.scroll(key, hq) }
    return none
  }

  match key {
    :char('d') => @book = Book {}
    :char('p') => {
      @stops_for_news = not @stops_for_news
      @notice =
        :remark("The clock {if @stops_for_news { "stops" } else { "won't stop" }} for urgent news.")
    }
    :char('m' | 'a' | 'h') => @begin_order(key, hq)
    :char(label) if units.blue_brigade(label) is some(brigade) => @selected = brigade
    :tab => @select_next(hq, if is_shifted { -1 } else { 1 })
    :char(' ') => @is_running = not @is_running
    :char('+' | '=') => @speed = min(@speed + 1, minute_lengths.size - 1)
    :char('-') => @speed = max(@speed - 1, 0)
    :char('.') => {
      @is_running = false
      return :wait(5)
    }
    else => {}
  }

  none
}

fn Desk.begin_order(edit self, key: Key, hq: Headquarters) {
  if @selected.side != hq.side {
    @notice = :remark("{words.name(hq, @selected)} takes no orders from you. Pick one of 1 to 6.")
  } else if hq.riders_at_hand() <= 0 {
    @notice = :remark("All of your riders are out. Wait for one to come back.")
  } else {
    @draft = Draft.begin(key, hq, @selected)
  }
}

// An enemy can be picked only once he's on the chart.
fn Desk.select_next(edit self, hq: Headquarters, direction: Int) {
  known = units.all_brigades().filter(brigade => hq.chart.of(brigade) is not none)
  current = known.find(@selected) else panic("the chart forgets no brigade")
  @selected = known[(current + direction).floor_mod(known.size)]
}
