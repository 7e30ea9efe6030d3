// Joins the battle to the player. The desk and the screen are given only his headquarters.
import extra/tui { Key }
import ./field/battle { Battle }
import ./replay/viewer { Viewer }
import ./screen/desk { Desk }

// A box that covers the screen, and stops the clock.
pub type Prompt = help | result | concede | quit

pub type App {
  pub readonly battle: Battle,
  pub readonly desk: Desk = Desk {},
  pub readonly replay: Viewer? = none,
  pub readonly prompt: Prompt? = :help,
  pub readonly has_quit: Bool = false,
}
  // The replay, which shows the truth, doesn't exist until the battle is over.
  claim @replay is none or @battle.verdict is not none

const replay_minute = 80ms

pub fn App.new(seed: u32) -> App { App { battle: Battle.new(seed) } }

pub fn App.press(edit self, key: Key, is_shifted: Bool) {
  if @prompt.take() is some(prompt) { return @answer(prompt, key) }

  match key {
    :char('?') => @prompt = :help
    :char('q') => @prompt = :quit
    :char('x') if @replay is none => @prompt = :concede
    :char('v') if @replay is not none => @prompt = :result
    _ if edit @replay is some(viewer) => viewer.press(key, is_shifted)
    else => @command(key, is_shifted)
  }
}

// Any other key just closes the box.
fn App.answer(edit self, prompt: Prompt, key: Key) {
  match (prompt, key) {
    (:concede, :char('y')) if @battle.verdict is none => {
      @battle.concede()
      @begin_replay()
    }
    // The result appears by itself, so a key that was meant for the battle mustn't close it.
    (:result, _) if key is not :enter | :escape => @prompt = :result
    (:quit, :char('y')) => @has_quit = true
    else => {}
  }
}

fn App.command(edit self, key: Key, is_shifted: Bool) {
  proved require @replay is none

  match @desk.press(key, is_shifted, @battle.land, @battle.general(:blue)) {
    some(:wait(minutes)) => @pass_time(minutes)
    some(:send(instruction)) => @battle.send(instruction) catch _ {
      panic("an order is begun only with a rider at hand, and no time passes until it's sent")
    }
    none => {}
  }
}

// Returns the real time between beats of the clock, if it's running.
pub fn App.beat_length(self) -> Duration? {
  if @prompt is not none { return none }
  if @replay is some(viewer) {
    return if viewer.is_playing { replay_minute } else { none }
  }

  if @desk.is_clock_running() { @desk.minute_length() } else { none }
}

pub fn App.beat(edit self) {
  if edit @replay is some(viewer) { viewer.step(1) } else { @pass_time(1) }
}

// Stops early for urgent news.
fn App.pass_time(edit self, minutes: Int) {
  proved require @replay is none

  for _ in 0..minutes {
    @battle.advance()
    if @battle.verdict is not none { return @begin_replay() }
    if @desk.read_news(@battle.general(:blue)) { return }
  }
}

fn App.begin_replay(edit self) {
  proved require @battle.verdict is not none

  @replay = Viewer.new(@battle)
  @prompt = :result
}
