// Joins the battle to the player. The desk and the screen are given only his headquarters.
import extra/tui { Key }
import ./field/battle { Battle }
import ./replay/viewer { Viewer }
import ./saves { Shelf }
import ./screen/desk { Desk }

// A box that covers the screen, and stops the clock.
pub type Prompt = help | result | concede | unsaved(Exit) | saved(file: Text) | not_saved(why: Text)

pub type Exit = quit | new_battle

pub type App {
  pub readonly battle: Battle,
  pub readonly desk: Desk = Desk {},
  pub readonly replay: Viewer? = none,
  pub readonly prompt: Prompt? = :help,
  pub readonly shelf: Shelf = Shelf.empty(),
  pub readonly has_quit: Bool = false,
}
  // The replay, which shows the truth, doesn't exist until the battle is over.
  claim @replay is none or @battle.verdict is not none

const replay_minute = 80ms

pub fn App.new(seed: u32) -> App { App { battle: Battle.new(seed) } }

// Five digits are easy to pass on to a friend.
pub fn random_seed() -> u32 { u32(Random.below(100_000)) }

pub fn App.load(path: Path) -> App {
  (battle, shelf) = saves.load(path)
  var app = App { battle, shelf, prompt: none }
  app.desk.catch_up(app.battle.general(:blue))
  if app.battle.verdict is not none { app.begin_replay() }
  app
}

pub fn App.has_unsaved(self) -> Bool { @shelf.has_unsaved(@battle) }

pub fn App.save(edit self) { @shelf.save(@battle) }

// Returns whether it saved, and leaves a box that says so or says why not.
fn App.try_to_save(edit self) -> Bool {
  @save() catch e {
    @prompt = :not_saved("{e}")
    return false
  }

  path = @shelf.path else panic("a saved battle has a file")
  @prompt = :saved(path.display())
  true
}

fn App.ask_to_leave(edit self, exit: Exit) {
  if @has_unsaved() { @prompt = :unsaved(exit) } else { @leave(exit) }
}

fn App.leave(edit self, exit: Exit) {
  match exit {
    :quit => @has_quit = true
    :new_battle => self = App.new(random_seed())
  }
}

pub fn App.press(edit self, key: Key, is_shifted: Bool) {
  if @prompt.take() is some(prompt) { return @answer(prompt, key) }

  match key {
    :char('?') => @prompt = :help
    :char('q') => @ask_to_leave(:quit)
    :char('s') => _ = @try_to_save()
    :char('n') if @replay is not none => @ask_to_leave(:new_battle)
    :char('x') if @replay is none => @prompt = :concede
    :char('v') if @replay is not none => @prompt = :result
    _ if edit @replay is some(viewer) => viewer.press(key, is_shifted)
    else => @command(key, is_shifted)
  }
}

// Any other key just closes the box.
fn App.answer(edit self, prompt: Prompt, key: Key) {
  match (prompt, key) {
    (:concede, :char('y')) if @battle.verdict is none => {
      @battle.concede()
      @begin_replay()
    }
    // The result appears by itself, so a key that was meant for the battle mustn't close it.
    (:result, _) if key is not :enter | :escape => @prompt = :result
    (:unsaved(exit), :char('s')) => if @try_to_save() { @leave(exit) }
    (:unsaved(exit), :char('d')) => @leave(exit)
    else => {}
  }
}

fn App.command(edit self, key: Key, is_shifted: Bool) {
  proved require @replay is none

  match @desk.press(key, is_shifted, @battle.land, @battle.general(:blue)) {
    some(:wait(minutes)) => @pass_time(minutes)
    some(:send(instruction)) => @battle.send(instruction) catch _ {
      panic("an order is begun only with a rider at hand, and no time passes until it's sent")
    }
    none => {}
  }
}

// Returns the real time between beats of the clock, if it's running.
pub fn App.beat_length(self) -> Duration? {
  if @prompt is not none { return none }
  if @replay is some(viewer) {
    return if viewer.is_playing { replay_minute } else { none }
  }

  if @desk.is_clock_running() { @desk.minute_length() } else { none }
}

pub fn App.beat(edit self) {
  if edit @replay is some(viewer) { viewer.step(1) } else { @pass_time(1) }
}

// Stops early for urgent news.
fn App.pass_time(edit self, minutes: Int) {
  proved require @replay is none

  // It stops early just when a minute says to, and no time passes in any other way.
  claim App.pass_minute.calls.size == max(minutes, 0) or last App.pass_minute returned true
  claim before App.pass_minute(_) { not App.pass_minute returned true }
  claim @battle.now == old @battle.now + App.pass_minute.calls.size

  for _ in 0..minutes {
    if @pass_minute() { return }
  }
}

// Returns whether to stop the clock.
fn App.pass_minute(edit self) -> Bool {
  proved require @replay is none

  claim @battle.now == old @battle.now + 1
  claim result or @replay is none

  @battle.advance()
  if @battle.verdict is none { return @desk.read_news(@battle.general(:blue)) }
  @begin_replay()
  true
}

// Whether all that the player knows and is doing is the same, in two battles that are under way.
pub spec fn look_alike(a: App, b: App) -> Bool {
  a.replay is none
    and b.replay is none
    and a.battle.land == b.battle.land
    and identical(a.battle.general(:blue), b.battle.general(:blue))
    and identical(a.desk, b.desk)
    and a.prompt == b.prompt
}

// If a minute ends neither battle, and brings the player the same news in both, then whatever else
// happens in it, his desk and his clock do the same.
pub fn the_clock_goes_by_my_own_news(a: App, b: App) -> ProofOnly<Bool> {
  proved require look_alike(a, b)

  claim result

  var after_a = copy a, after_b = copy b
  (stops_a, stops_b) = (after_a.pass_minute(), after_b.pass_minute())
  (battle_a, battle_b) = (after_a.battle, after_b.battle)
  if battle_a.verdict is not none or battle_b.verdict is not none { return proof_only(true) }
  proof_only(
    if identical(battle_a.general(:blue), battle_b.general(:blue)) {
      stops_a == stops_b
        and look_alike(after_a, after_b)
        and after_a.beat_length() == after_b.beat_length()
    }
  )
}

fn App.begin_replay(edit self) {
  proved require @battle.verdict is not none

  @replay = Viewer.new(@battle)
  @prompt = :result
}
