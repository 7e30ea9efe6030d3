// The app has an understudy, whose desk and clock go by the player's headquarters alone.
import system { FakeDisk }
import ./command/units { Number }
import ./playtests/keys { three_attacks }

with Fs, Disk, FileInfo, FileControl = FakeDisk.new()

type Pair { app: App, battle: Battle, desk: Desk = Desk {} }

fn Pair.new(seed: u32) -> Pair {
  var app = App.new(seed)
  app.press(:enter, false)  // This closes the briefing.
  Pair { app, battle: Battle.new(seed) }
}

fn Pair.is_over(self) -> Bool { @battle.verdict is not none }

fn Pair.let_pass(edit self, minutes: Int) {
  until = @battle.now + minutes
  while @battle.now < until {
    @battle.advance()
    if @is_over() or @desk.read_news(@battle.general(:blue)) { break }
  }
}

fn Pair.expect_alike(self) {
  expect @app.battle.now == @battle.now and @app.desk == @desk
  expect @app.battle.general(:blue) == @battle.general(:blue)
  expect (@app.replay is not none) == @is_over()
  if @is_over() { return }
  expect @app.prompt is none
  expect @app.beat_length()
    == if @desk.is_clock_running() { some(@desk.minute_length()) } else { none }
}

fn Pair.type_keys(edit self, keys: Str) {
  for char in keys.chars {
    if @is_over() { return }
    key: Key = match char {
      '\t' => :tab
      '\r' => :enter
      else => :char(char)
    }

    @app.press(key, false)
    match @desk.press(key, false, @battle.land, @battle.general(:blue)) {
      some(:wait(minutes)) => @let_pass(minutes)
      some(:send(instruction)) => @battle.send(instruction)
      none => {}
    }

    @expect_alike()
  }
}

// Starts the clock, and lets it run for an hour or until it stops.
fn Pair.run_clock(edit self) {
  if not @desk.is_running { @type_keys(" ") }
  for _ in 0..60 {
    if @is_over() or not @desk.is_clock_running() { return }
    @app.beat()
    @let_pass(1)
    @expect_alike()
  }
}

// Loading forgets how the desk was set, but not which news has been read.
fn Pair.save_and_load(edit self) {
  @app.save()
  @app = App.load(@app.shelf.path else panic("it was saved"))
  expect @app.battle == @battle
  @desk = Desk { alarms: @desk.alarms }
  @expect_alike()
}

test "a battle that's saved just as an order hides a star loads with the same news read" {
  var pair = Pair.new(42)
  pair.type_keys("1m\t\tfe\r\rp{".".repeat(28)}")
  expect pair.battle.general(:blue).call_for_orders(pair.desk.selected) is not none
  pair.type_keys("h\r")
  pair.save_and_load()
}

type Village = Int where 1 <= it <= 3
type Turn = wait | run | attack(Number, Village) | toggle_stops | read_book | reload
type Turns = List<Turn> where it.size <= 12

test "the clock stops, and the desk changes, only for my keys and my news, even after loading" (
  seed: u32,
  turns: Turns,
) {
  set_time_limit(120s)
  var pair = Pair.new(seed)
  pair.type_keys(three_attacks)
  var next = 0
  while not pair.is_over() {
    match turns.get(next) else if next % 2 == 0 { Turn.wait } else { Turn.run } {
      :wait => pair.type_keys("......")
      :run => pair.run_clock()
      :attack(number, village) => pair.type_keys("{number}a{"\t".repeat(village)}\r\r")
      :toggle_stops => pair.type_keys("p")
      :read_book => pair.type_keys("djd")
      :reload => pair.save_and_load()
    }

    pair.type_keys("....")
    next += 1
  }

  expect pair.app.battle == pair.battle
}
