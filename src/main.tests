// These tests run the real main on a fake terminal. Time is simulated, so waiting takes no time.
import sockets { FakeSignals }
import system { FakeDisk, FakeEnv, FakeLog, FakeStdin, FakeStdout }
import unix { FakeTerminal }
import extra/tui
import ./land/spots { Spot }
import ./playtests/keys { three_attacks }

with Env = FakeEnv { vars: Map(), arguments: ["--seed", "7"] },
  Fs, Disk, FileInfo, FileControl = FakeDisk.new(),
  Log = FakeLog.new(),
  Signals = FakeSignals.new(),
  Stdin = FakeStdin { input: [], stays_open: true },
  Stdout, Console = FakeStdout.new(),
  Terminal = FakeTerminal.new()

test "q quits, and the terminal is put back" {
  // If the q were lost, the program would rightly keep running.
  run_as_written()
  Stdin.after(2s, " q")
  expect main() == 0 and Terminal.mode is :normal
  expect Stdout.out.contains("quit")
}

test "Ctrl-C isn't a success" {
  run_as_written()
  Stdin.after(1s, "\x03")
  expect main() == 130
}

test "the terminal is put back after SIGTERM" {
  run_as_written()  // If the signal were lost, the program would rightly keep running.
  Signals.after(1s, :term)
  _ = main()
  expect Terminal.mode is :normal and Signals.exit_signal == :term
}

test "it says so if there's no terminal" {
  Terminal.attached = false
  expect main() == 1 and Log.lines.any(line => line.contains("can't use the terminal"))
}

fn saved_minute(path: Path = "battle-7.save") -> Int { saves.load(path).0.now }

test "a battle is saved, and carries on from its file" {
  run_as_written()
  Stdin.after(1s, "\r2h\r..s q")
  expect main() == 0 and saved_minute() == 10
  expect Stdout.out.contains("The last save of this battle is in ./battle-7.save")

  Env.arguments = ["battle-7.save"]
  Stdin.after(1s, ".qs")
  expect main() == 0 and saved_minute() == 15 and Fs.files.size == 1
}

test "a battle that's discarded leaves the last save alone" {
  run_as_written()
  Stdin.after(1s, "\r.s .qd")
  expect main() == 0 and saved_minute() == 5
}

test "Ctrl-C or a signal saves the battle" {
  run_as_written()
  Stdin.after(1s, "\r.")
  if each(true, false) { Stdin.after(2s, "\x03") } else { Signals.after(2s, :term) }
  expect main() == 130 and saved_minute() == 5
}

test "if the save fails, the game says so and doesn't quit" {
  run_as_written()
  Fs.free_bytes = 0
  Stdin.after(1s, "\r.qs")
  Stdin.after(2s, "\x03")
  expect main() == 1 and Stdout.out.contains("Not saved")
  expect Log.lines.any(line => line.contains("can't save the battle"))
}

test "a finished battle opens at its result, and n starts another" {
  run_as_written()
  Stdin.after(1s, "\r.xy\rqs")
  expect main() == 0

  Stdout.out.clear()
  Env.arguments = ["battle-7.save"]
  Stdin.after(1s, "\rn")
  Stdin.after(2s, "\r.qs")
  expect main() == 0 and Stdout.out.contains("Defeat") and Stdout.out.contains("take command")
  expect Fs.files.size == 2 and saves.load("battle-7.save").0.verdict is not none
}

test "a file that's missing or isn't a battle is refused, and left alone" {
  Fs.files["notes"] = copy "shopping list".bytes
  Env.arguments = [each("notes", "missing")]
  Stdin.after(1s, "\x03")
  expect main() == 1 and Fs.files.size == 1 and Fs.files["notes"] == "shopping list"
}

test "a file and a seed can't both be given" {
  Env.arguments = ["battle-7.save", "--seed", "7"]
  Stdin.after(1s, "\x03")
  expect main() == 2
}

// Types these keys on a terminal of this kind, and returns what that then shows.
fn screen_after(keys: Str, term: Str, seed: u32 = 42) -> List<List<tui.Run>> {
  Env.vars["TERM"] = term
  Env.arguments = ["--seed", "{seed}"]
  Stdin.after(1s, keys)
  Stdin.after(2s, "\x03")
  expect main() == 130

  (drawn, _) = Stdout.out.cut_bytes("\x1b[?1049l")  // This puts the shell's screen back.
  var pane = tui.Pane.new(80, 24, 0)
  _ = pane.push(drawn)
  pane.frame(0).runs()
}

const until_noon = "{three_attacks}p{".".repeat(36)}"

test "with 16 colors, the ground can be read at 09:00, at 12:00 and in the replay" {
  run_as_written()
  (keys, heading) = each(
    ("\r", "09:00 paused"),
    ("\r{until_noon}", "12:00 paused"),
    ("\r{until_noon}xy\r", "09:00 What you believed"),
  )
  screen = screen_after(keys, each("xterm", "screen", "linux"))
  expect screen[0][0].text.starts_with(heading)

  marks = screen.join([]).filter(run => not run.text.is_blank())
  expect ["^", "·", "=", "~", "≈"].all(mark => marks.any(run => run.text.contains(mark)))
  for run in marks { expect run.style.color != run.style.background }
}

test "with 16 colors, open ground beside your hill doesn't look like that at the east edge" {
  run_as_written()
  screen = screen_after("\r", each("xterm", "screen", "linux"))
  papers = screen.map(row => row.flat_map(run => run.text.chars.map(_ => run.style.background)))

  // A square is two columns wide, and the map is under the heading.
  land = App.new(42).battle.land
  (near, far) = (Spot { x: 3, y: 10 }, Spot { x: 38, y: 10 })
  expect land.ground(near) is :open and land.ground(far) is :open
  expect papers[1 + near.y][2 * near.x] != papers[1 + far.y][2 * far.x + 1]
}

// The map, an order with its ways and cursor, the book, a box, and the replay of each general's
// day.
const scenes: List<Text> = ["", "\t", "a\tnmKfe", "d", "?", "xy", "xy\r\x1b[F", "xy\r\x1b[Fe"]

test "no mark is the color of its background, on any screen and with any colors" (
  seed: u32,
  waits: u8,
) {
  set_time_limit(120s)
  run_as_written()
  term = each("xterm", "xterm-256color", "truecolor")
  if term == "truecolor" { Env.vars["COLORTERM"] = term }
  keys = "\r{three_attacks}p{".".repeat(waits / 4)}{scenes[seed % scenes.size]}"
  for run in screen_after(keys, term, seed).join([]) {
    expect run.text.is_blank()
      or run.style.color is :usual
      or run.style.color != run.style.background
  }
}
