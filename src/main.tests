// These tests run the real main on a fake terminal. Time is simulated, so waiting takes no time.
import sockets { FakeSignals }
import system { FakeDisk, FakeEnv, FakeLog, FakeStdin, FakeStdout }
import unix { FakeTerminal }

with Env = FakeEnv { vars: Map(), arguments: ["--seed", "7"] },
  Fs, Disk, FileInfo, FileControl = FakeDisk.new(),
  Log = FakeLog.new(),
  Signals = FakeSignals.new(),
  Stdin = FakeStdin { input: [], stays_open: true },
  Stdout, Console = FakeStdout.new(),
  Terminal = FakeTerminal.new()

test "q quits, and the terminal is put back" {
  // If the q were lost, the program would rightly keep running.
  run_as_written()
  Stdin.after(2s, " q")
  expect main() == 0 and Terminal.mode is :normal
  expect Stdout.out.contains("quit")
}

test "Ctrl-C isn't a success" {
  run_as_written()
  Stdin.after(1s, "\x03")
  expect main() == 130
}

test "the terminal is put back after SIGTERM" {
  run_as_written()  // If the signal were lost, the program would rightly keep running.
  Signals.after(1s, :term)
  _ = main()
  expect Terminal.mode is :normal and Signals.exit_signal == :term
}

test "it says so if there's no terminal" {
  Terminal.attached = false
  expect main() == 1 and Log.lines.any(line => line.contains("can't use the terminal"))
}

fn saved_minute(path: Path = "battle-7.save") -> Int { saves.load(path).0.now }

test "a battle is saved, and carries on from its file" {
  run_as_written()
  Stdin.after(1s, "\r2h\r..s q")
  expect main() == 0 and saved_minute() == 10
  expect Stdout.out.contains("The last save of this battle is in ./battle-7.save")

  Env.arguments = ["battle-7.save"]
  Stdin.after(1s, ".qs")
  expect main() == 0 and saved_minute() == 15 and Fs.files.size == 1
}

test "a battle that's discarded leaves the last save alone" {
  run_as_written()
  Stdin.after(1s, "\r.s .qd")
  expect main() == 0 and saved_minute() == 5
}

test "Ctrl-C or a signal saves the battle" {
  run_as_written()
  Stdin.after(1s, "\r.")
  if each(true, false) { Stdin.after(2s, "\x03") } else { Signals.after(2s, :term) }
  expect main() == 130 and saved_minute() == 5
}

test "if the save fails, the game says so and doesn't quit" {
  run_as_written()
  Fs.free_bytes = 0
  Stdin.after(1s, "\r.qs")
  Stdin.after(2s, "\x03")
  expect main() == 1 and Stdout.out.contains("Not saved")
  expect Log.lines.any(line => line.contains("can't save the battle"))
}

test "a finished battle opens at its result, and n starts another" {
  run_as_written()
  Stdin.after(1s, "\r.xy\rqs")
  expect main() == 0

  Stdout.out.clear()
  Env.arguments = ["battle-7.save"]
  Stdin.after(1s, "\rn")
  Stdin.after(2s, "\r.qs")
  expect main() == 0 and Stdout.out.contains("Defeat") and Stdout.out.contains("take command")
  expect Fs.files.size == 2 and saves.load("battle-7.save").0.verdict is not none
}

test "a file that's missing or isn't a battle is refused, and left alone" {
  Fs.files["notes"] = copy "shopping list".bytes
  Env.arguments = [each("notes", "missing")]
  Stdin.after(1s, "\x03")
  expect main() == 1 and Fs.files.size == 1 and Fs.files["notes"] == "shopping list"
}

test "a file and a seed can't both be given" {
  Env.arguments = ["battle-7.save", "--seed", "7"]
  Stdin.after(1s, "\x03")
  expect main() == 2
}
