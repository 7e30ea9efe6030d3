// courier [FILE | --seed N]
//
// Orders by Courier, a battle that's fought by letter.
import cli
import io
import screen_io { ScreenIo }
import terminal
import extra/term_ui as ui
import ./app { App }
import ./saves
import ./view

// Nothing but saving a battle changes any file.
claim never uses files except [saves.Shelf.save, io.read]

// Command an army through mounted messengers.
data Options {
  file: cli.File?,  // carry on with a saved battle, or replay a finished one
  seed: u32?,       // fight battle number N, and not a random one
} where file is none or seed is none, "a saved battle already has its seed"

Options is cli.Cli { file as "FILE", seed as "--seed N" }

// How long the program has to finish after a signal such as SIGTERM.
const time_to_stop = 5s

// Esc and then a quick second key are two keys, and not Alt.
const screen_options = ui.Options { uses_mouse: false, uses_alt: false }

// Takes over the terminal, runs the view until it ends, and then puts the terminal back.
fn run_on_screen(edit game: App) -> ui.Ending {
  (ending, received) = terminal.full_screen(time_to_stop, screen => with ScreenIo = screen.io() {
    support = ScreenIo.palette()
    ui.run(edit game, screen_options, (edit draft, edit provider) => with ui.View = edit provider {
      view.show(edit draft, support)
    })
  })

  // If a signal stopped the program, it exits by that signal once main has returned.
  if received is some(signal) { Signals.exit_with_signal(signal) }
  ending
}

fn start(options: Options) -> App {
  if options.file is some(file) { return App.load(file.path()) }
  App.new(options.seed else app.random_seed())
}

fn main() -> u8 {
  options = cli.read<Options>("courier") catch e { return cli.report(e) }
  var game = start(options) catch e {
    return match e {
      io.Error(reason) => io.report(1, "courier: {reason}")
      saves.Unreadable(reason) => io.report(1, "courier: {reason.message}")
    }
  }

  ending = run_on_screen(edit game) catch e {
    return io.report(1, "courier: can't use the terminal: {e}")
  }

  // After Ctrl-C or a signal, there was no chance to ask.
  if ending is :interrupted and game.has_unsaved() {
    game.save() catch e { return io.report(1, "courier: can't save the battle: {e}") }
  }

  if game.shelf.path is some(path) {
    Console.print("The last save of this battle is in {path.display()}")
  }

  match ending {
    :quit => 0
    :interrupted => 130  // as a shell reports Ctrl-C
  }
}
