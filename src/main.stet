// courier [--seed N]
//
// Orders by Courier, a battle that's fought by letter.
import cli
import io
import screen_io { ScreenIo }
import terminal
import extra/term_ui as ui
import ./app { App }
import ./view

// Command an army through mounted messengers.
data Options {
  seed: u32?,  // fight battle number N, and not a random one
}

Options is cli.Cli { seed as "--seed N" }

// How long the program has to finish after a signal such as SIGTERM.
const time_to_stop = 5s

// Esc and then a quick second key are two keys, and not Alt.
const screen_options = ui.Options { uses_mouse: false, uses_alt: false }

// Five digits are easy to pass on to a friend.
fn random_seed() -> u32 { u32(Random.below(100_000)) }

// Takes over the terminal, runs the view until it ends, and then puts the terminal back.
fn run_on_screen(edit app: App) -> ui.Ending {
  (ending, received) = terminal.full_screen(time_to_stop, screen => with ScreenIo = screen.io() {
    ui.run(edit app, screen_options, (edit draft, edit provider) => with ui.View = edit provider {
      view.show(edit draft)
    })
  })

  // If a signal stopped the program, it exits by that signal once main has returned.
  if received is some(signal) { Signals.exit_with_signal(signal) }
  ending
}

fn main() -> u8 {
  options = cli.read<Options>("courier") catch e { return cli.report(e) }
  var app = App.new(options.seed else random_seed())
  ending = run_on_screen(edit app) catch e {
    return io.report(1, "courier: can't use the terminal: {e}")
  }

  // Save the user's work however it ended, but act on what they chose only after a quit.
  match ending {
    :quit => 0
    :interrupted => 130  // as a shell reports Ctrl-C
  }
}
