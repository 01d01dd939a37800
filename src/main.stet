// one-long-ladder [TOWER]
//
// Plays the game on the terminal until the user quits.
import cli
import io
import screen_io { ScreenIo }
import terminal
import extra/term_ui as ui
import ./app { App }
import ./ruin
import ./view

// Carry one long ladder up a ruined tower to its weathervane, and bring it home again.
data Options {
  tower: u64?,  // the number of the tower to play, in place of a random one
}

Options is cli.Cli { tower as "TOWER" }

// A random tower's number is short enough to remember.
const random_towers = 100_000

// How long the program has to finish after a signal such as SIGTERM.
const time_to_stop = 5s

// Takes over the terminal, runs the view until it ends, and then puts the terminal back.
fn run_on_screen(edit app: App) -> ui.Ending {
  (ending, received) = terminal.full_screen(time_to_stop, screen => with ScreenIo = screen.io() {
    ui.run(
      edit app,
      ui.Options { uses_mouse: false },
      (edit draft, edit provider) => with ui.View = edit provider { view.show(edit draft) },
    )
  })

  // If a signal stopped the program, it exits by that signal once main has returned.
  if received is some(signal) { Signals.exit_with_signal(signal) }
  ending
}

fn main() -> u8 {
  options = cli.read<Options>("one-long-ladder") catch e { return cli.report(e) }
  seed = options.tower else u64(Random.below(random_towers))
  var app = App.new(Frozen.of(ruin.generate(seed)))
  ending = run_on_screen(edit app) catch e {
    return io.report(1, "one-long-ladder: can't use the terminal: {e}")
  }

  match ending {
    :quit => 0
    :interrupted => 130  // as a shell reports Ctrl-C
  }
}
