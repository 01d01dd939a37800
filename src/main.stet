// one-long-ladder [TOWER]
//
// Plays the game on the terminal until the user quits.
import cli
import io
import screen_io { ScreenIo }
import settings
import terminal
import extra/term_ui as ui
import ./app { App }
import ./keeper { FileCheck }
import ./logbook { Logbook }
import ./logbook_file { LogbookFile }
import ./view

// Carry one long ladder up a ruined tower to its weathervane, and bring it home again.
data Options {
  tower: u64?,  // the number of the tower to play, in place of a random one
}

Options is cli.Cli { tower as "TOWER" }

// A random tower's number is short enough to remember.
const random_towers = 100_000

// How long the program has to finish after a signal such as SIGTERM.
const time_to_stop = 5s

// A file that was opened is kept even once the run is unsaved, to be synced at the quit.
type OnDisk { file: LogbookFile? }

OnDisk is FileCheck {
  fn look(edit self) -> FileCheck.look {
    if edit @file is some(file) and file.is_intact() { :intact } else { :lost }
  }
}

type State { app: App, disk: OnDisk }

// Returns none if it's damaged, can't be read or written, or is held by another copy.
fn open_logbook() -> (io.Lock, LogbookFile, Logbook)? {
  {
    folder = try (settings.path("XDG_STATE_HOME/one-long-ladder")
      else settings.path("HOME/.local/state/one-long-ladder"))
    lock = logbook_file.lock(folder)
    (file, logbook) = logbook_file.open(folder)
    some((lock, file, logbook))
  } catch _ {
    none
  }
}

fn State.save(edit self) {
  edit file = @disk.file else return
  for change in @app.take_unwritten() {
    file.add(change) catch _ { return @app.stop_saving(:write_failed) }
  }
}

fn State.show(edit self) {
  with FileCheck = edit @disk { view.show(edit @app) }
  @save()  // Nothing is painted until this has returned.
}

// Makes all that's in the file safe from a power cut, even if the run ended unsaved.
fn State.close_logbook(edit self) {
  // A sync that fails may drop the changes that compacting has to read.
  claim before LogbookFile.compact(_) { LogbookFile.sync never called }

  edit file = @disk.file else return

  // Every change is in the file already, so nothing is lost if this fails.
  if @app.keeper.may_rewrite_file() {
    file.compact() catch _ {}
  }

  file.sync() catch _ {}
}

// Takes over the terminal, runs the view until it ends, and then puts the terminal back.
fn run_on_screen(edit state: State) -> ui.Ending {
  (ending, received) = terminal.full_screen(time_to_stop, screen => with ScreenIo = screen.io() {
    ui.run(
      edit state,
      ui.Options { uses_mouse: false },
      (edit draft, edit provider) => with ui.View = edit provider { draft.show() },
    )
  })

  // If a signal stopped the program, it exits by that signal once main has returned.
  if received is some(signal) { Signals.exit_with_signal(signal) }
  ending
}

pub fn main() -> u8 {
  options = cli.read<Options>("one-long-ladder") catch e { return cli.report(e) }
  (_lock, file, logbook) = match take open_logbook() {
    some((lock, file, logbook)) => (some(lock), some(file), some(logbook))
    none => (none, none, none)
  }

  seed = options.tower else logbook?.latest_under_way() else u64(Random.below(random_towers))
  var state = State { app: App.new(seed, logbook), disk: OnDisk { file } }
  ending = run_on_screen(edit state) catch e {
    return io.report(1, "one-long-ladder: can't use the terminal: {e}")
  }

  state.close_logbook()
  match ending {
    :quit => 0
    :interrupted => 130  // as a shell reports Ctrl-C
  }
}
