// These tests run the real main on a fake terminal. Time is simulated, so waiting takes no time.
import sockets { FakeSignals }
import system { FakeDisk, FakeEnv, FakeLog, FakeStdin, FakeStdout }
import unix { FakeTerminal }
import /test/typing { typed }
import ./keyboard { every_key }

with Env = FakeEnv.new(),
  Fs, Disk, FileInfo, FileControl = FakeDisk.new(),
  Log = FakeLog.new(),
  Signals = FakeSignals.new(),
  Stdin = FakeStdin { input: [], stays_open: true },
  Stdout, Console = FakeStdout.new(),
  Terminal = FakeTerminal.new()

test "Q and then Y quits, and the terminal is put back" {
  // If the Q were lost, the program would rightly keep running.
  run_as_written()
  Stdin.after(1s, typed("Z"))
  Stdin.after(2s, typed("Q"))
  Stdin.after(3s, typed("Y"))
  expect main() == 0 and Terminal.mode is :normal
  expect Stdout.out.contains("weathervane")
}

test "Ctrl-C isn't a success" {
  run_as_written()
  Stdin.after(1s, typed("Ctrl-C"))
  expect main() == 130
}

test "Ctrl-C quits at once while she's being asked" {
  run_as_written()
  Env.arguments = ["2"]
  Stdin.after(1s, typed("→"))
  Stdin.after(2s, typed("Q"))
  Stdin.after(3s, typed("Ctrl-C"))
  expect main() == 130
}

test "the terminal is put back after SIGTERM" {
  run_as_written()  // If the signal were lost, the program would rightly keep running.
  Signals.after(1s, :term)
  _ = main()
  expect Terminal.mode is :normal and Signals.exit_signal == :term
}

test "it says so if there's no terminal" {
  Terminal.attached = false
  expect main() == 1 and Log.lines.any(line => line.contains("can't use the terminal"))
}

test "a number chooses the tower" {
  run_as_written()
  Env.arguments = ["4141"]
  Stdin.after(1s, typed("Q"))
  expect main() == 0 and Stdout.out.contains("4141")
}

test "a tower's number has to be a whole number that isn't negative" {
  Env.arguments = [each("-1", "tall", "18446744073709551616")]
  expect main() == 2
}

fn State.render(edit self, edit session: ui.Session) {
  _ = session.render((edit provider) => with ui.View = edit provider { @show() })
}

test "no key leaves a game that's under way, once the logbook's file no longer has it" {
  set_time_limit(120s)
  _lock = logbook_file.lock("state")
  (file, logbook) = logbook_file.open("state")
  var start = State { app: App.new(98, logbook), disk: OnDisk { file } }
  var session = ui.Session.new((80, 24))
  session.send_keys(typed("D Shift-N D×2 " + each("", "L", "L ↓", "?", "Shift-R")))
  start.render(edit session)
  expect start.app.keeper.logbook()?.towers() == [99, 98]

  size = Fs.files["state/logbook"].size
  if each(false, true) {
    io.save("state/logbook", "?".repeat(size))
  } else {
    io.remove("state/logbook")
  }

  for key in every_key() {
    var state = copy start
    session = ui.Session.new((80, 24))
    session.send_event(:key(key, :plain))
    state.render(edit session)
    session.advance(1s)
    state.render(edit session)

    game = state.app.game
    is_left = session.has_quit() or game.ruin.seed != 99 or game.seconds < 2
    expect is_left == (start.app.question is not none and key is :char('y') | :char('Y'))
  }
}
