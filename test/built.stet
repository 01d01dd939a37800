// Runs the built program, PROGRAM, on a terminal of its own. Its logbook is in the script's folder.
import exec
import settings
import tasks
import extra/tui
import ./typing { typed }

// `pane` is a terminal emulator, which has the output that's been read so far. Dropping this kills
// the program.
pub type Running { child: exec.Child, pane: tui.Pane }

// Returns once the screen shows the text.
pub fn Running.start(tower: u64, text: Str) -> Running {
  program = settings.program("PROGRAM") else panic("PROGRAM isn't set")
  options = exec.Start {
    input: :terminal,
    output: :terminal,
    rows: 24,
    columns: 80,
    settings: [exec.EnvVar { name: "XDG_STATE_HOME", value: "state" }],
    input_permit: exec.any_input(),
  }

  :started(child) = exec.start("{program} {tower}", options) else panic("it didn't start")
  var game = Running { child, pane: tui.Pane.new(80, 24, 0) }
  game.wait_for(text)
  game
}

pub fn Running.screen(self) -> Text { @pane.frame(0).text() }

pub fn Running.press(self, keys: Str) {
  terminal = Exec.stream(@child, :input) else panic("it has no terminal")
  terminal.add(typed(keys).bytes)
}

// Returns none once the program has ended, and fails if it writes nothing in this time.
fn Running.next_output(self, time: Duration) -> List<u8>? {
  terminal = Exec.stream(@child, :input) else panic("it has no terminal")
  tasks.limit_waits(time, () => terminal.next())
}

// Shows the program's output until a whole frame has the text.
pub fn Running.wait_for(edit self, text: Str) {
  while @pane.is_updating() or not @screen().contains(text) {
    output = @next_output(10s) catch _ { none }
    _ = @pane.push(output else panic("it didn't show {text}, but {@screen()}"))
  }
}

// Shows the program's output for this long, and returns whether there was any.
pub fn Running.watch(edit self, time: Duration) -> Bool {
  end = Clock.monotonic() + time
  var has_drawn = false
  while Clock.monotonic() < end {
    output = @next_output(end - Clock.monotonic()) catch _ { break }
    _ = @pane.push(output else panic("it ended"))
    has_drawn = true
  }

  has_drawn
}

pub fn Running.expect_exit(take self, code: Int) {
  // Read to the end, since it can't end while the terminal's buffer is full.
  while @next_output(10s) is not none {}
  if exec.wait_for_end(@child) != :exited(code) { panic("it didn't exit with {code}") }
}

pub fn Running.kill(take self) {
  if exec.stop(@child, :kill, 10s) is not :killed(_) { panic("it wasn't killed") }
}

pub fn expect_within(limit: Duration, began: MonotonicTime, what: Str) {
  taken = Clock.monotonic() - began
  Console.print("{what} took {taken}")
  if taken > limit { panic("{what} took {taken}") }
}
