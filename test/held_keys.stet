// Holds keys down in the built program, and times how long it takes to catch up.
import exec
import io
import tasks
import extra/tui
import ./built { start_tower, wait_for }

const ctrl_c = "\x03"
const repeat_time = 33ms
const repeats = 150

type Running { child: exec.Child, screen: tui.Pane }

fn Running.new() -> Running {
  io.remove_tree("state")
  child = start_tower(2)
  terminal = Exec.stream(child, :input) else panic("it has no terminal")
  var screen = tui.Pane.new(80, 24, 0)
  wait_for(terminal, edit screen, "Tower 2")
  Running { child, screen }
}

fn Running.press(self, typed: Str) {
  terminal = Exec.stream(@child, :input) else panic("it has no terminal")
  terminal.add(typed.bytes)
}

// Returns none once the program has ended, and fails if it writes nothing in this time.
fn Running.next_output(self, time: Duration) -> List<u8>? {
  terminal = Exec.stream(@child, :input) else panic("it has no terminal")
  tasks.limit_waits(time, () => terminal.next())
}

// Shows the program's output for this long, and returns whether there was any.
fn Running.watch(edit self, time: Duration) -> Bool {
  end = Clock.monotonic() + time
  var has_drawn = false
  while Clock.monotonic() < end {
    output = @next_output(end - Clock.monotonic()) catch _ { break }
    _ = @screen.push(output else panic("it ended"))
    has_drawn = true
  }

  has_drawn
}

fn Running.hold(edit self, key: Str) {
  for _ in 0..repeats {
    @press(key)
    _ = @watch(repeat_time)
  }
}

// Types the keys and then Ctrl-C, and expects the program to have ended within a second.
fn Running.interrupt(take self, typed: Str = "") {
  began = Clock.monotonic()
  @press(typed + ctrl_c)

  // Read to the end, since it can't end while the terminal's buffer is full.
  while @next_output(60s) is not none {}
  if exec.wait_for_end(@child) is not :exited(130) { panic("it wasn't interrupted") }
  taken = Clock.monotonic() - began
  if taken > 1s {
    Console.print("after {typed.first_bytes(3)}, Ctrl-C took {taken}")
    panic("Ctrl-C was slow")
  }
}

fn hold_shift_n() {
  var game = Running.new()
  game.hold("N")
  game.interrupt()

  var again = Running.new()
  again.hold("N")
  _ = again.watch(1s - repeat_time)
  if again.watch(1s) {
    panic("the screen wasn't still a second after Shift-N was let go")
  }

  again.interrupt()
}

fn tap_shift_n() {
  var game = Running.new()
  for _ in 0..5 {
    game.press("N")
    _ = game.watch(1s)
  }

  if not game.screen.frame(0).text().contains("Tower 7") {
    panic("five taps didn't go on five towers")
  }

  game.interrupt()
}

// Five seconds of repeats come all at once, as if the program had been stalled. Q would end it.
fn flood_with_each_key() {
  letters = "abcdefghijklmnoprstuvwxyz"
  signs = (letters + letters.upper_ascii() + " ?\r").char_list().map(char => "{char}")
  for key in signs + ["\x1b[A", "\x1b[B", "\x1b[C", "\x1b[D"] {
    Running.new().interrupt(key.repeat(repeats))
  }
}

fn main() {
  flood_with_each_key()
  hold_shift_n()
  tap_shift_n()
}
