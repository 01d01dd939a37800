// Times the built program with 1,000 long games in its logbook, and kills it as a key is held.
import exec
import extra/tui
import /src/game { Step }
import /src/logbook { Change }
import /src/logbook_file
import ./built { start_tower, wait_for }

const towers = 1000
const right = "\x1b[C"

// Each game has 500 steps. It isn't compacted at the end, as after a run that was killed.
fn fill_logbook() {
  _lock = logbook_file.lock("state/one-long-ladder")
  var file = logbook_file.open("state/one-long-ladder").0
  for tower in 1..=towers {
    for seconds in 1..=250 {
      for step in [Step.move(:walk_right), :undo] {
        file.add(Change { tower: u64(tower), event: :played(step, seconds, false) })
      }
    }
  }
}

fn expect_within(limit: Duration, began: MonotonicTime, what: Str) {
  taken = Clock.monotonic() - began
  Console.print("{what} took {taken}")
  if taken > limit { panic("{what} took {taken}") }
}

fn play_until_killed() {
  var screen = tui.Pane.new(80, 24, 0), began = Clock.monotonic()
  child = start_tower(2)
  terminal = Exec.stream(child, :input) else panic("it has no terminal")
  wait_for(terminal, edit screen, "Time 4:10")
  expect_within(1s, began, "starting")

  began = Clock.monotonic()
  terminal.add("l".bytes)
  wait_for(terminal, edit screen, "Tower 1000   under way at 4:10")
  expect_within(1s, began, "opening the page")

  // A key that's held repeats 30 times a second.
  began = Clock.monotonic()
  terminal.add("l{"u{right}".repeat(150)}".bytes)
  wait_for(terminal, edit screen, "Time 6:40")
  expect_within(10s, began, "300 keys")
  if exec.stop(child, :kill, 10s) is not :killed(_) { panic("it wasn't killed") }
}

fn main() {
  fill_logbook()
  play_until_killed()

  var screen = tui.Pane.new(80, 24, 0)
  child = start_tower(2)
  terminal = Exec.stream(child, :input) else panic("it has no terminal")
  wait_for(terminal, edit screen, "She carries on where she left off.")
  wait_for(terminal, edit screen, "Time 6:40")
  _ = take child  // This kills it.
}
