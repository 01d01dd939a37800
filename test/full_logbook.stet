// Times the built program with 1,000 long games in its logbook, and kills it as a key is held.
import /src/game { Step }
import /src/logbook { Change }
import /src/logbook_file
import ./built { Running, expect_within }

const towers = 1000

// Each game has 500 steps. It isn't compacted at the end, as after a run that was killed.
fn fill_logbook() {
  _lock = logbook_file.lock("state/one-long-ladder")
  var file = logbook_file.open("state/one-long-ladder").0
  for tower in 1..=towers {
    for seconds in 1..=250 {
      for step in [Step.move(:walk_right), :undo] {
        file.add(Change { tower: u64(tower), event: :played(step, seconds, false) })
      }
    }
  }
}

fn play_until_killed() {
  var began = Clock.monotonic()
  var game = Running.start(2, "Time 4:10")
  expect_within(1s, began, "starting")

  began = Clock.monotonic()
  game.press("L")
  game.wait_for("Tower 1000   under way at 4:10")
  expect_within(1s, began, "opening the page")

  // A key that's held repeats 30 times a second.
  began = Clock.monotonic()
  game.press("L " + "U → ".repeat(150))
  game.wait_for("Time 6:40")
  expect_within(10s, began, "300 keys")
  game.kill()
}

fn main() {
  fill_logbook()
  play_until_killed()

  var game = Running.start(2, "She carries on where she left off.")
  game.wait_for("Time 6:40")
  game.kill()
}
