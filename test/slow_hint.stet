// Times a hint in the built program, where the first search gives up and the second has to run too.
import ./built { Running, expect_within }
import ./samples { between_two_sandbags }

fn main() {
  var game = Running.start(5095, "Time 0:00")
  game.press(between_two_sandbags)
  game.wait_for("Time 2:52")

  began = Clock.monotonic()
  game.press("H")
  game.wait_for("Hint: press ")
  expect_within(3s, began, "the hint")
  game.kill()
}
