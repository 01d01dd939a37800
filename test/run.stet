// Plays a whole tower in the built program, by reading its hints off the screen.
import ./built { Running }

// Returns the first key that a hint names, and how many times to press it.
fn first_run(screen: Str) -> (Text, Int) {
  (_, some(hint)) = screen.cut_text("Hint: press ") else panic("there's no hint in {screen}")
  words = hint.lines()[0].cut(',').0.trim().trim_suffix(".").words().list()
  (words[0], if words.size == 1 { 1 } else { words[1].to_int() else panic("no count") })
}

fn main() {
  var game = Running.start(2, "Time 0:00")
  game.press("H")
  game.wait_for("Hint: press ")
  var seconds = 0
  while not game.screen().contains("Home in") {
    (key, times) = first_run(game.screen())
    game.press("{key}×{times}")
    seconds += times
    game.wait_for("Time {seconds / 60}:{(seconds % 60).zero_pad(2)}")
  }

  game.wait_for("without a slip")
  game.press("Q")
  game.expect_exit(0)
}
