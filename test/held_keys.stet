// Holds keys down in the built program, and times how long it takes to catch up.
import io
import ./built { Running, expect_within }

const repeat_time = 33ms
const repeats = 150

fn start_afresh() -> Running {
  io.remove_tree("state")
  Running.start(2, "Tower 2")
}

fn hold(edit game: Running, key: Str) {
  for _ in 0..repeats {
    game.press(key)
    _ = game.watch(repeat_time)
  }
}

// Types the keys and then Ctrl-C, and expects the program to have ended within a second.
fn interrupt(take game: Running, keys: Str = "") {
  began = Clock.monotonic()
  game.press("{keys} Ctrl-C")
  game.expect_exit(130)
  expect_within(1s, began, "{keys} Ctrl-C")
}

fn hold_shift_n() {
  var game = start_afresh()
  hold(edit game, "Shift-N")
  interrupt(game)

  var again = start_afresh()
  hold(edit again, "Shift-N")
  _ = again.watch(1s - repeat_time)
  if again.watch(1s) {
    panic("the screen wasn't still a second after Shift-N was let go")
  }

  interrupt(again)
}

fn tap_shift_n() {
  var game = start_afresh()
  for _ in 0..5 {
    game.press("Shift-N")
    _ = game.watch(1s)
  }

  if not game.screen().contains("Tower 7") { panic("five taps didn't go on five towers") }
  interrupt(game)
}

// Five seconds of repeats come all at once, as if the program had been stalled. Q would end it.
fn flood_with_each_key() {
  letters = "ABCDEFGHIJKLMNOPRSTUVWXYZ".char_list().map(letter => "{letter}")
  shifted = letters.map(letter => "Shift-{letter}")
  for key in letters + shifted + ["Space", "?", "Enter", "↑", "↓", "→", "←"] {
    interrupt(start_afresh(), "{key}×{repeats}")
  }
}

fn main() {
  flood_with_each_key()
  hold_shift_n()
  tap_shift_n()
}
