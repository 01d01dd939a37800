// What's on the screen as a whole. The tests of each rule that's played through the view are in
// playing/.
import ./playing/player { Player }
import ./screen { carrying_level, ladder_row, message_row }

test "the first screen has the goal, the clock and the keys" {
  var player = Player.new(0)
  screen = player.screen()
  expect screen.contains("Reach the weathervane   Sandbags 3   Time 0:00")
  expect screen.contains("HOME") and screen.contains("L log") and screen.contains("Q quit")
}

test "a swing that's blocked shows the block, and takes no time" {
  var player = Player.new(0)
  screen = player.press("Z Shift-Z")
  expect screen.contains("Clunk!") and screen.contains("><") and screen.contains("Time 0:01")
}

test "at the edge of the pit, she isn't told to lay the ladder where it won't lie" {
  var player = Player.new(0)
  screen = player.press("A×3 →×20 A D")
  expect player.press("Space").contains("it needs a clear floor under each end")
  expect not screen.contains("Space lays it flat")
}

test "README.md's first climb goes as it says" {
  var player = Player.new(8)
  expect ladder_row(player.press("→×14 D×4 Space")) == "Lying flat, every rung holds."
  expect ladder_row(player.press("→×6 Space")) == carrying_level
  expect ladder_row(player.press("Z D×2 Z×3 D×3")).starts_with("Would hold to rung 6 of 8")
  expect ladder_row(player.press("Space")).starts_with("Holds to rung 6 of 8")
  expect ladder_row(player.press("B")).starts_with("Holds to rung 8 of 8")
  expect message_row(player.press("↑×9")).starts_with("↓ climbs down.")
  expect message_row(player.press("H")).starts_with("Hint: press ")
}
