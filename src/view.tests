// What's on the screen as a whole. The tests of each rule that's played through the view are in
// playing/.
import ./playing/player { Player }

test "the first screen has the goal, the clock and the keys" {
  var player = Player.new(0)
  screen = player.screen()
  expect screen.contains("Reach the weathervane   Sandbags 3   Time 0:00")
  expect screen.contains("HOME") and screen.contains("L log") and screen.contains("Q quit")
}

test "a swing that's blocked shows the block, and takes no time" {
  var player = Player.new(0)
  screen = player.press("Z Shift-Z")
  expect screen.contains("Clunk!") and screen.contains("><") and screen.contains("Time 0:01")
}

test "at the edge of the pit, she isn't told to lay the ladder where it won't lie" {
  var player = Player.new(0)
  screen = player.press("A×3 →×20 A D")
  expect player.press("Space").contains("it needs a clear floor under each end")
  expect not screen.contains("Space lays it flat")
}
