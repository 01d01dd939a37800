// The help, which covers the game until it's closed.
import /src/screen { carrying_level, ladder_row }
import ./player { Player }

test "the help fits the screen, and takes the keys until it's closed" {
  var player = Player.new(0)
  screen = player.press("? Z H L")
  expect screen.contains("Reach the weathervane, and then") and screen.contains("Esc closes this.")
  expect screen.contains("After a hint") and screen.contains("two stars at most")
  expect screen.contains("L        the logbook")
  expect screen.contains("F        level it, at a second for each Z or X that it saves")
  expect screen.contains("╭ One Long Ladder") and screen.contains("╯")
  expect not player.press("Q").contains("Esc closes") and not player.session.has_quit()
  expect player.state.game.seconds == 0
}

test "Enter, Space, ? and Esc each close the help, and do nothing else" {
  var player = Player.new(2)
  first = player.screen()
  expect player.press("?").contains("Esc closes this.")
  closed = player.press(each("Enter", "Space", "?", "Esc"))
  expect closed == first and closed.contains("Time 0:00") and ladder_row(closed) == carrying_level
}
