// F, which swings the ladder level.
import /src/screen { carrying_level, ladder_row, message_row, scene_rows }
import ./player { Player }

// She backs away from tower 2 and presses the keys. Returns the picture and the ladder's line.
fn scene_in_the_open(keys: Str) -> Text {
  var player = Player.new(2)
  scene_rows(player.press("←×2 {keys}"))
}

test "F levels a ladder that's tilted right, and one U takes it back but for its time" {
  var player = Player.new(2)
  tilted = player.press("←×2 D×5 Z×3")
  expect ladder_row(tilted) == "She's carrying the ladder at 37°." and tilted.contains("Time 0:10")

  leveled = player.press("F")
  expect ladder_row(leveled) == carrying_level and leveled.contains("Time 0:13")
  expect scene_rows(leveled) == scene_in_the_open("D×5")

  undone = player.press("U")
  expect scene_rows(undone) == scene_rows(tilted) and undone.contains("Time 0:13")
  again = player.press("Shift-F")
  expect scene_rows(again) == scene_rows(leveled) and again.contains("Time 0:16")
}

test "a ladder that's tilted left comes out on her left, and an upright one on her right" {
  var player = Player.new(2)
  (keys, like) = each(("D×5 Z×10", "A×5"), ("A×5 X×8", "D×5"))
  leveled = player.press("←×2 {keys} F")
  expect ladder_row(leveled) == carrying_level and leveled.contains("Time 0:23")
  expect scene_rows(leveled) == scene_in_the_open(like)
}

test "F is refused if the ladder is level already, or she isn't holding it" {
  var player = Player.new(2)
  screen = player.press("F")
  expect message_row(screen) == "It's level already." and screen.contains("Time 0:00")
  expect message_row(player.press("U")) == "There's nothing to undo."
  laid = player.press("Space F")
  expect message_row(laid) == "She isn't holding the ladder." and laid.contains("Time 0:01")
}

test "an F that's blocked partway shows the block, and changes nothing" {
  var player = Player.new(2)
  _ = player.press("←×2 D×5 Z×8 →×4")
  (game, keeper) = (copy player.state.game, copy player.state.keeper)
  screen = player.press("F")
  expect message_row(screen).starts_with("Clunk!") and screen.contains("><")
  expect player.state.game == game and player.state.keeper == keeper
}
