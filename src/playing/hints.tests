// H, and following the route that it gives.
import /src/screen { carrying_level, ladder_row, message_row }
import /test/samples { between_two_sandbags }
import ./player { Player }

// Returns the last screen.
fn Player.follow_hint(edit self) -> Text {
  while @state.outcome is :hinted(moves) and moves.first() is some(move) { @state.play(move) }
  @screen()
}

test "a hint lasts while it's followed, and leads home from wherever she has wandered" {
  var player = Player.new(3)
  expect player.press("D×3 Z×3 H").contains("Hint: press ")
  while player.state.outcome is :hinted(moves) and moves.first() is some(move) {
    _ = player.make([move])
  }

  expect player.state.game.is_finished()
}

// A search takes a good part of a second, so one for each repeat would run out of time.
test "holding H down gives the same hint, and doesn't freeze the game" {
  var player = Player.new(2)
  hinted = player.press("H")
  for _ in 0..5000 { player.state.hint() }
  expect hinted.contains("Hint: press ") and player.press("H") == hinted
}

test "a hint ends when she does something else" {
  var player = Player.new(3)
  expect player.press("H").contains("Hint: press →") and not player.press("Z").contains("Hint:")
}

test "a hint doesn't name F, and F ends it" {
  var player = Player.new(2)
  expect player.press("←×2 D×5 Z×3 H").contains("Hint: press ")
  expect player.state.outcome is :hinted(moves) and not moves.has(:level_ladder)
  leveled = player.press("F")
  expect ladder_row(leveled) == carrying_level and not leveled.contains("Hint:")
}

test "F ends a hint even in place of the one X that it names" {
  var player = Player.new(2)
  expect player.press("←×2 D×5 Z H →×15").contains("Hint: press X, then")
  leveled = player.press("F")
  expect ladder_row(leveled) == carrying_level and not leveled.contains("Hint:")
}

test "a hint sends her back for sandbags that she has wasted" {
  var player = Player.new(2)
  _ = player.reach_first_sandbag()
  _ = player.press("B×3 ↑×9 Space")
  expect player.state.game.scene.stance is :carrying(_)

  _ = player.press("H")
  expect player.state.outcome is :hinted(moves) and moves.has(:gather_bag)
}

test "a hint fetches two sandbags that lie on either side of her" {
  set_time_limit(120s)
  var player = Player.new(5095)
  expect player.press(between_two_sandbags).contains("Sandbags 1   Time 2:52")
  expect player.press("H").contains("Hint: press ")
  expect player.follow_hint().contains("without a slip!")
}

test "a hint for two sandbags takes the quick route, where there is one" {
  set_time_limit(120s)
  var player = Player.new(5095)
  hinted = player.press("{between_two_sandbags} ←×4 H")
  expect message_row(hinted) == "Hint: press ← 12 times, then G, then → 4 times."
  expect player.follow_hint().contains("Home in 10:25, without a slip!")
}

test "a hint that finds nothing costs no star" {
  set_time_limit(120s)
  var player = Player.new(6)
  expect player.press("→×12 X×3 Space ↓").contains("Time 1:16") and player.state.game.slips == 1
  expect message_row(player.press("H"))
    == "No way on was found from here. U undoes, and Shift-R starts over."

  _ = player.press("U×17")
  finished = player.finish()
  expect finished.contains("Home in 11:15, with 1 slip!") and finished.contains("★ ★ ★")
  expect not finished.contains("with hints")
}
