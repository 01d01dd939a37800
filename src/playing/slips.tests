// What a slip does to the ladder, and what the screen says of it.
import /src/screen { ladder_row, message_row }
import /test/samples { jolt_by_a_drop, to_last_safe_rung }
import ./player { Player }

const jolted = "The ladder jolts and throws her off! That cost a minute. Press U to undo."

test "a slip with a wall behind the foot leaves the ladder leaning" {
  var player = Player.new(4)
  thrown = player.press("{to_last_safe_rung} ↑")
  expect thrown.contains("Time 1:47") and player.state.game.slips == 1
  expect ladder_row(thrown).starts_with("Holds to rung 2 of 7") and message_row(thrown) == jolted
  expect player.press("↑×5") == thrown and player.press("↓") == thrown

  weighted = player.press("B")
  expect weighted.contains("Time 1:48") and ladder_row(weighted).starts_with("Holds to rung 3 of 7")
  expect player.press("↑×3").contains("Time 1:51")
  expect player.state.game.scene.stance is :climbing(3, _)

  again = player.press("↑")
  expect again.contains("Time 2:51") and message_row(again) == jolted
  expect player.press("U").contains("Time 2:51")
  expect player.state.game.scene.stance is :climbing(3, _)
}

test "a slip with a drop behind the foot leaves the ladder leaning" {
  var player = Player.new(15)
  thrown = player.press(jolt_by_a_drop)
  expect thrown.contains("Time 1:40")
  expect ladder_row(thrown).starts_with("Holds to rung 1 of 5") and message_row(thrown) == jolted
  expect player.press("← ↑").contains("Time 1:42")
  expect player.state.game.scene.stance is :climbing(1, _)
}

test "a ladder that skids and jams has slipped, but hasn't fallen" {
  var player = Player.new(4)
  skidding = player.press("→×12 X×3 Space ↓")
  expect skidding.contains("Time 1:16")
  expect ladder_row(skidding) == "Its foot skids out from under her."
  expect message_row(skidding) == "The ladder slips! That cost a minute. Press U to undo."
  expect ladder_row(player.press("G"))
    == "The ladder has slipped, and won't hold her until she sets it down again."
  expect message_row(player.press("↑")) == "The ladder isn't leaning on anything."
}
