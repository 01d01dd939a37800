// The number that's shown before a climb.
import /src/picture
import /src/screen { scene_rows }
import /src/status
import /src/view { pose_time }
import ./player { Player }

test "she climbs as many rungs as the screen says, slips on the next, and can undo it" {
  var player = Player.new(u64(each(0..4)))
  (_, some(rest)) = player.reach_first_sandbag().cut_text("Holds to rung ") else panic("no number")
  highest = rest[..1].to_int() else panic("no number")
  on_highest = player.press("↑×{highest}")
  expect on_highest.contains("She's on rung {highest}, and the foot is creaking.")

  seconds = player.state.game.seconds
  expect player.press("↑×5").contains("The ladder slips!")
  expect player.state.effect() is :falling(_, _) and player.state.game.seconds == seconds + 60
  for _ in 0..100 {
    player.session.advance(pose_time)
    _ = player.screen()
  }

  expect player.state.effect() is :nothing
  expect scene_rows(player.press("U")) == scene_rows(on_highest)
}

test "the gauge, the advice and the count of sandbags keep up with the number" {
  var player = Player.new(0)
  bare = player.reach_first_sandbag()
  expect bare.contains("Holds to rung 7 of 9 #######xx  48° on stone, with 0 sandbags")
  expect bare.contains("Sandbags 3") and bare.contains("It won't hold all the way.")

  weighted = player.press("B")
  expect weighted.contains("Holds to rung 9 of 9 #########  48° on stone, with 1 sandbag")
  expect weighted.contains("Sandbags 2") and weighted.contains("↑ climbs.")
}

test "the gauge is green for the rungs that hold, and red for the rest" {
  var player = Player.new(0)
  _ = player.reach_first_sandbag()
  colors = status.ladder_line(player.state).first_items(3).map(run => run.style.color)
  expect colors == [picture.danger_color, picture.safe_color, picture.danger_color]
}

test "the number is on the screen before every step onto the ladder, all the way home" {
  set_time_limit(120s)
  var player = Player.new(2, (each(20, 80), 12)), screen = ""
  for move in copy player.state.game.ruin.route {
    if move is :climb_up | :climb_down {
      lean = player.state.game.scene.lean() else panic("it isn't leaning")
      expect screen.contains("Holds to rung {lean.top} of {lean.top}")
    }

    screen = player.make([move])
  }

  expect screen.contains("Home in")
  expect player.press("Z U") == screen
}

test "the number that's previewed is the one that she gets" {
  var player = Player.new(1), screen = ""
  at_foot = player.reach_first_sandbag()
  (_, some(leaning)) = at_foot.cut_text("Holds to") else panic("no number")
  while player.state.game.scene.lean() is not none { screen = player.press("U") }
  expect screen.contains("Would hold to{leaning.lines()[0]}")
}
