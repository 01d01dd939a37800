// A game that's left in any way is there when its tower next opens.
import server/scenarios
import /src/screen { carries_on, carrying_level, page_rows, scene_rows }
import /src/script { route_of }
import /test/samples { to_last_safe_rung }
import /test/typing { typed }
import ./machine { expect_undos, kill, on_new_machine, press, quit, screen_of, start }

test "a game is resumed after a slip, with every undo" with scenarios {
  set_time_limit(120s)
  on_new_machine(() => {
    first = start("4", "Time 0:00")
    home = screen_of(first)
    on_rung = press(first, to_last_safe_rung, "She's on rung 2")
    expect press(first, "↑", "jolts").contains("Time 1:47")
    quit(first)

    game = start("", carries_on)
    expect ["Tower 4", "Time 1:47", "Holds to rung 2 of 7"].all(
      text => screen_of(game).contains(text)
    )

    // The message doesn't say where she is after an undo, so this compares the picture.
    expect scene_rows(press(game, "U", "Undone")) == scene_rows(on_rung)
    expect_undos(game, 47, home)
    finished = press(game, route_of(4), "Home in 9:14, with 1 slip!")
    expect finished.contains("★ ★ ★") and finished.contains("A new best!")
  })
}

test "a resumed game has no news of a slip, so she can climb at once" with scenarios {
  on_new_machine(() => {
    quit(start("4", "Time 0:00"), "{to_last_safe_rung} ↑ Q")
    press(start("4", carries_on), "↑", "She's on rung 1.")
  })
}

test "a game that's killed after a hint is resumed, and is still hinted" with scenarios {
  set_time_limit(120s)
  on_new_machine(() => {
    first = start("2", "Time 0:00")
    undone = press(first, "→×5 H U", "Undone")
    kill(first)

    game = start("2", carries_on)
    expect screen_of(game).lines()[..22] == undone.lines()[..22] and undone.contains("Time 0:05")
    press(game, "U×4", "Undone")
    finished = press(game, route_of(2), "Home in 8:47")
    expect finished.contains("★ ★ ☆") and finished.contains("with hints")
    quit(game)

    again = start("2", "Time 0:00")
    expect not screen_of(again).contains(carries_on)
    expect not press(again, "L", "Tower 2   best 8:47 ★★☆ with hints").contains("under way")
  })
}

test "each tower keeps its game, and the one that was played last opens first" with scenarios {
  set_time_limit(120s)
  on_new_machine(() => {
    first = start("2", "Time 0:00")
    press(first, "L", "Nothing in the logbook yet.")
    press(first, "Q", "Time 0:00")
    expect press(first, "→×5 Shift-N", "Tower 3").contains("Time 0:00")
    listed = press(first, "→×2 Shift-N L", "Logbook")
    expect listed.lines()[1..4]
      == ["Tower 3   under way at 0:02", "Tower 2   under way at 0:05", ""]
    first.type_text(typed("→"))
    expect scenarios.consistently(1s, () => screen_of(first) == listed)
    opened = press(first, "↓×3 Enter", carries_on)
    expect opened.contains("Tower 2") and opened.contains("Time 0:05")
    quit(first)

    second = start("", "Tower 3")
    expect screen_of(second).contains("Time 0:02")
    quit(second)

    expect press(start("2", "Time 0:05"), "Shift-N", "Tower 3").contains("Time 0:02")
  })
}

test "keys that come all at once with Shift-N each act on their own tower" with scenarios {
  set_time_limit(120s)
  on_new_machine(() => {
    game = start("2", "Time 0:00")
    listed = press(game, "→×5 Shift-N →×2 Shift-N L", "Logbook")
    expect listed.lines()[1..4]
      == ["Tower 3   under way at 0:02", "Tower 2   under way at 0:05", ""]
    expect press(game, "L Shift-N×3 →", "Time 0:01").contains("Tower 7")
  })
}

test "Ctrl-C quits from the page, and the game is kept" with scenarios {
  on_new_machine(() => {
    game = start("2", "Time 0:00")
    game.type_text(typed("→ L Ctrl-C"))
    expect game.wait_for_exit(1s) == 130
    _ = start("2", "Time 0:01")
  })
}

test "F is saved as one move, with its time" with scenarios {
  on_new_machine(() => {
    first = start("2", "Time 0:00")
    home = screen_of(first)
    leveled = press(first, "→×9 Shift-R Y ←×2 D×5 Z×3 F", "Time 0:13")
    kill(first)

    game = start("2", carries_on)
    expect screen_of(game).lines()[..22] == leveled.lines()[..22]
    expect leveled.contains(carrying_level)
    press(game, "U", "She's carrying the ladder at 37°.")
    expect_undos(game, 10, home)
  })
}

test "a hint after F is saved, and the finish counts all of F's time" with scenarios {
  set_time_limit(120s)
  on_new_machine(() => {
    first = start("2", "Time 0:00")
    press(first, "←×2 D×5 Z×3 F H", "Hint: press ")
    kill(first)

    finished = press(start("2", carries_on), "U×11 {route_of(2)}", "Home in 8:55")
    expect finished.contains("★ ★ ☆") and finished.contains("with hints")
  })
}

test "a best counts a slip's minute, and is still there after quitting" with scenarios {
  set_time_limit(120s)
  on_new_machine(() => {
    game = start("4", "Time 0:00")
    press(game, "{to_last_safe_rung} ↑", "Time 1:47")
    press(game, "U×48 {route_of(4)}", "Home in 9:14, with 1 slip!")
    best: List<Text> = ["Tower 4   best 9:14 ★★★"]
    expect page_rows(press(game, "L", "Logbook")) == best
    quit(game, "L Q")
    expect page_rows(press(start("4", "Time 0:00"), "L", "Logbook")) == best
  })
}
