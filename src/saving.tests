// These tests start whole copies of the program, on a simulated machine with no logbook at first.
import io
import server/scenarios { becomes_true, main_host, start_command }
import /src/logbook { Change }
import /src/logbook_file
import /src/screen {
  carries_on, carrying_level, next_question, not_saved, quit_question, scene_rows, warning,
}
import /src/script { route_of }
import /src/status { clock }
import /test/samples { to_last_safe_rung }
import /test/typing { presses_in, typed }
import ./saving/machine {
  expect_undos, kill, logbook_bytes, logbook_folder, logbook_path, on_new_machine, press, quit,
  screen_of, start, write_logbook, zero_logbook,
}

test "a game is resumed after a slip, with every undo" with scenarios {
  set_time_limit(120s)
  on_new_machine(() => {
    first = start("4", "Time 0:00")
    home = screen_of(first)
    on_rung = press(first, to_last_safe_rung, "She's on rung 2")
    expect press(first, "↑", "jolts").contains("Time 1:47")
    quit(first)

    game = start("", carries_on)
    expect ["Tower 4", "Time 1:47", "Holds to rung 2 of 7"].all(
      text => screen_of(game).contains(text)
    )

    // The message doesn't say where she is after an undo, so this compares the picture.
    expect scene_rows(press(game, "U", "Undone")) == scene_rows(on_rung)
    expect_undos(game, 47, home)
    finished = press(game, route_of(4), "Home in 9:14, with 1 slip!")
    expect finished.contains("★ ★ ★") and finished.contains("A new best!")
  })
}

test "a resumed game has no news of a slip, so she can climb at once" with scenarios {
  on_new_machine(() => {
    quit(start("4", "Time 0:00"), "{to_last_safe_rung} ↑ Q")
    press(start("4", carries_on), "↑", "She's on rung 1.")
  })
}

test "a game that's killed after a hint is resumed, and is still hinted" with scenarios {
  set_time_limit(120s)
  on_new_machine(() => {
    first = start("2", "Time 0:00")
    undone = press(first, "→×5 H U", "Undone")
    kill(first)

    game = start("2", carries_on)
    expect screen_of(game).lines()[..22] == undone.lines()[..22] and undone.contains("Time 0:05")
    press(game, "U×4", "Undone")
    finished = press(game, route_of(2), "Home in 8:47")
    expect finished.contains("★ ★ ☆") and finished.contains("with hints")
    quit(game)

    again = start("2", "Time 0:00")
    expect not screen_of(again).contains(carries_on)
    expect not press(again, "L", "Tower 2   best 8:47 ★★☆ with hints").contains("under way")
  })
}

test "each tower keeps its game, and the one that was played last opens first" with scenarios {
  set_time_limit(120s)
  on_new_machine(() => {
    first = start("2", "Time 0:00")
    press(first, "L", "Nothing in the logbook yet.")
    press(first, "Q", "Time 0:00")
    expect press(first, "→×5 Shift-N", "Tower 3").contains("Time 0:00")
    listed = press(first, "→×2 Shift-N L", "Logbook")
    expect listed.lines()[1..4]
      == ["Tower 3   under way at 0:02", "Tower 2   under way at 0:05", ""]
    first.type_text(typed("→"))
    expect scenarios.consistently(1s, () => screen_of(first) == listed)
    opened = press(first, "↓×3 Enter", carries_on)
    expect opened.contains("Tower 2") and opened.contains("Time 0:05")
    quit(first)

    second = start("", "Tower 3")
    expect screen_of(second).contains("Time 0:02")
    quit(second)

    expect press(start("2", "Time 0:05"), "Shift-N", "Tower 3").contains("Time 0:02")
  })
}

test "keys that come all at once with Shift-N each act on their own tower" with scenarios {
  set_time_limit(120s)
  on_new_machine(() => {
    game = start("2", "Time 0:00")
    listed = press(game, "→×5 Shift-N →×2 Shift-N L", "Logbook")
    expect listed.lines()[1..4]
      == ["Tower 3   under way at 0:02", "Tower 2   under way at 0:05", ""]
    expect press(game, "L Shift-N×3 →", "Time 0:01").contains("Tower 7")
  })
}

test "Ctrl-C quits from the page, and the game is kept" with scenarios {
  on_new_machine(() => {
    game = start("2", "Time 0:00")
    game.type_text(typed("→ L Ctrl-C"))
    expect game.wait_for_exit(1s) == 130
    _ = start("2", "Time 0:01")
  })
}

test "a second copy is unsaved, and leaves the first one's game alone" with scenarios {
  on_new_machine(() => {
    first = start("2", "Time 0:00")
    press(first, "→×5", "Time 0:05")
    second = start("2", warning)
    expect screen_of(second).contains("Time 0:00")
    press(second, "→ Q", quit_question)
    quit(second, "Y")
    quit(first)
    _ = start("2", "Time 0:05")
  })
}

test "a damaged logbook is left untouched, and removing the folder starts afresh" with scenarios {
  on_new_machine(() => {
    quit(start("2", "Time 0:00"), "→×5 Q")
    expect main_host().run_function(() => io.list_names(logbook_folder)) == ["logbook"]
    scenarios.write_file(logbook_path, "rubbish")

    game = start("2", warning)
    expect screen_of(game).contains("Time 0:00")
    expect not press(game, "→", "Time 0:01").contains(warning)
    press(game, "L", warning)
    quit(game, "Q Y")
    expect scenarios.read_file(logbook_path) == "rubbish"

    main_host().run_function(() => io.remove_tree(logbook_folder))
    quit(start("2", "Time 0:00"), "→ Q")
    _ = start("2", "Time 0:01")
  })
}

test "a quit doesn't rewrite a logbook that has a game that can't be played again" with scenarios {
  on_new_machine(() => {
    main_host().run_function(() => {
      io.make_folders(logbook_folder)
      var file = logbook_file.open(logbook_folder).0
      file.add(Change { tower: 2, event: :played(:move(:climb_up), 1, false) })
    })

    damaged = logbook_bytes()
    quit(start("2", warning))
    expect logbook_bytes() == damaged
  })
}

test "once a write fails, she's told at once, and the rest of the run is unsaved" with scenarios {
  on_new_machine(() => {
    game = start("2", "Time 0:00")
    press(game, "→", "Time 0:01")
    main_host().edit_disk((edit disk) => disk.failing_changes = [0])
    expect press(game, "→", "Time 0:02").contains(warning)
    press(game, "→ Q", quit_question)
    quit(game, "Y")
    _ = start("2", "Time 0:01")
  })
}

test "a key that's held down as a write fails doesn't wipe out the warning" with scenarios {
  on_new_machine(() => {
    game = start("2", "Time 0:00")
    main_host().edit_disk((edit disk) => disk.failing_changes = [0])
    expect press(game, "→×5", "Time 0:05").contains(warning)
    expect not press(game, "U", "Undone").contains(warning)
  })
}

test "`Not saved` comes with the warning of a failed write, and stays" with scenarios {
  set_time_limit(120s)
  is_limited = each(true, false)
  on_new_machine(() => {
    if is_limited {
      main_host().edit_disk((edit disk) => disk.max_file_size = 512)
    }

    game = start("2", "Time 0:00")
    var was_warned = false
    for seconds in 1..=60 {
      shown = press(game, if seconds % 2 == 1 { "→" } else { "←" }, "Time {clock(seconds)}")
      if shown.contains(warning) { was_warned = true }
      expect shown.contains(not_saved) == was_warned
    }

    expect was_warned == is_limited
    expect press(game, "Shift-R Y", "Time 0:00").contains(not_saved) == is_limited
    expect press(game, "Shift-N", "Tower 3").contains(not_saved) == is_limited
  })
}

test "with no XDG_STATE_HOME, the logbook is under HOME" with scenarios {
  settings: List<Str> = each(["HOME=home"], ["HOME=home", "XDG_STATE_HOME="])
  on_new_machine(settings, () => {
    quit(start("2", "Time 0:00"), "→ Q")
    expect scenarios.read_file("home/.local/state/one-long-ladder/logbook") is not none
  })
}

// Returns the seconds on the clock, or none if nothing has been drawn.
fn seconds_on(shown: Str) -> Int? {
  (_, some(rest)) = shown.cut_text("Time 0:") else return none
  rest.first_bytes(2).to_int()
}

test "whatever fails, no move that was shown as saved is lost, and nothing's damaged"
    with scenarios {
  set_time_limit(300s)
  on_new_machine(() => {
    var shown = 0

    // A power cut may lose the last moves, so it has a test of its own.
    simulate(except: [:power_loss], () => {
      game = start_command("99", has_terminal: true)
      for seconds, key in presses_in("→×3 Q") {
        is_drawn = becomes_true(10s, () => seconds_on(screen_of(game)) == seconds)
        if not is_drawn or screen_of(game).contains(warning) { break }
        shown = seconds
        game.type_text(typed(key))
      }

      scenarios.wait(1s)
      kill(game)
    })

    resumed = screen_of(start("99", "Time"))
    expect not resumed.contains(warning)
    expect seconds_on(resumed) is some(seconds) and shown <= seconds <= shown + 1
  })
}

test "a power cut loses nothing from an earlier run that was quit" with scenarios {
  on_new_machine(() => {
    quit(start("99", "Time 0:00"), "→ Q")
    press(start("99", "Time 0:01"), "→×2", "Time 0:03")
    scenarios.power_loss()
    expect seconds_on(screen_of(start("99", carries_on))) is some(1..=3)
  })
}

test "whenever the power fails, the logbook opens, with what it had at the last quit"
    with scenarios {
  set_time_limit(300s)
  on_new_machine(() => {
    quit(start("99", "Time 0:00"), "→ Q")
    simulate(only: [:crash, :power_loss], () => {
      game = start_command("99", has_terminal: true)
      game.type_text(typed("→ ← ".repeat(8) + "Q"))
      scenarios.wait(1s)
      kill(game)
    })

    resumed = screen_of(start("99", "Time"))
    expect not resumed.contains(warning) and seconds_on(resumed) is some(1..=17)
  })
}

test "what was saved before a write failed is as safe as any, once she has quit" with scenarios {
  on_new_machine(() => {
    game = start("99", "Time 0:00")
    press(game, "→×2", "Time 0:02")
    size = logbook_bytes().size
    main_host().edit_disk((edit disk) => disk.max_file_size = size + 5)
    press(game, "→", warning)

    // With no room at all, the file can't be rewritten either.
    has_room = each(false, true)
    if not has_room { main_host().edit_disk((edit disk) => disk.max_file_size = 0) }
    quit(game, "Q Y")
    scenarios.power_loss()
    kill(start("99", "Time 0:02"))
    if has_room {
      last = logbook_bytes().size - 2
      zero_logbook(last, last)
      _ = start("99", warning)
    }
  })
}

test "zeros among the moves since the last quit cost only those, but earlier ones are damage"
    with scenarios {
  set_time_limit(120s)
  on_new_machine(() => {
    quit(start("4", "Time 0:00"), "{route_of(4)} Q")
    cut_off = start("2", "Time 0:00")
    press(cut_off, "→ ← ".repeat(150), "Time 5:00")
    kill(cut_off)
    zero_logbook(4096, 8191)

    game = start("4", "Time 0:00")
    expect not screen_of(game).contains(warning)
    expect press(game, "L", "Logbook").lines()[1..4]
      == ["Tower 2   under way at 1:59", "Tower 4   best 7:27 ★★★", ""]
    press(game, "Enter →", "Time 2:00")
    kill(game)
    quit(start("2", "Time 2:00"))

    zero_logbook(20, 29)
    damaged = logbook_bytes()
    unsaved = start("2", warning)
    expect screen_of(unsaved).contains("Time 0:00") and screen_of(unsaved).contains(not_saved)
    quit(unsaved, "→ Q Y")
    expect logbook_bytes() == damaged
  })
}

// Plays tower 2 and quits, and then takes away the logbook that it leaves.
fn logbook_after(keys: Str) -> List<u8> {
  quit(start("2", "Time 0:00"), "{keys} Q")
  contents = logbook_bytes()
  scenarios.remove_file(logbook_path)
  contents
}

// Writes into the file that's there, as cp does.
fn copy_over_logbook(contents: [u8]) {
  main_host().run_function(() => {
    file = io.open_to_write(logbook_path)
    file.resize(0)
    file.write_at(0, contents)
  })
}

test "her next move notices another logbook of the same size, and leaves it alone" with scenarios {
  set_time_limit(120s)
  on_new_machine(() => {
    (first, second) = (logbook_after("→×3"), logbook_after("←×3"))
    expect first.size == second.size
    scenarios.write_file(logbook_path, first)
    game = start("2", "Time 0:03")
    scenarios.wait(1s)
    copy_over_logbook(second)
    expect press(game, "→", "Time 0:04").contains(warning) and screen_of(game).contains(not_saved)
    press(game, "→×9 D×5 Space Q", quit_question)
    quit(game, "Y")
    expect logbook_bytes() == second
    expect not screen_of(start("2", "Time 0:03")).contains(warning)
  })
}

test "Q, Shift-N and L notice that the logbook has been removed" with scenarios {
  set_time_limit(120s)
  (key, words) = each(("Q", quit_question), ("Shift-N", next_question), ("L", warning))
  on_new_machine(() => {
    game = start("2", "Time 0:00")
    press(game, "→×5", "Time 0:05")
    scenarios.remove_file(logbook_path)
    press(game, key, words)

    // No write failed, so even the move that she made last clears the warning.
    if key != "L" { press(game, "N", warning) }
    expect not press(game, "→", "Time 0:06").contains(warning)
  })
}

test "a logbook that's copied, or put back just as it was, is still saved in" with scenarios {
  set_time_limit(120s)
  on_new_machine(() => {
    game = start("2", "Time 0:00")
    press(game, "→×5", "Time 0:05")
    contents = logbook_bytes()
    path: Path = if each(false, true) { logbook_path } else { "copy" }
    main_host().run_function(() => io.save(path, contents))
    quit(game)
    _ = start("2", "Time 0:05")
  })
}

test "Enter on the page notices that the logbook has gone, and returns to her game" with scenarios {
  set_time_limit(120s)
  on_new_machine(() => {
    game = start("2", "Time 0:00")
    press(game, "→×5 Shift-N →×2 L ↓", "Logbook")
    scenarios.remove_file(logbook_path)
    returned = press(game, "Enter", warning)
    expect ["Tower 3", "Time 0:02", not_saved].all(text => returned.contains(text))
  })
}

// The version before F wrote this, in tower 2: →×5 and Q, and then →, U, → and a kill.
const old_walk = "648a3be6 gavtYgKCOBROleCDsYkBnVyrAGXBXxjA4j7BXxjA4j7BXxjA4j7BXxjA4j7BXxjA4j4F\n"
  + "f104d46f gqUQry4CwzunwV8YwOI+BgA=\n"
  + "4d531b77 gqUQry4CwzunwH8PBgA=\n"
  + "ed22771f gqUQry4CwzunwV8YwOI+BwA=\n"

test "a game that was saved before there was F is resumed, with every undo" with scenarios {
  on_new_machine(() => {
    first = start("2", "Time 0:00")
    home = screen_of(first)
    quit(first)
    write_logbook(old_walk)

    game = start("", carries_on)
    expect screen_of(game).contains("Tower 2") and screen_of(game).contains("Time 0:07")
    expect_undos(game, 6, home)
  })
}

// It wrote this too. The game in tower 4 has each of that version's moves, a slip and an undo.
const old_bests =
  "5b8a3552 gavtZAKCOBROlYMNYrGJXKsCARkKAuAEgjgUTpWDDWKxiVyrAwAZvwGDsYkBnVyrAHg8wV8YwOI+wV8"
    + "YwOI+wV8YwOI+wV8YwOI+wV8YwOI+wV8YwOI+wV8YwOI+wV8YwOI+wV8YwOI+wV8YwOI+wV8YwOI+wV8YwOI+wV8"
    + "YwOI+wV8YwBzjwV8YwBzjwV8YwBzjwV8YwNzdwV8YwOI+wV8YwOI+wV8YwOI+wV8YwOI+wV8YwOI+wV8YwOI+wV8"
    + "YwNzdwV8YwOI+wV8YwOI+wV8YwOI+wV8YwOI+wV8YwONswV8YwMPGwV8YwONswV8YwONswV8YwBzjwV8YwBzjwV8"
    + "YwBzjwV8YwONswV8YwBzjwV8YwONswV8YwBzjwV8YwBzjwV8YwOI+wV8YwONswV8YwOI+wV8YwONswV8YwBzjwV8"
    + "YwJI5wV8YwA07wV8YwJXAwV8YwBzjwV8YwOI+wV8YwNzdwV8YwC3DwV8YwOLPwV8YwHJHwV8YwE7MwV8YwHJHwV8"
    + "YwHJHwV8YwHJHwV8YwAV6wH8PGHY=\n"
    + "e3c59ee8 gqUQry4DwzunwV8YwOI+AQA=\n"
    + "20074ed4 gqUQry4DwEEn\n"

test "a logbook from before there was F has all of its games and bests" with scenarios {
  on_new_machine(() => {
    write_logbook(old_bests)
    game = start("4", carries_on)
    expect screen_of(game).contains("Time 1:58")
    expect press(game, "L", "Logbook").lines()[1..5] == [
      "Tower 3   under way at 0:01",
      "Tower 4   best 7:27 ★★★   under way at 1:58",
      "Tower 2   best 8:42 ★★☆ with hints",
      "",
    ]
  })
}

test "F is saved as one move, with its time" with scenarios {
  on_new_machine(() => {
    first = start("2", "Time 0:00")
    home = screen_of(first)
    leveled = press(first, "→×9 Shift-R Y ←×2 D×5 Z×3 F", "Time 0:13")
    kill(first)

    game = start("2", carries_on)
    expect screen_of(game).lines()[..22] == leveled.lines()[..22]
    expect leveled.contains(carrying_level)
    press(game, "U", "She's carrying the ladder at 37°.")
    expect_undos(game, 10, home)
  })
}

test "a hint after F is saved too, and the finish counts all of F's time" with scenarios {
  set_time_limit(120s)
  on_new_machine(() => {
    first = start("2", "Time 0:00")
    press(first, "←×2 D×5 Z×3 F H", "Hint: press ")
    kill(first)

    finished = press(start("2", carries_on), "U×11 {route_of(2)}", "Home in 8:55")
    expect finished.contains("★ ★ ☆") and finished.contains("with hints")
  })
}
