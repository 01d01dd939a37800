// The logbook's file is removed or replaced during play.
import io
import server/scenarios { main_host }
import /src/screen { next_question, not_saved, quit_question, start_over_question, warning }
import ./machine { logbook_bytes, logbook_path, on_new_machine, press, quit, screen_of, start }

// Plays tower 2 and quits, and then takes away the logbook that it leaves.
fn logbook_after(keys: Str) -> List<u8> {
  quit(start("2", "Time 0:00"), "{keys} Q")
  contents = logbook_bytes()
  scenarios.remove_file(logbook_path)
  contents
}

// Writes into the file that's there, as cp does.
fn copy_over_logbook(contents: [u8]) {
  main_host().run_function(() => {
    file = io.open_to_write(logbook_path)
    file.resize(0)
    file.write_at(0, contents)
  })
}

test "her next move notices another logbook of the same size, and leaves it alone" with scenarios {
  set_time_limit(120s)
  on_new_machine(() => {
    (first, second) = (logbook_after("→×3"), logbook_after("←×3"))
    expect first.size == second.size
    scenarios.write_file(logbook_path, first)
    game = start("2", "Time 0:03")
    scenarios.wait(1s)
    copy_over_logbook(second)
    expect press(game, "→", "Time 0:04").contains(warning) and screen_of(game).contains(not_saved)
    press(game, "→×9 D×5 Space Q", quit_question)
    quit(game, "Y")
    expect logbook_bytes() == second
    expect not screen_of(start("2", "Time 0:03")).contains(warning)
  })
}

test "Q, Shift-N and L notice that the logbook has been removed" with scenarios {
  set_time_limit(120s)
  (key, words) = each(("Q", quit_question), ("Shift-N", next_question), ("L", warning))
  on_new_machine(() => {
    game = start("2", "Time 0:00")
    press(game, "→×5", "Time 0:05")
    scenarios.remove_file(logbook_path)
    press(game, key, words)

    // No write failed, so even the move that she made last clears the warning.
    if key != "L" { press(game, "N", warning) }
    expect not press(game, "→", "Time 0:06").contains(warning)
  })
}

test "Shift-R notices that the logbook has been removed, before it's answered" with scenarios {
  on_new_machine(() => {
    game = start("2", "Time 0:00")
    press(game, "→×5", "Time 0:05")
    scenarios.remove_file(logbook_path)
    expect press(game, "Shift-R", start_over_question).contains(not_saved)
    expect press(game, "N", warning).contains("Time 0:05")
  })
}

test "a Shift-N that comes with another key notices that the logbook has been removed"
    with scenarios {
  on_new_machine(() => {
    game = start("2", "Time 0:00")
    press(game, "→×5", "Time 0:05")
    scenarios.remove_file(logbook_path)

    // The → only closes the question.
    shown = press(game, "Shift-N →", warning)
    expect ["Tower 2", "Time 0:05", not_saved].all(text => shown.contains(text))
  })
}

test "Enter on the page notices that the logbook has gone, and returns to her game" with scenarios {
  set_time_limit(120s)
  on_new_machine(() => {
    game = start("2", "Time 0:00")
    press(game, "→×5 Shift-N →×2 L ↓", "Logbook")
    scenarios.remove_file(logbook_path)
    returned = press(game, "Enter", warning)
    expect ["Tower 3", "Time 0:02", not_saved].all(text => returned.contains(text))
  })
}

test "a logbook that's copied, or put back just as it was, is still saved in" with scenarios {
  set_time_limit(120s)
  on_new_machine(() => {
    game = start("2", "Time 0:00")
    press(game, "→×5", "Time 0:05")
    contents = logbook_bytes()
    path: Path = if each(false, true) { logbook_path } else { "copy" }
    main_host().run_function(() => io.save(path, contents))
    quit(game)
    _ = start("2", "Time 0:05")
  })
}
