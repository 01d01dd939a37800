// The disk fails, or fills up, during play.
import server/scenarios { becomes_true, main_host, start_command }
import /src/screen { not_saved, quit_question, seconds_on, warning }
import /src/status { clock }
import /test/typing { presses_in, typed }
import ./machine {
  kill, logbook_bytes, on_new_machine, press, quit, screen_of, start, zero_logbook,
}

test "once a write fails, she's told at once, and the rest of the run is unsaved" with scenarios {
  on_new_machine(() => {
    game = start("2", "Time 0:00")
    press(game, "→", "Time 0:01")
    main_host().edit_disk((edit disk) => disk.failing_changes = [0])
    expect press(game, "→", "Time 0:02").contains(warning)
    press(game, "→ Q", quit_question)
    quit(game, "Y")
    _ = start("2", "Time 0:01")
  })
}

test "a key that's held down as a write fails doesn't wipe out the warning" with scenarios {
  on_new_machine(() => {
    game = start("2", "Time 0:00")
    main_host().edit_disk((edit disk) => disk.failing_changes = [0])
    expect press(game, "→×5", "Time 0:05").contains(warning)
    expect not press(game, "U", "Undone").contains(warning)
  })
}

test "`Not saved` comes with the warning of a failed write, and stays" with scenarios {
  set_time_limit(120s)
  is_limited = each(true, false)
  on_new_machine(() => {
    if is_limited {
      main_host().edit_disk((edit disk) => disk.max_file_size = 512)
    }

    game = start("2", "Time 0:00")
    var was_warned = false
    for seconds in 1..=60 {
      shown = press(game, if seconds % 2 == 1 { "→" } else { "←" }, "Time {clock(seconds)}")
      if shown.contains(warning) { was_warned = true }
      expect shown.contains(not_saved) == was_warned
    }

    expect was_warned == is_limited
    expect press(game, "Shift-R Y", "Time 0:00").contains(not_saved) == is_limited
    expect press(game, "Shift-N", "Tower 3").contains(not_saved) == is_limited
  })
}

test "what was saved before a write failed is as safe as any, once she has quit" with scenarios {
  on_new_machine(() => {
    game = start("99", "Time 0:00")
    press(game, "→×2", "Time 0:02")
    size = logbook_bytes().size
    main_host().edit_disk((edit disk) => disk.max_file_size = size + 5)
    press(game, "→", warning)

    // With no room at all, the file can't be rewritten either.
    has_room = each(false, true)
    if not has_room { main_host().edit_disk((edit disk) => disk.max_file_size = 0) }
    quit(game, "Q Y")
    scenarios.power_loss()
    kill(start("99", "Time 0:02"))
    if has_room {
      last = logbook_bytes().size - 2
      zero_logbook(last, last)
      _ = start("99", warning)
    }
  })
}

test "whatever fails, no move that was shown as saved is lost, and nothing's damaged"
    with scenarios {
  set_time_limit(300s)
  on_new_machine(() => {
    var shown = 0

    // A power cut may lose the last moves, so it's tested in power_cuts.tests.
    simulate(except: [:power_loss], () => {
      game = start_command("99", has_terminal: true)
      for seconds, key in presses_in("→×3 Q") {
        is_drawn = becomes_true(10s, () => seconds_on(screen_of(game)) == seconds)
        if not is_drawn or screen_of(game).contains(warning) { break }
        shown = seconds
        game.type_text(typed(key))
      }

      scenarios.wait(1s)
      kill(game)
    })

    resumed = screen_of(start("99", "Time"))
    expect not resumed.contains(warning)
    expect seconds_on(resumed) is some(seconds) and shown <= seconds <= shown + 1
  })
}
