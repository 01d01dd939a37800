// Where the logbook is, and what makes it unusable from the start.
import file_details
import io
import server/scenarios { main_host }
import /src/logbook { Change }
import /src/logbook_file
import /src/screen { not_saved, quit_question, warning }
import ./machine {
  logbook_bytes, logbook_folder, logbook_path, on_new_machine, press, quit, screen_of, start,
}

test "with no XDG_STATE_HOME, the logbook is under HOME" with scenarios {
  settings: List<Str> = each(["HOME=home"], ["HOME=home", "XDG_STATE_HOME="])
  on_new_machine(settings, () => {
    quit(start("2", "Time 0:00"), "→ Q")
    expect scenarios.read_file("home/.local/state/one-long-ladder/logbook") is not none
  })
}

test "with neither XDG_STATE_HOME nor HOME, the run is unsaved" with scenarios {
  on_new_machine([], () => {
    game = start("2", warning)
    expect screen_of(game).contains(not_saved)
    press(game, "→ Q", quit_question)
  })
}

// Saves a game in tower 2 at 0:05. Then moves `path` to another folder, and leaves a link to it.
fn save_behind_link(path: Path) {
  quit(start("2", "Time 0:00"), "→×5 Q")
  main_host().run_function(() => {
    io.make_folders("/elsewhere")
    io.rename(path, "/elsewhere/moved")
    file_details.make_symlink("/elsewhere/moved", path)
  })
}

test "a logbook that's a link to a file in another folder isn't used or changed" with scenarios {
  on_new_machine(() => {
    save_behind_link(logbook_path)
    linked = scenarios.read_file("/elsewhere/moved") else panic("it wasn't moved")
    game = start("2", warning)
    expect screen_of(game).contains("Time 0:00") and screen_of(game).contains(not_saved)
    quit(game)
    expect scenarios.read_file("/elsewhere/moved") == linked
  })
}

test "the logbook's whole folder may be a link" with scenarios {
  on_new_machine(() => {
    save_behind_link(logbook_folder)
    resumed = screen_of(start("2", "Time 0:05"))
    expect not resumed.contains(warning) and not resumed.contains(not_saved)
  })
}

test "a second copy is unsaved, and leaves the first one's game alone" with scenarios {
  on_new_machine(() => {
    first = start("2", "Time 0:00")
    press(first, "→×5", "Time 0:05")
    second = start("2", warning)
    expect screen_of(second).contains("Time 0:00")
    press(second, "→ Q", quit_question)
    quit(second, "Y")
    quit(first)
    _ = start("2", "Time 0:05")
  })
}

test "a damaged logbook is left untouched, and removing the folder starts afresh" with scenarios {
  on_new_machine(() => {
    quit(start("2", "Time 0:00"), "→×5 Q")
    expect main_host().run_function(() => io.list_names(logbook_folder)) == ["logbook"]
    scenarios.write_file(logbook_path, "rubbish")

    game = start("2", warning)
    expect screen_of(game).contains("Time 0:00")
    expect not press(game, "→", "Time 0:01").contains(warning)
    press(game, "L", warning)
    quit(game, "Q Y")
    expect scenarios.read_file(logbook_path) == "rubbish"

    main_host().run_function(() => io.remove_tree(logbook_folder))
    quit(start("2", "Time 0:00"), "→ Q")
    _ = start("2", "Time 0:01")
  })
}

test "a quit doesn't rewrite a logbook that has a game that can't be played again" with scenarios {
  on_new_machine(() => {
    main_host().run_function(() => {
      io.make_folders(logbook_folder)
      var file = logbook_file.open(logbook_folder).0
      file.add(Change { tower: 2, event: :played(:move(:climb_up), 1, false) })
    })

    damaged = logbook_bytes()
    quit(start("2", warning))
    expect logbook_bytes() == damaged
  })
}
