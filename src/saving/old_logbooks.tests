// Logbooks that an earlier version wrote. That one had no F, so it knew one move fewer.
import server/scenarios
import /src/screen { carries_on }
import ./machine { expect_undos, on_new_machine, press, quit, screen_of, start, write_logbook }

// This came from tower 2: →×5 and Q, and then →, U, → and a kill.
const old_walk = "648a3be6 gavtYgKCOBROleCDsYkBnVyrAGXBXxjA4j7BXxjA4j7BXxjA4j7BXxjA4j7BXxjA4j4F\n"
  + "f104d46f gqUQry4CwzunwV8YwOI+BgA=\n"
  + "4d531b77 gqUQry4CwzunwH8PBgA=\n"
  + "ed22771f gqUQry4CwzunwV8YwOI+BwA=\n"

test "a game that an earlier version saved is resumed, with every undo" with scenarios {
  on_new_machine(() => {
    first = start("2", "Time 0:00")
    home = screen_of(first)
    quit(first)
    write_logbook(old_walk)

    game = start("", carries_on)
    expect screen_of(game).contains("Tower 2") and screen_of(game).contains("Time 0:07")
    expect_undos(game, 6, home)
  })
}

// The game in tower 4 has each of that version's moves, a slip and an undo.
const old_bests =
  "5b8a3552 gavtZAKCOBROlYMNYrGJXKsCARkKAuAEgjgUTpWDDWKxiVyrAwAZvwGDsYkBnVyrAHg8wV8YwOI+wV8"
    + "YwOI+wV8YwOI+wV8YwOI+wV8YwOI+wV8YwOI+wV8YwOI+wV8YwOI+wV8YwOI+wV8YwOI+wV8YwOI+wV8YwOI+wV8"
    + "YwOI+wV8YwBzjwV8YwBzjwV8YwBzjwV8YwNzdwV8YwOI+wV8YwOI+wV8YwOI+wV8YwOI+wV8YwOI+wV8YwOI+wV8"
    + "YwNzdwV8YwOI+wV8YwOI+wV8YwOI+wV8YwOI+wV8YwONswV8YwMPGwV8YwONswV8YwONswV8YwBzjwV8YwBzjwV8"
    + "YwBzjwV8YwONswV8YwBzjwV8YwONswV8YwBzjwV8YwBzjwV8YwOI+wV8YwONswV8YwOI+wV8YwONswV8YwBzjwV8"
    + "YwJI5wV8YwA07wV8YwJXAwV8YwBzjwV8YwOI+wV8YwNzdwV8YwC3DwV8YwOLPwV8YwHJHwV8YwE7MwV8YwHJHwV8"
    + "YwHJHwV8YwHJHwV8YwAV6wH8PGHY=\n"
    + "e3c59ee8 gqUQry4DwzunwV8YwOI+AQA=\n"
    + "20074ed4 gqUQry4DwEEn\n"

test "a logbook that an earlier version wrote has all of its games and bests" with scenarios {
  on_new_machine(() => {
    write_logbook(old_bests)
    game = start("4", carries_on)
    expect screen_of(game).contains("Time 1:58")
    expect press(game, "L", "Logbook").lines()[1..5] == [
      "Tower 3   under way at 0:01",
      "Tower 4   best 7:27 ★★★   under way at 1:58",
      "Tower 2   best 8:42 ★★☆ with hints",
      "",
    ]
  })
}
