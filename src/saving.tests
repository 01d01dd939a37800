// These tests start whole copies of the program, on a simulated machine with no logbook at first.
import io
import extra/tui
import server/scenarios { HostProcess, becomes_true, main_host, start_command }
import ./keys
import ./logbook
import ./logbook_file
import ./main
import ./ruin
import ./status { clock }

const on_machine: [Str] = ["XDG_STATE_HOME=state", "HOME=home"]
const logbook_path = "state/one-long-ladder/logbook"

const up = "\x1b[A"
const down = "\x1b[B"
const right = "\x1b[C"
const left = "\x1b[D"

const carries_on = "She carries on where she left off."
const unusable = "The logbook can't be used, so this game won't be saved."
const not_saved = "Not saved"
const quit_question = "Quit, and lose this game? Y for yes, any other key to play on."
const next_question = "Go to the next tower, and lose this game?"

fn screen(game: HostProcess) -> Text {
  var pane = tui.Pane.new(80, 24, 0)
  _ = pane.push(game.terminal_output().bytes)
  pane.frame(0).text()
}

// Types the keys, waits for the screen to show the text, and returns the screen.
fn press(game: HostProcess, typed: Str, expected: Str) -> ignorable Text {
  game.type_text(typed)
  _ = becomes_true(1s, () => screen(game).contains(expected))
  shown = screen(game)
  expect shown.contains(expected)
  shown
}

fn start(tower: Str, expected: Str) -> HostProcess {
  game = start_command(tower, has_terminal: true)
  press(game, "", expected)
  game
}

fn quit(game: HostProcess, typed: Str = "q") {
  game.type_text(typed)
  expect game.wait_for_exit(1s) == 0
}

fn kill(game: HostProcess) {
  game.signal(:kill)
  expect game.wait_for_exit(1s) is not none
}

// Returns the keys that the hints give from the start.
fn route_of(tower: u64) -> Text {
  ruin.generate(tower).route
    .map(move => match keys.key_for(move) {
      :up => up
      :down => down
      :right => right
      :left => left
      :char(letter) => "{letter}"
      else => panic("no move has any other key")
    })
    .join("")
}

// The keys for tower 4, as far as the last rung that holds.
fn to_second_rung() -> Text {
  "{right.repeat(13)}ddd {right.repeat(6)} {right.repeat(4)}"
    + "zzdddzdzdd{right}z{right}zd{right} {up}{up}"
}

test "a game is resumed after a slip, with every undo" with scenarios {
  set_time_limit(120s)
  scenarios.run(main.main, autostart: false, settings: on_machine, () => {
    first = start("4", "Time 0:00")
    home = screen(first)
    on_rung = press(first, to_second_rung(), "She's on rung 2")
    expect press(first, up, "jolts").contains("Time 1:47")
    quit(first)

    game = start("", carries_on)
    expect ["Tower 4", "Time 1:47", "Holds to rung 2 of 7"].all(text => screen(game).contains(text))

    // The message doesn't say where she is after an undo, so this compares the picture.
    expect press(game, "u", "Undone").lines()[1..22] == on_rung.lines()[1..22]
    game.type_text("u".repeat(47))
    scenarios.wait(1s)
    expect screen(game).lines()[1..22] == home.lines()[1..22] and screen(game).contains("Undone")
    press(game, "u", "There's nothing to undo.")
    finished = press(game, route_of(4), "Home in 9:14, with 1 slip!")
    expect finished.contains("★ ★ ★") and finished.contains("A new best!")
  })
}

test "a resumed game has no news of a slip, so she can climb at once" with scenarios {
  scenarios.run(main.main, autostart: false, settings: on_machine, () => {
    quit(start("4", "Time 0:00"), to_second_rung() + up + "q")
    press(start("4", carries_on), up, "She's on rung 1.")
  })
}

test "a game that's killed after a hint is resumed, and is still hinted" with scenarios {
  set_time_limit(120s)
  scenarios.run(main.main, autostart: false, settings: on_machine, () => {
    first = start("2", "Time 0:00")
    undone = press(first, right.repeat(5) + "hu", "Undone")
    kill(first)

    game = start("2", carries_on)
    expect screen(game).lines()[..22] == undone.lines()[..22] and undone.contains("Time 0:05")
    press(game, "uuuu", "Undone")
    finished = press(game, route_of(2), "Home in 8:47")
    expect finished.contains("★ ★ ☆") and finished.contains("with hints")
    quit(game)

    again = start("2", "Time 0:00")
    expect not screen(again).contains(carries_on)
    expect not press(again, "l", "Tower 2   best 8:47 ★★☆ with hints").contains("under way")
  })
}

test "each tower keeps its game, and the one that was played last opens first" with scenarios {
  set_time_limit(120s)
  scenarios.run(main.main, autostart: false, settings: on_machine, () => {
    first = start("2", "Time 0:00")
    press(first, "l", "Nothing in the logbook yet.")
    press(first, "q", "Time 0:00")
    expect press(first, right.repeat(5) + "N", "Tower 3").contains("Time 0:00")
    listed = press(first, right.repeat(2) + "Nl", "Logbook")
    expect listed.lines()[1..4]
      == ["Tower 3   under way at 0:02", "Tower 2   under way at 0:05", ""]
    first.type_text(right)
    expect scenarios.consistently(1s, () => screen(first) == listed)
    opened = press(first, down.repeat(3) + "\r", carries_on)
    expect opened.contains("Tower 2") and opened.contains("Time 0:05")
    quit(first)

    second = start("", "Tower 3")
    expect screen(second).contains("Time 0:02")
    quit(second)

    expect press(start("2", "Time 0:05"), "N", "Tower 3").contains("Time 0:02")
  })
}

test "keys that come all at once with Shift-N each act on their own tower" with scenarios {
  set_time_limit(120s)
  scenarios.run(main.main, autostart: false, settings: on_machine, () => {
    game = start("2", "Time 0:00")
    listed = press(game, right.repeat(5) + "N" + right.repeat(2) + "Nl", "Logbook")
    expect listed.lines()[1..4]
      == ["Tower 3   under way at 0:02", "Tower 2   under way at 0:05", ""]
    expect press(game, "lNNN" + right, "Time 0:01").contains("Tower 7")
  })
}

test "Ctrl-C quits from the page, and the game is kept" with scenarios {
  scenarios.run(main.main, autostart: false, settings: on_machine, () => {
    game = start("2", "Time 0:00")
    game.type_text(right + "l\x03")
    expect game.wait_for_exit(1s) == 130
    _ = start("2", "Time 0:01")
  })
}

test "a second copy is unsaved, and leaves the first one's game alone" with scenarios {
  scenarios.run(main.main, autostart: false, settings: on_machine, () => {
    first = start("2", "Time 0:00")
    press(first, right.repeat(5), "Time 0:05")
    second = start("2", unusable)
    expect screen(second).contains("Time 0:00")
    press(second, right + "q", quit_question)
    quit(second, "y")
    quit(first)
    _ = start("2", "Time 0:05")
  })
}

test "a damaged logbook is left untouched, and removing the folder starts afresh" with scenarios {
  scenarios.run(main.main, autostart: false, settings: on_machine, () => {
    quit(start("2", "Time 0:00"), right.repeat(5) + "q")
    expect main_host().run_function(() => io.list_names("state/one-long-ladder")) == ["logbook"]
    scenarios.write_file(logbook_path, "rubbish")

    game = start("2", unusable)
    expect screen(game).contains("Time 0:00")
    expect not press(game, right, "Time 0:01").contains(unusable)
    press(game, "l", unusable)
    quit(game, "qy")
    expect scenarios.read_file(logbook_path) == "rubbish"

    main_host().run_function(() => io.remove_tree("state/one-long-ladder"))
    quit(start("2", "Time 0:00"), right + "q")
    _ = start("2", "Time 0:01")
  })
}

test "a quit doesn't rewrite a logbook that has a game that can't be played again" with scenarios {
  scenarios.run(main.main, autostart: false, settings: on_machine, () => {
    main_host().run_function(() => {
      io.make_folders("state/one-long-ladder")
      var file = logbook_file.open("state/one-long-ladder").0
      file.add(logbook.Change { tower: 2, event: :played(:move(:climb_up), 1, false) })
    })

    damaged = logbook_bytes()
    quit(start("2", unusable))
    expect logbook_bytes() == damaged
  })
}

test "once a write fails, she's told at once, and the rest of the run is unsaved" with scenarios {
  scenarios.run(main.main, autostart: false, settings: on_machine, () => {
    game = start("2", "Time 0:00")
    press(game, right, "Time 0:01")
    main_host().edit_disk((edit disk) => disk.failing_changes = [0])
    expect press(game, right, "Time 0:02").contains(unusable)
    press(game, right + "q", quit_question)
    quit(game, "y")
    _ = start("2", "Time 0:01")
  })
}

test "a key that's held down as a write fails doesn't wipe out the warning" with scenarios {
  scenarios.run(main.main, autostart: false, settings: on_machine, () => {
    game = start("2", "Time 0:00")
    main_host().edit_disk((edit disk) => disk.failing_changes = [0])
    expect press(game, right.repeat(5), "Time 0:05").contains(unusable)
    expect not press(game, "u", "Undone").contains(unusable)
  })
}

test "`Not saved` comes with the warning of a failed write, and stays" with scenarios {
  set_time_limit(120s)
  is_limited = each(true, false)
  scenarios.run(main.main, autostart: false, settings: on_machine, () => {
    if is_limited {
      main_host().edit_disk((edit disk) => disk.max_file_size = 512)
    }

    game = start("2", "Time 0:00")
    var was_warned = false
    for seconds in 1..=60 {
      shown = press(game, if seconds % 2 == 1 { right } else { left }, "Time {clock(seconds)}")
      if shown.contains(unusable) { was_warned = true }
      expect shown.contains(not_saved) == was_warned
    }

    expect was_warned == is_limited
    expect press(game, "Ry", "Time 0:00").contains(not_saved) == is_limited
    expect press(game, "N", "Tower 3").contains(not_saved) == is_limited
  })
}

test "with no XDG_STATE_HOME, the logbook is under HOME" with scenarios {
  settings: List<Str> = each(["HOME=home"], ["HOME=home", "XDG_STATE_HOME="])
  scenarios.run(main.main, autostart: false, settings: settings, () => {
    quit(start("2", "Time 0:00"), right + "q")
    expect scenarios.read_file("home/.local/state/one-long-ladder/logbook") is not none
  })
}

// Returns the seconds on the clock, or none if nothing has been drawn.
fn seconds_on(shown: Str) -> Int? {
  (_, some(rest)) = shown.cut_text("Time 0:") else return none
  rest.first_bytes(2).to_int()
}

test "whatever fails, no move that was shown as saved is lost, and nothing's damaged"
    with scenarios {
  set_time_limit(300s)
  scenarios.run(main.main, autostart: false, settings: on_machine, () => {
    var shown = 0

    // A power cut may lose the last moves, so it has a test of its own.
    simulate(except: [:power_loss], () => {
      game = start_command("99", has_terminal: true)
      for seconds, typed in [right, right, right, "q"] {
        is_drawn = becomes_true(10s, () => seconds_on(screen(game)) == seconds)
        if not is_drawn or screen(game).contains(unusable) { break }
        shown = seconds
        game.type_text(typed)
      }

      scenarios.wait(1s)
      kill(game)
    })

    resumed = screen(start("99", "Time"))
    expect not resumed.contains(unusable)
    expect seconds_on(resumed) is some(seconds) and shown <= seconds <= shown + 1
  })
}

test "a power cut loses nothing from an earlier run that was quit" with scenarios {
  scenarios.run(main.main, autostart: false, settings: on_machine, () => {
    quit(start("99", "Time 0:00"), right + "q")
    press(start("99", "Time 0:01"), right.repeat(2), "Time 0:03")
    scenarios.power_loss()
    expect seconds_on(screen(start("99", carries_on))) is some(1..=3)
  })
}

test "whenever the power fails, the logbook opens, with what it had at the last quit"
    with scenarios {
  set_time_limit(300s)
  scenarios.run(main.main, autostart: false, settings: on_machine, () => {
    quit(start("99", "Time 0:00"), right + "q")
    simulate(only: [:crash, :power_loss], () => {
      game = start_command("99", has_terminal: true)
      game.type_text((right + left).repeat(8) + "q")
      scenarios.wait(1s)
      kill(game)
    })

    resumed = screen(start("99", "Time"))
    expect not resumed.contains(unusable) and seconds_on(resumed) is some(1..=17)
  })
}

test "what was saved before a write failed is as safe as any, once she has quit" with scenarios {
  scenarios.run(main.main, autostart: false, settings: on_machine, () => {
    game = start("99", "Time 0:00")
    press(game, right.repeat(2), "Time 0:02")
    size = logbook_bytes().size
    main_host().edit_disk((edit disk) => disk.max_file_size = size + 5)
    press(game, right, unusable)

    // With no room at all, the file can't be rewritten either.
    has_room = each(false, true)
    if not has_room { main_host().edit_disk((edit disk) => disk.max_file_size = 0) }
    quit(game, "qy")
    scenarios.power_loss()
    kill(start("99", "Time 0:02"))
    if has_room {
      last = logbook_bytes().size - 2
      zero_logbook(last, last)
      _ = start("99", unusable)
    }
  })
}

fn logbook_bytes() -> List<u8> {
  scenarios.read_file_bytes(logbook_path) else panic("there's no logbook")
}

fn zero_logbook(first: Size, last: Size) {
  var contents = logbook_bytes()
  for at in first..=last { contents[at] = 0 }
  scenarios.write_file(logbook_path, contents)
}

test "zeros among the moves since the last quit cost only those, but earlier ones are damage"
    with scenarios {
  set_time_limit(120s)
  scenarios.run(main.main, autostart: false, settings: on_machine, () => {
    quit(start("4", "Time 0:00"), route_of(4) + "q")
    cut_off = start("2", "Time 0:00")
    press(cut_off, (right + left).repeat(150), "Time 5:00")
    kill(cut_off)
    zero_logbook(4096, 8191)

    game = start("4", "Time 0:00")
    expect not screen(game).contains(unusable)
    expect press(game, "l", "Logbook").lines()[1..4]
      == ["Tower 2   under way at 1:59", "Tower 4   best 7:27 ★★★", ""]
    press(game, "\r" + right, "Time 2:00")
    kill(game)
    quit(start("2", "Time 2:00"))

    zero_logbook(20, 29)
    damaged = logbook_bytes()
    unsaved = start("2", unusable)
    expect screen(unsaved).contains("Time 0:00") and screen(unsaved).contains(not_saved)
    quit(unsaved, right + "qy")
    expect logbook_bytes() == damaged
  })
}

// Plays tower 2 and quits, and then takes away the logbook that it leaves.
fn logbook_after(typed: Str) -> List<u8> {
  quit(start("2", "Time 0:00"), typed + "q")
  contents = logbook_bytes()
  scenarios.remove_file(logbook_path)
  contents
}

// Writes into the file that's there, as cp does.
fn copy_over_logbook(contents: [u8]) {
  main_host().run_function(() => {
    file = io.open_to_write(logbook_path)
    file.resize(0)
    file.write_at(0, contents)
  })
}

test "her next move notices another logbook of the same size, and leaves it alone" with scenarios {
  set_time_limit(120s)
  scenarios.run(main.main, autostart: false, settings: on_machine, () => {
    (first, second) = (logbook_after(right.repeat(3)), logbook_after(left.repeat(3)))
    expect first.size == second.size
    scenarios.write_file(logbook_path, first)
    game = start("2", "Time 0:03")
    scenarios.wait(1s)
    copy_over_logbook(second)
    expect press(game, right, "Time 0:04").contains(unusable) and screen(game).contains(not_saved)
    press(game, right.repeat(9) + "ddddd q", quit_question)
    quit(game, "y")
    expect logbook_bytes() == second
    expect not screen(start("2", "Time 0:03")).contains(unusable)
  })
}

test "Q, Shift-N and L notice that the logbook has been removed" with scenarios {
  set_time_limit(120s)
  (key, words) = each(("q", quit_question), ("N", next_question), ("l", unusable))
  scenarios.run(main.main, autostart: false, settings: on_machine, () => {
    game = start("2", "Time 0:00")
    press(game, right.repeat(5), "Time 0:05")
    scenarios.remove_file(logbook_path)
    press(game, key, words)

    // No write failed, so even the move that she made last clears the warning.
    if key != "l" { press(game, "n", unusable) }
    expect not press(game, right, "Time 0:06").contains(unusable)
  })
}

test "a logbook that's copied, or put back just as it was, is still saved in" with scenarios {
  set_time_limit(120s)
  scenarios.run(main.main, autostart: false, settings: on_machine, () => {
    game = start("2", "Time 0:00")
    press(game, right.repeat(5), "Time 0:05")
    contents = logbook_bytes()
    path: Path = if each(false, true) { logbook_path } else { "copy" }
    main_host().run_function(() => io.save(path, contents))
    quit(game)
    _ = start("2", "Time 0:05")
  })
}

test "Enter on the page notices that the logbook has gone, and returns to her game" with scenarios {
  set_time_limit(120s)
  scenarios.run(main.main, autostart: false, settings: on_machine, () => {
    game = start("2", "Time 0:00")
    press(game, right.repeat(5) + "N" + right.repeat(2) + "l" + down, "Logbook")
    scenarios.remove_file(logbook_path)
    returned = press(game, "\r", unusable)
    expect ["Tower 3", "Time 0:02", not_saved].all(text => returned.contains(text))
  })
}

// The version before F wrote this, in tower 2: →×5 and Q, and then →, U, → and a kill.
const old_walk = "648a3be6 gavtYgKCOBROleCDsYkBnVyrAGXBXxjA4j7BXxjA4j7BXxjA4j7BXxjA4j7BXxjA4j4F\n"
  + "f104d46f gqUQry4CwzunwV8YwOI+BgA=\n"
  + "4d531b77 gqUQry4CwzunwH8PBgA=\n"
  + "ed22771f gqUQry4CwzunwV8YwOI+BwA=\n"

fn write_logbook(contents: Str) {
  main_host().run_function(() => io.make_folders("state/one-long-ladder"))
  scenarios.write_file(logbook_path, contents)
}

// Expects that this many undos lead to the first scene, which has this picture, and no more do.
fn expect_undos(game: HostProcess, count: Size, first: Str) {
  game.type_text("u".repeat(count))
  scenarios.wait(1s)
  expect screen(game).lines()[1..22] == first.lines()[1..22] and screen(game).contains("Undone")
  press(game, "u", "There's nothing to undo.")
}

test "a game that was saved before there was F is resumed, with every undo" with scenarios {
  scenarios.run(main.main, autostart: false, settings: on_machine, () => {
    first = start("2", "Time 0:00")
    home = screen(first)
    quit(first)
    write_logbook(old_walk)

    game = start("", carries_on)
    expect screen(game).contains("Tower 2") and screen(game).contains("Time 0:07")
    expect_undos(game, 6, home)
  })
}

// It wrote this too. The game in tower 4 has each of that version's moves, a slip and an undo.
const old_bests =
  "5b8a3552 gavtZAKCOBROlYMNYrGJXKsCARkKAuAEgjgUTpWDDWKxiVyrAwAZvwGDsYkBnVyrAHg8wV8YwOI+wV8"
    + "YwOI+wV8YwOI+wV8YwOI+wV8YwOI+wV8YwOI+wV8YwOI+wV8YwOI+wV8YwOI+wV8YwOI+wV8YwOI+wV8YwOI+wV8"
    + "YwOI+wV8YwBzjwV8YwBzjwV8YwBzjwV8YwNzdwV8YwOI+wV8YwOI+wV8YwOI+wV8YwOI+wV8YwOI+wV8YwOI+wV8"
    + "YwNzdwV8YwOI+wV8YwOI+wV8YwOI+wV8YwOI+wV8YwONswV8YwMPGwV8YwONswV8YwONswV8YwBzjwV8YwBzjwV8"
    + "YwBzjwV8YwONswV8YwBzjwV8YwONswV8YwBzjwV8YwBzjwV8YwOI+wV8YwONswV8YwOI+wV8YwONswV8YwBzjwV8"
    + "YwJI5wV8YwA07wV8YwJXAwV8YwBzjwV8YwOI+wV8YwNzdwV8YwC3DwV8YwOLPwV8YwHJHwV8YwE7MwV8YwHJHwV8"
    + "YwHJHwV8YwHJHwV8YwAV6wH8PGHY=\n"
    + "e3c59ee8 gqUQry4DwzunwV8YwOI+AQA=\n"
    + "20074ed4 gqUQry4DwEEn\n"

test "a logbook from before there was F has all of its games and bests" with scenarios {
  scenarios.run(main.main, autostart: false, settings: on_machine, () => {
    write_logbook(old_bests)
    game = start("4", carries_on)
    expect screen(game).contains("Time 1:58")
    expect press(game, "l", "Logbook").lines()[1..5] == [
      "Tower 3   under way at 0:01",
      "Tower 4   best 7:27 ★★★   under way at 1:58",
      "Tower 2   best 8:42 ★★☆ with hints",
      "",
    ]
  })
}

test "F is saved as one move, with its time" with scenarios {
  scenarios.run(main.main, autostart: false, settings: on_machine, () => {
    first = start("2", "Time 0:00")
    home = screen(first)
    leveled = press(first, right.repeat(9) + "Ry{left}{left}dddddzzzf", "Time 0:13")
    kill(first)

    game = start("2", carries_on)
    expect screen(game).lines()[..22] == leveled.lines()[..22]
    expect leveled.contains("She's carrying the ladder level.")
    press(game, "u", "She's carrying the ladder at 37°.")
    expect_undos(game, 10, home)
  })
}

test "a hint after F is saved too, and the finish counts all of F's time" with scenarios {
  set_time_limit(120s)
  scenarios.run(main.main, autostart: false, settings: on_machine, () => {
    first = start("2", "Time 0:00")
    press(first, "{left}{left}dddddzzzfh", "Hint: press ")
    kill(first)

    finished = press(start("2", carries_on), "u".repeat(11) + route_of(2), "Home in 8:55")
    expect finished.contains("★ ★ ☆") and finished.contains("with hints")
  })
}
