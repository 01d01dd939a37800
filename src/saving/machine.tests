// Runs whole copies of the program, on a simulated machine.
import io
import extra/tui
import server/scenarios { HostProcess, becomes_true, main_host, start_command }
import /src/main
import /src/screen { scene_rows }
import /test/typing { typed }

pub const logbook_folder = "state/one-long-ladder"
pub const logbook_path = "state/one-long-ladder/logbook"
const usual_settings: [Str] = ["XDG_STATE_HOME=state", "HOME=home"]

// The machine has no logbook at first. A test that calls this has to be `with scenarios`.
pub fn on_new_machine(settings: [Str] = usual_settings, test_body: fn()) {
  scenarios.run(main.main, autostart: false, settings: settings, test_body)
}

pub fn screen_of(game: HostProcess) -> Text {
  var pane = tui.Pane.new(80, 24, 0)
  _ = pane.push(game.terminal_output().bytes)
  pane.frame(0).text()
}

// Types the keys, waits for the screen to show the text, and returns the screen.
pub fn press(game: HostProcess, keys: Str, expected: Str) -> ignorable Text {
  game.type_text(typed(keys))
  _ = becomes_true(1s, () => screen_of(game).contains(expected))
  shown = screen_of(game)
  expect shown.contains(expected)
  shown
}

// `tower` is the command line, which may be empty.
pub fn start(tower: Str, expected: Str) -> HostProcess {
  game = start_command(tower, has_terminal: true)
  press(game, "", expected)
  game
}

pub fn quit(game: HostProcess, keys: Str = "Q") {
  game.type_text(typed(keys))
  expect game.wait_for_exit(1s) == 0
}

pub fn kill(game: HostProcess) {
  game.signal(:kill)
  expect game.wait_for_exit(1s) is not none
}

// Expects that this many undos lead back to the scene on the first screen, and no more do.
pub fn expect_undos(game: HostProcess, count: Size, first: Str) {
  game.type_text(typed("U×{count}"))
  scenarios.wait(1s)
  expect scene_rows(screen_of(game)) == scene_rows(first) and screen_of(game).contains("Undone")
  press(game, "U", "There's nothing to undo.")
}

pub fn logbook_bytes() -> List<u8> {
  scenarios.read_file_bytes(logbook_path) else panic("there's no logbook")
}

pub fn write_logbook(contents: [u8]) {
  main_host().run_function(() => io.make_folders(logbook_folder))
  scenarios.write_file(logbook_path, contents)
}

pub fn zero_logbook(first: Size, last: Size) {
  var contents = logbook_bytes()
  for at in first..=last { contents[at] = 0 }
  scenarios.write_file(logbook_path, contents)
}
