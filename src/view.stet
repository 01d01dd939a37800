// What the screen shows.
import extra/term_ui as ui
import extra/tui { Frame, Run, Style }
import ./app { App }
import ./controls
import ./help
import ./page
import ./picture
import ./status
import ./unsaved_label

pub const pose_time = 35ms

// A timer fires only after the keys that have come, so this needn't be a wait that she'd notice.
pub const catch_up_time = 1ms

const notice_width = 36
const notice_style = Style { color: :black, background: :yellow, bold: true }

// These fill 80 columns with one space between them, so the keys are told apart by brightness.
const key_names: [(Str, Str)] = [
  ("←→↑↓", "move"),
  ("ZX", "swing"),
  ("WASD", "slide"),
  ("Space", "set/lift"),
  ("BG", "bags"),
  ("U", "undo"),
  ("L", "log"),
  ("?", "help"),
  ("Q", "quit"),
]

// This runs again after every key or timer, so the state is only changed inside a handler.
pub fn show(edit state: App) {
  if state.selected_row is some(row) {
    page.show(state, row)
  } else {
    show_game(state)
    run_timers(edit state)
  }

  ui.intercept_keys(event => controls.take_event(edit state, event))
  if state.has_quit { ui.quit() }
  if state.is_showing_help { help.show() }
}

fn show_game(state: App) {
  ui.styled_text(status.heading(state.game), wraps: false)
  show_picture(state)
  line(status.ladder_line(state))
  ui.styled_text(status.message(state), wraps: false)
  line(key_line())
}

fn run_timers(edit state: App) {
  if state.effect() is :falling(_, _) and ui.every("fall", pose_time) { state.tick() }
  if state.next_presses > 0 and ui.every("catch up", catch_up_time) { state.catch_up() }
}

fn show_picture(state: App) {
  if state.keeper.is_saving() {
    ui.canvas((edit frame) => draw_picture(edit frame, state))
  } else {
    unsaved_label.show_over((edit frame) => draw_picture(edit frame, state))
  }
}

fn draw_picture(edit frame: Frame, state: App) {
  picture.draw(edit frame, state.game.ruin, state.game.scene, state.effect())
  if state.game.is_finished() { put_notice(edit frame, status.report(state)) }
}

fn key_line() -> List<Run> {
  key_names.flat_map(((key, action)) => [
    Run { text: key },
    Run { text: " {action} ", style: Style { dim: true } },
  ])
}

fn put_notice(edit frame: Frame, lines: [Text]) {
  left = (frame.columns - notice_width) / 2
  for row in 0..lines.size + 2 {
    frame.put(left, row + 2, " ".repeat(notice_width), notice_style)
  }

  for row, text in lines {
    frame.put((frame.columns - text.char_count()) / 2, row + 3, text, notice_style)
  }
}

fn line(runs: [Run]) {
  ui.canvas(height: :fixed(1), (edit frame) => frame.put_row(0, 0, runs))
}
