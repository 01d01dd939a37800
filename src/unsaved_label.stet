// `Not saved`, which stays at the top right for as long as a run is unsaved.
import extra/term_ui as ui
import extra/tui { Frame, Run, Style }
import ./canvas { is_dots }
import ./help

const label = Run {
  text: "Not saved",
  style: Style { color: :black, background: :yellow, bold: true },
}

// At 80 columns the help leaves this many on each side, so it covers all of the label.
const margin = (80 - help.width) / 2

// Shows a picture with the label in its top row. With no room for one, the label covers the end of
// the heading.
pub fn show_over(draw_picture: fn(edit Frame)) {
  ui.with_size((_, rows) => if rows == 0 {
    ui.overlay(:top_right, () => ui.styled_text([label]))
  } else {
    ui.canvas((edit frame) => {
      draw_picture(edit frame)
      frame.put(clear_column(frame) else 0, 0, label.text, label.style)
    })
  })
}

// Finds the last place in the top row that's clear of the ladder's dots. She's never that high up.
fn clear_column(picture: Frame) -> Size? {
  var top = Frame.new((picture.columns, 1))
  top.put_frame(0, 0, picture)
  (cells, width) =
    (top.text().trim_suffix("\n").pad_end(picture.columns).char_list(), label.text.size)
  for column in reverse 0..=picture.columns - margin - width {
    if not cells[column..column + width].any(is_dots) { return column }
  }

  none
}
