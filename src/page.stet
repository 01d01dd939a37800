// The logbook's page, which takes the whole screen.
import extra/term_ui as ui
import extra/tui { Style }
import ./app { App }
import ./logbook { Logbook }
import ./status { clock }

const key_line = "↑↓ select  Enter open  Esc close"

pub fn show(state: App, selected: Size) {
  logbook = state.keeper.logbook() else panic("the page only opens on a logbook")
  towers = logbook.towers()
  ui.label("Logbook", style: Style { color: :yellow, bold: true })
  if towers.is_empty() {
    ui.label("Nothing in the logbook yet.")
    ui.spacer()
  } else {
    _ = ui.list("towers", towers.size, selected, at => ui.label(row(logbook, towers[at])))
  }

  ui.label(key_line, style: Style { dim: true })
}

fn row(logbook: Logbook, tower: u64) -> Text {
  var text = "Tower {tower}"
  if logbook.best(tower) is some(best) {
    text.add("   best {clock(best.seconds)} {"★".repeat(best.stars)}{"☆".repeat(3 - best.stars)}")
    if best.is_hinted { text.add(" with hints") }
  }

  if logbook.game(tower) is some(game) { text.add("   under way at {clock(game.seconds)}") }
  text
}
