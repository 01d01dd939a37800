// How to play.
import extra/term_ui as ui
import extra/tui { Run, Style }
import ./scenery
import ./tower { Floor }

pub const width = 76

const story = """
  Reach the weathervane, and then carry the ladder back to your cart.
  A steep ladder holds higher than a shallow one. So does one on a rough
  floor, or with sandbags on its foot. A sandbag stays where you put it,
  and you'll want it there again on the way down.
  """

const controls = """
  ← →      walk                 Z X      swing the ladder
  ↑ ↓      climb a rung         W A S D  slide it through your hands
  F        level it, at a second for each Z or X that it saves
  Space    lean it, lay it flat or pick it up
  B G      put a sandbag on its foot, or gather one
  U        undo                 H        hint
  Shift-R  start over           Shift-N  the next tower
  L        the logbook of saved games and best times
  """

const costs = """
  A move other than F takes a second, and a slip a minute. After a hint, a
  game earns two stars at most, and any finish without hints beats it.
  Esc closes this.
  """

fn floor_samples() -> List<Run> {
  var runs: List<Run> = [Run { text: "Best to worst:" }]
  for floor in Floor.all {
    (color, background) = scenery.colors_of(floor)
    runs.push(Run { text: " " })
    runs.push(Run { text: scenery.pattern(floor), style: Style { color, background } })
    runs.push(Run { text: " {floor.name} " })
  }

  runs
}

pub fn show() {
  ui.dialog("help", "One Long Ladder", width: :fixed(width), gap: 1, () => {
    ui.text(story)
    ui.styled_text(floor_samples())
    ui.text(controls)
    ui.text(costs)
  })
}
