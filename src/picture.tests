// Reads the number back off the picture, for leans at many angles in real towers.
import /test/samples { to_last_safe_rung }
import ./scene { Move }
import ./script { play }

// What's on the screen, by column and then by row from the top.
type Screen { corner: Spot, cells: Map<(Int, Int), (Char, Color)> }

const screen_rows = 30

fn Screen.of(generated: Ruin, scene: Scene) -> Screen {
  var frame = Frame.new((80, screen_rows)), cells = Map<(Int, Int), (Char, Color)>()
  draw(edit frame, generated, scene, :nothing)
  for row, runs in frame.runs() {
    var column = 0
    for run in runs {
      for char in run.text.chars {
        if char != ' ' { cells[(column, row)] = (char, run.style.color) }
        column += 1
      }
    }
  }

  Screen { corner: camera(generated, scene.spot(), 40, screen_rows), cells }
}

// Finds the cell that's `along` rungs up a leaning ladder and `out` blocks from its upper side.
fn Screen.cell_at(self, ladder: Ladder, along: F64, out: F64) -> (Int, Int) {
  (foot, top) = (ladder.foot(), ladder.top())
  (cos, sin) = (F64(top.x - foot.x) / 22100.0, F64(top.y - foot.y) / 22100.0)
  x = F64(foot.x) / 2210.0 + cos * along - out * if cos > 0.0 { sin } else { -sin }
  y = F64(foot.y) / 2210.0 + sin * along + out * cos.abs()
  column = (2.0 * x).floor().to_int_clamped(-999, 999) - 2 * @corner.column
  (column, screen_rows - 1 - (y.floor().to_int_clamped(-999, 999) - @corner.row))
}

// Returns the color of the ladder's dots in a cell, unless something else is drawn over them.
fn Screen.dots_at(self, cell: (Int, Int)) -> Color? {
  (char, color) = try @cells.get(cell)
  if char is '\u{2801}'..='\u{28ff}' and color != wood_color { color } else { none }
}

// Checks the digit and each rung's color, and returns what it could see of them.
fn expect_shown(generated: Ruin, scene: Scene, ladder: Ladder, lean: Lean) -> Set<Text> {
  (screen, highest) = (Screen.of(generated, scene), scene.highest_rung(lean))
  kind = if scene.lean() is none { "preview" } else { "ladder" }
  var seen = Set<Text>()
  for (_, row), (char, color) in screen.cells {
    if not char.is_digit() { continue }
    expect "{char}" == "{highest}" and row == screen.cell_at(ladder, F64(highest), 0.0).1
    expect color == if highest == lean.top { safe_color } else { danger_color }
    _ = seen.add("{kind} digit")
  }

  // A preview has no rungs, but has a dot just past each one and another before the next.
  (past, out, gap) = if scene.lean() is none { (0.25, 0.0, 0.5) } else { (0.0, 0.25, 1.0) }
  for rung in 1..=lean.top {
    cell = screen.cell_at(ladder, F64(rung) + past, out)
    color = screen.dots_at(cell) else continue

    // A cell has one color, so the last rung that holds is red if it shares with one that doesn't.
    is_shared = cell == screen.cell_at(ladder, F64(rung) + past + gap, out)
    is_green = highest == lean.top or rung < highest or (rung == highest and not is_shared)
    expect color == if is_green { safe_color } else { danger_color }
    if highest < lean.top and rung == highest and is_green { _ = seen.add("{kind} last green") }
    if rung == highest + 1 { _ = seen.add("{kind} first red") }
  }

  seen
}

// Returns the scenes where the route leans the ladder, and those a swing or two away from them.
fn about_to_lean(generated: Ruin) -> List<Scene> {
  var scene = Scene.new(generated.tower), found = List<Scene>()
  for move in generated.route {
    if move is :set_down_or_pick_up and scene.preview(generated.tower)?.lean is not none {
      found.push(scene)
      for swing in [Move.swing_clockwise, :swing_anticlockwise] {
        var swung = scene
        for _ in 0..2 {
          _ = swung.act(generated.tower, swing) catch _ { break }
          found.push(swung)
        }
      }
    }

    _ = scene.act(generated.tower, move)
  }

  found
}

test "the picture's digit is the number, and the rungs are green up to it and red above" {
  set_time_limit(120s)
  generated = ruin.generate(u64(each(0..3)))
  var seen = Set<Text>()
  for carrying in about_to_lean(generated) {
    rest = carrying.preview(generated.tower) else continue
    lean = rest.lean else continue
    seen.add_all(expect_shown(generated, carrying, rest.ladder, lean))

    // She sets it down, and then adds sandbags for as long as she can.
    var scene = copy carrying
    for move in [Move.set_down_or_pick_up, :drop_bag, :drop_bag] {
      _ = scene.act(generated.tower, move) catch _ { break }
      seen.add_all(expect_shown(generated, scene, scene.ladder, lean))
    }
  }

  for kind in ["preview", "ladder"] {
    for part in ["digit", "last green", "first red"] { expect seen.has("{kind} {part}") }
  }
}

test "the digit and the colors are still there after a slip that doesn't move the ladder" {
  generated = ruin.generate(4)
  var scene = play(generated.tower, "{to_last_safe_rung} ↑")
  :empty_handed(_, some(lean)) = scene.stance else panic("she isn't beside a leaning ladder")
  landed = expect_shown(generated, scene, scene.ladder, lean)
  expect landed == Set.of(["ladder digit", "ladder last green"])

  // She has landed in front of the rung that threw her, so it's seen once she steps aside.
  _ = scene.act(generated.tower, :walk_right)
  expect expect_shown(generated, scene, scene.ladder, lean).has("ladder first red")
}

test "the safe color is green, and the dangerous one is red" {
  expect safe_color is :rgb(red, green, blue) and green > max(red, blue)
  expect danger_color is :rgb(red, green, blue) and red > max(green, blue)
}
