// Draws the steeplejack and her things over the scenery, and follows her with the camera.
import extra/tui { Color, Frame }
import ./canvas { Canvas, dots_per_block }
import ./footing { Rung }
import ./geometry { Point, block_size, direction, upright }
import ./handling { Lean }
import ./ladder { Ladder }
import ./ruin { Ruin, left_wall, right_wall }
import ./scene { Scene }
import ./scenery
import ./tower { Spot }

pub const safe_color: Color = :rgb(110, 235, 110)
pub const danger_color: Color = :rgb(255, 95, 80)
const wood_color: Color = :rgb(245, 200, 120)
const bag_color: Color = :rgb(215, 190, 140)

// What the last key did, beyond the scene that it left.
pub type Effect =
  | nothing
  | bump(Spot)             // The ladder would have hit this block.
  | falling(Spot, Ladder)  // She and the ladder are here, partway through a slip.

// Returns the block at the bottom left. The tower stays still for as long as she's well in view.
fn camera(ruin: Ruin, her: Spot, across: Int, rows: Int) -> Spot {
  centered = (left_wall + right_wall + 1 - across).floor_div(2)
  margin = if across > right_wall - left_wall { 8 } else { across / 2 }
  following = centered.clamp(her.column - max(margin, across - margin), her.column - margin)
  column = min(following, max(centered, right_wall + 2 - across))
  row = max(min(0, her.row - 1), min(her.row - (rows - 2) / 2, ruin.tower.vane.row + 7 - rows))
  Spot { column, row }
}

fn in_blocks(point: Point) -> (F64, F64) {
  (F64(point.x) / F64(block_size), F64(point.y) / F64(block_size))
}

// Adds the dot that's `along` rungs up the ladder and `out` blocks above it.
fn ladder_dot(edit canvas: Canvas, ladder: Ladder, along: F64, out: F64, color: Color) {
  (x, y) = in_blocks(ladder.foot())
  (cos, sin) = in_blocks(direction(ladder.tilt()))
  above = if ladder.tilt() == upright { out - 0.25 } else if cos > 0.0 { out } else { -out }
  canvas.dot(x + cos * along - sin * above, y + sin * along + cos * above, color)
}

// The ladder's true line is its lower rail. `limits` has the highest rung that holds, and the top.
fn draw_ladder(edit canvas: Canvas, ladder: Ladder, limits: (Rung, Rung)?) {
  step = direction(ladder.tilt())

  // There's one dot for each row or column of dots that a rail crosses.
  dots = 10 * dots_per_block * max(step.x.abs(), step.y) / block_size
  for dot in 0..dots {
    along = (F64(dot) + 0.5) * 10.0 / F64(dots)
    for out in [0.0, 0.5] {
      ladder_dot(edit canvas, ladder, along, out, color_at(along, limits))
    }
  }

  for rung in 1..=9 {
    ladder_dot(edit canvas, ladder, F64(rung), 0.25, color_at(F64(rung), limits))
  }
}

fn color_at(along: F64, limits: (Rung, Rung)?) -> Color {
  // A rung below the ledge is green if it holds, and red if it doesn't.
  claim if limits is some((highest, top)) {
    every rung in 1..=top {
      if along == F64(rung) {
        result == if rung <= highest { safe_color } else { danger_color }
      }
    }
  }

  (highest, top) = limits else return wood_color
  if highest == top or along < F64(highest) + 0.5 { safe_color } else { danger_color }
}

// Shows where the ladder would rest, as a dotted line.
fn draw_preview(edit canvas: Canvas, ladder: Ladder, limits: (Rung, Rung)?) {
  for half in 0..20 {
    along = (F64(half) + 0.5) / 2.0
    ladder_dot(edit canvas, ladder, along, 0.0, color_at(along, limits))
  }
}

fn limits_of(scene: Scene, lean: Lean) -> (Rung, Rung) { (scene.highest_rung(lean), lean.top) }

// Points at the block that the foot is on, and writes the number beside its rung.
fn mark_lean(edit canvas: Canvas, scene: Scene, ladder: Ladder, lean: Lean) {
  claim before Canvas.write(text: text) { text == "{scene.highest_rung(lean)}" }

  highest = scene.highest_rung(lean)
  color = if highest == lean.top { safe_color } else { danger_color }
  (_, background) = scenery.colors_of(lean.floor)
  canvas.paint_masonry(lean.foot.step(0, -1), "/\\", :rgb(255, 255, 255), background)
  rung = handling.spot_of(handling.rung_point(ladder, highest))
  canvas.write(rung, "{highest}", color, shift: if ladder.tilt() < upright { -4 } else { 5 })
}

// `shown` is where the ladder is drawn, which during a slip isn't yet where the scene has it.
fn draw_ladder_and_lean(edit canvas: Canvas, ruin: Ruin, scene: Scene, shown: Ladder) {
  if scene.lean() is some(lean) {
    draw_ladder(edit canvas, shown, limits_of(scene, lean))
    mark_lean(edit canvas, scene, scene.ladder, lean)
  } else if scene.preview(ruin.tower) is some(rest) and rest.lean is some(lean) {
    draw_preview(edit canvas, rest.ladder, limits_of(scene, lean))
    draw_ladder(edit canvas, shown, none)
    mark_lean(edit canvas, scene, rest.ladder, lean)
  } else {
    draw_ladder(edit canvas, shown, none)
  }
}

fn draw_her(edit canvas: Canvas, spot: Spot, is_falling: Bool) {
  legs = if (spot.column + spot.row) % 2 == 0 { "▞▚" } else { "▐▌" }
  canvas.write(spot.step(0, 2), if is_falling { "▚▞" } else { "▗▖" }, :rgb(255, 210, 170))
  canvas.write(spot.step(0, 1), "▜▛", :rgb(235, 70, 90))
  canvas.write(spot, legs, :rgb(120, 160, 255))
}

table pile(bags: Int) -> Str {
  1    => "▂▂"
  2    => "▄▄"
  else => "▆▆"
}

pub fn draw(edit frame: Frame, ruin: Ruin, scene: Scene, effect: Effect) {
  (her, shown) = if effect is :falling(spot, pose) {
    (spot, pose)
  } else {
    (scene.spot(), scene.ladder)
  }

  var view = Canvas.new(camera(ruin, her, frame.columns / 2, frame.rows), frame.columns, frame.rows)
  scenery.draw(edit view, ruin, scene.has_reached_vane)

  draw_ladder_and_lean(edit view, ruin, scene, shown)
  draw_her(edit view, her, effect is :falling(_, _))
  for bag in scene.bags {
    if bag is some(spot) { view.write(spot, pile(scene.bags_at(spot)), bag_color) }
  }

  if effect is :bump(block) {
    view.paint_masonry(block, "><", :rgb(255, 255, 255), :rgb(210, 50, 40))
  }

  view.copy_to(edit frame)
}

test "the camera keeps all of her in view" {
  generated = ruin.generate(0)
  (across, rows) = (each(4, 11, 37, 40, 100), each(4, 9, 20, 60))
  for column in 0..=right_wall {
    for row in 1..=generated.tower.vane.row {
      corner = camera(generated, Spot { column, row }, across, rows)
      expect corner.column <= column < corner.column + across
      expect corner.row <= row and row + 2 < corner.row + rows
    }
  }
}
