// Draws what never moves: the sky, the masonry, her cart and the weathervane.
import random
import extra/tui { Color }
import ./canvas { Canvas }
import ./ruin { Ruin, ground_row, left_wall, right_wall }
import ./tower { Floor, Spot }

const cart_color: Color = :rgb(190, 150, 110)

pub data Shade { red: Int, green: Int, blue: Int }

pub fn Shade.color(self, lighter: Int = 0) -> Color {
  :rgb(channel(@red + lighter), channel(@green + lighter), channel(@blue + lighter))
}

fn channel(value: Int) -> u8 { u8(value.clamp(0, 255)) }

// Each floor has its own pattern too, for a terminal with no colors.
pub table pattern(floor: Floor) -> Str {
  :rubble => "%%"
  :stone  => "▓▓"
  :boards => "══"
  :moss   => "\"\""
  :ice    => "~~"
}

pub table shade(floor: Floor) -> Shade {
  :rubble => Shade { red: 150, green: 105, blue: 85 }
  :stone  => Shade { red: 128, green: 124, blue: 118 }
  :boards => Shade { red: 135, green: 95, blue: 45 }
  :moss   => Shade { red: 60, green: 125, blue: 55 }
  :ice    => Shade { red: 110, green: 175, blue: 215 }
}

// Returns the color of a floor's pattern and the color behind it.
pub fn colors_of(floor: Floor, lighter: Int = 0) -> (Color, Color) {
  if floor is :stone {
    return (shade(floor).color(lighter), shade(floor).color(lighter - 35))
  }

  (shade(floor).color(lighter + 70), shade(floor).color(lighter))
}

// Returns a number below 100 that's fixed for this place in this ruin.
fn speckle(ruin: Ruin, column: Int, row: Int) -> Int {
  var rng = random.stream(ruin.seed, column * 1000 + row)
  rng.below(100)
}

// The same for a stone that's two blocks long, in courses that overlap.
fn brick_speckle(ruin: Ruin, spot: Spot) -> Int {
  speckle(ruin, (spot.column + spot.row).floor_div(2) + 500, spot.row)
}

// The far wall of the tower, which is broken off above the roof and has tall windows.
fn has_wall_behind(ruin: Ruin, spot: Spot) -> Bool {
  if spot.row < ground_row { return true }
  is_window = (spot.column - left_wall) % 9 == 5 and (spot.row - ground_row) % 8 is 3..=5
  left_wall < spot.column < right_wall
    and spot.row < ruin.roof_row + speckle(ruin, spot.column / 3, -1) / 25
    and not is_window
}

// Dusk, from violet at the horizon to dark blue.
fn sky(row: Int) -> Color {
  glow = max(0, 40 - row)
  Shade { red: 14 + glow, green: 22 + glow / 3, blue: 58 + glow / 2 }.color()
}

fn draw_block(edit canvas: Canvas, ruin: Ruin, spot: Spot) {
  luck = speckle(ruin, spot.column, spot.row)
  if ruin.tower.block(spot) is some(floor) {
    depth = max(0, ground_row - 1 - spot.row)
    (color, background) = colors_of(floor, brick_speckle(ruin, spot) / 4 - 12 - min(depth, 3) * 18)
    canvas.paint_masonry(spot, pattern(floor), color, background)
  } else if has_wall_behind(ruin, spot) {
    canvas.paint_air(
      spot,
      Shade { red: 24, green: 23, blue: 25 }.color(brick_speckle(ruin, spot) / 9),
    )
    if luck < 14 and ruin.tower.is_solid(spot.step(0, 1)) {
      canvas.write(spot, "¦'", shade(:moss).color(-20))
    }
  } else {
    canvas.paint_air(spot, sky(spot.row))
    if luck < 3 and spot.row > ground_row + 6 { canvas.write(spot, "·", :rgb(170, 175, 205)) }
    if luck < 40 and spot.row == ground_row {
      canvas.write(spot, ",", shade(:moss).color(), shift: luck % 2)
    }
  }
}

// Draws a picture whose last line is level with `base`, and is centered on it.
fn draw_prop(edit canvas: Canvas, base: Spot, lines: [Str], color: Color) {
  for index, line in lines {
    canvas.write(
      base.step(0, lines.size - 1 - index),
      line,
      color,
      shift: 1 - line.char_count() / 2,
    )
  }
}

pub fn draw(edit canvas: Canvas, ruin: Ruin, has_reached_vane: Bool) {
  for spot in canvas.visible_blocks() { draw_block(edit canvas, ruin, spot) }

  cart = ["▙▄▄▄▄▟──", " O  O   "]
  draw_prop(edit canvas, ruin.tower.home.step(-3, 0), cart, cart_color)
  draw_prop(edit canvas, ruin.tower.home.step(0, 3), ["HOME", " \\/ "], cart_color)

  // She sets it straight when she gets there.
  vane = if has_reached_vane {
    ["   ★    ", "»──┼──► ", " W─┼─E  ", "   │    "]
  } else {
    ["»─╮     ", "  ╰┬──► ", " W─┼─E  ", "   │    "]
  }

  draw_prop(edit canvas, ruin.tower.vane, vane, :rgb(255, 215, 90))
}

test "the floors can be told apart with no colors" {
  expect Set.of(Floor.all.map(floor => Text(pattern(floor)))).size == Floor.all.size
}

test "the masonry is drawn where it is, and nothing else looks like it" {
  generated = ruin.generate(0)
  (width, height) = (generated.tower.width, generated.tower.height)
  var view = Canvas.new(Spot { column: 0, row: 0 }, 2 * width, height)
  var frame = tui.Frame.new((2 * width, height))
  draw(edit view, generated, false)
  view.copy_to(edit frame)
  for from_top, line in frame.text().lines() {
    for column, cells in line.char_list().chunks(2).list() {
      block = generated.tower.block(Spot { column, row: height - 1 - from_top })
      expect Floor.all.first_where(floor => pattern(floor).char_list() == cells) == block
    }
  }
}
