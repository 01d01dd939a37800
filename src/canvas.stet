// A window on the world, in terminal cells. A block is two cells wide and one tall, so it looks
// square, and Braille characters divide it into four dots each way.
import extra/tui { Color, Frame, Style }
import ./tower { Spot }

pub const dots_per_block = 4

data Cell {
  char: Char = ' ',
  color: Color = :usual,
  background: Color = :usual,
  is_masonry: Bool = false,
}

pub fn is_dots(char: Char) -> Bool { char is '\u{2800}'..='\u{28ff}' }

// `corner` is the block at the bottom left.
pub type Canvas { corner: Spot, columns: Size, rows: Size, cells: List<Cell> }

pub fn Canvas.new(corner: Spot, columns: Size, rows: Size) -> Canvas {
  Canvas { corner, columns, rows, cells: List.filled(columns * rows, Cell {}) }
}

pub fn Canvas.visible_blocks(self) -> List<Spot> {
  across = @columns.ceil_div(2)
  List.filled_by(across * @rows, index => @corner.step(index % across, index / across))
}

// Finds the cell that's `shift` cells to the right of a block's left half, if it's in view.
fn Canvas.index_of(self, spot: Spot, shift: Int) -> Size? {
  column = (spot.column - @corner.column) * 2 + shift
  row = @rows - 1 - (spot.row - @corner.row)
  if 0 <= column < @columns and 0 <= row < @rows { row * @columns + column } else { none }
}

pub fn Canvas.paint_air(edit self, spot: Spot, background: Color) {
  for shift in 0..2 {
    if @index_of(spot, shift) is some(index) { @cells[index] = Cell { background } }
  }
}

// Nothing is drawn over masonry, except more of it.
pub fn Canvas.paint_masonry(edit self, spot: Spot, text: Str, color: Color, background: Color) {
  for shift, char in text.char_list() {
    index = @index_of(spot, shift) else continue
    @cells[index] = Cell { char, color, background, is_masonry: true }
  }
}

// Writes over the air from a block's left half, or `shift` cells from there. Spaces are
// see-through.
pub fn Canvas.write(edit self, spot: Spot, text: Str, color: Color, shift: Int = 0) {
  for position, char in text.char_list() {
    index = @index_of(spot, shift + position) else continue
    if char != ' ' and not @cells[index].is_masonry {
      @cells[index] = Cell { ..@cells[index], char, color }
    }
  }
}

const blank_braille = 0x2800

// The bits of a Braille character, by column and then by row from the bottom.
const braille_bits = [[0x40, 0x04, 0x02, 0x01], [0x80, 0x20, 0x10, 0x08]]

// Adds the dot that's at a point, whose coordinates are in blocks. A cell has the color of its
// last.
pub fn Canvas.dot(edit self, x: F64, y: F64, color: Color) {
  (across, up) = (dot_at(x), dot_at(y))
  spot = Spot { column: across.floor_div(dots_per_block), row: up.floor_div(dots_per_block) }
  index = @index_of(spot, across.floor_mod(dots_per_block) / 2) else return
  edit cell = @cells[index]
  if cell.is_masonry { return }
  earlier = if is_dots(cell.char) { Int(cell.char) } else { blank_braille }
  code = earlier | braille_bits[across.floor_mod(2)][up.floor_mod(dots_per_block)]
  cell.char = Char.of(u32(code)) else panic("every Braille pattern is a character")
  cell.color = color
}

fn dot_at(blocks: F64) -> Int {
  (blocks * F64(dots_per_block)).floor().to_int() else panic("everything is near the tower")
}

pub fn Canvas.copy_to(self, edit frame: Frame) {
  for index, cell in @cells {
    style = Style { color: cell.color, background: cell.background }
    frame.put(index % @columns, index / @columns, "{cell.char}", style)
  }
}

test "dots gather in their cells, and stay out of masonry" {
  var canvas = Canvas.new(Spot { column: 10, row: 5 }, 6, 2), frame = Frame.new((6, 2))
  canvas.paint_masonry(Spot { column: 12, row: 6 }, "##", :white, :usual)
  for dot in 0..20 {
    canvas.dot(10.0 + F64(dot) / 4.0, 5.0 + F64(dot) / 4.0, :white)
  }

  canvas.write(Spot { column: 11, row: 6 }, "a bcdefg", :white, shift: -2)
  canvas.copy_to(edit frame)
  expect frame.text().lines() == ["a bc##", "⡠⠊"]
}
