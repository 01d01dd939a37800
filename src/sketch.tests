// Builds towers for tests from pictures.
import ./tower { Floor, Spot, Tower }

table block_for(char: Char) -> Floor? {
  '#'  => :stone
  '%'  => :rubble
  '='  => :boards
  'm'  => :moss
  'i'  => :ice
  else => none
}

// H marks her home and V the weathervane. Any other character that isn't a block is air.
pub fn tower_of(picture: Str) -> Tower {
  lines = picture.lines()
  var tower = Tower.new(lines[0].size, lines.size)
  for from_top, line in lines {
    for column, char in line.char_list() {
      spot = Spot { column, row: lines.size - 1 - from_top }
      tower.set(spot, block_for(char))
      if char == 'H' { tower.home = spot }
      if char == 'V' { tower.vane = spot }
    }
  }

  tower
}

pub fn at(column: Int, row: Int) -> Spot { Spot { column, row } }
