// The masonry: a grid of square blocks, with row 0 at the bottom.

// `grip` is the coefficient of friction under a ladder's foot, in hundredths.
pub table Floor | grip: Int {
  rubble        | 85
  stone         | 55
  boards        | 40
  moss          | 22
  ice           | 14
}

pub data Spot { column: Int, row: Int }

pub fn Spot.step(self, columns: Int, rows: Int) -> Spot {
  Spot { column: @column + columns, row: @row + rows }
}

// The steeplejack is one block wide, and this many tall.
pub const body_height = 3

pub type Tower {
  pub readonly width: Int,
  pub readonly height: Int,
  // Row by row from the bottom. A block is known by what its top is like, and none is open air.
  blocks: List<Floor?>,
  pub home: Spot,
  pub vane: Spot,
}
  claim @width > 0 and @height > 0 and @blocks.size == @width * @height

// Returns a tower that's all open air, on top of the bedrock.
pub fn Tower.new(width: Int, height: Int) -> Tower {
  require width > 0, height > 0

  corner = Spot { column: 0, row: 0 }
  Tower { width, height, blocks: List.filled(width * height, none), home: corner, vane: corner }
}

pub fn Tower.set(edit self, spot: Spot, block: Floor?) {
  require 0 <= spot.column < @width, 0 <= spot.row < @height

  @blocks[spot.row * @width + spot.column] = block
}

// The ladder can reach past the grid. There's bedrock below it and sky above, and the outermost
// columns run on to each side.
pub spec fn Tower.block_at(self, column: Int, row: Int) -> Floor? {
  opaque
  if row < 0 { return :stone }
  if row >= @height { return none }
  @blocks.get(row * @width + max(0, min(column, @width - 1))) else none
}

// Says that with her feet in this block, she's inside the world and no part of her is in stone.
pub spec fn Tower.fits_her(self, column: Int, row: Int) -> Bool {
  0 <= column < @width
    and @block_at(column, row) is none
    and @block_at(column, row + 1) is none
    and @block_at(column, row + 2) is none
}

// Says that she fits here, and has masonry under her feet.
pub spec fn Tower.bears_her(self, spot: Spot) -> Bool {
  @fits_her(spot.column, spot.row) and @block_at(spot.column, spot.row - 1) is not none
}

pub fn Tower.block(self, spot: Spot) -> Floor? {
  claim result == @block_at(spot.column, spot.row)

  if spot.row < 0 { return :stone }
  if spot.row >= @height { return none }
  @blocks[spot.row * @width + spot.column.clamp(0, @width - 1)]
}

pub fn Tower.is_solid(self, spot: Spot) -> Bool {
  // The claims about masonry call this too, so it needs a claim of its own.
  claim result == (@block_at(spot.column, spot.row) is not none)

  @block(spot) is not none
}

pub fn Tower.floor_under(self, spot: Spot) -> Floor? { @block(spot.step(0, -1)) }

// Returns whether her body fits with her feet in `spot`.
pub fn Tower.has_room_at(self, spot: Spot) -> Bool {
  claim result == @fits_her(spot.column, spot.row)

  0 <= spot.column < @width and every up in 0..body_height { not @is_solid(spot.step(0, up)) }
}

pub fn Tower.can_stand_at(self, spot: Spot) -> Bool {
  claim result == @bears_her(spot)

  @floor_under(spot) is not none and @has_room_at(spot)
}
