// Finds the masonry in a convex region of the plane.
//
// The claims are about every point whose coordinates are fractions, however fine. They'd be no use
// if they only covered sample points, since a corner could slip between two of those.
import ./geometry { Point, block_size }
import ./tower { Spot, Tower }

// The point (x / scale, y / scale).
pub spec data Exact { x: Int, y: Int, scale: Int }

// A block includes its sides and its underside, so that nothing can slide along a joint. It leaves
// out its top, which the ladder may rest on.
pub spec fn is_in_block(point: Exact, spot: Spot) -> Bool {
  left = spot.column * block_size
  bottom = spot.row * block_size
  point.scale > 0
    and left * point.scale <= point.x <= (left + block_size) * point.scale
    and bottom * point.scale <= point.y < (bottom + block_size) * point.scale
}

pub spec fn is_in_masonry(point: Exact, tower: Tower) -> Bool {
  any spot: Spot { is_in_block(point, spot) and tower.is_solid(spot) }
}

// The points whose dot product with `outward` is at most `limit`.
pub data Side { outward: Point, limit: Int }

pub data Disc { center: Point, radius: Int }

// The points that are in the box from `low` to `high`, inside every side, and in the disc.
pub data Region { low: Point, high: Point, sides: [Side; 4], disc: Disc? }

pub spec fn is_inside(point: Exact, side: Side) -> Bool {
  side.outward.x * point.x + side.outward.y * point.y <= side.limit * point.scale
}

pub spec fn is_in_disc(point: Exact, disc: Disc) -> Bool {
  x = point.x - disc.center.x * point.scale
  y = point.y - disc.center.y * point.scale
  x * x + y * y <= (disc.radius * point.scale) * (disc.radius * point.scale)
}

pub spec fn is_in_region(point: Exact, region: Region) -> Bool {
  region.low.x * point.scale <= point.x <= region.high.x * point.scale
    and region.low.y * point.scale <= point.y <= region.high.y * point.scale
    and (every side in region.sides { is_inside(point, side) })
    and if region.disc is some(disc) { is_in_disc(point, disc) }
}

fn Side.excludes(self, spot: Spot) -> Bool {
  claim every point: Exact {
    if result and is_in_block(point, spot) { not is_inside(point, self) }
  }

  // This corner of the block is the furthest in. If it's a top one, it may touch the side.
  x = (if @outward.x < 0 { spot.column + 1 } else { spot.column }) * block_size
  y = (if @outward.y < 0 { spot.row + 1 } else { spot.row }) * block_size
  depth = @limit - (@outward.x * x + @outward.y * y)
  depth < 0 or (depth == 0 and @outward.y < 0)
}

// Returns how far `at` is from the nearest part of a block that begins at `start`, along one axis.
fn gap(at: Int, start: Int) -> Int { max(0, max(start - at, at - (start + block_size))) }

fn Disc.excludes(self, spot: Spot) -> Bool {
  claim every point: Exact {
    if result and is_in_block(point, spot) { not is_in_disc(point, self) }
  }

  x = gap(@center.x, spot.column * block_size)
  y = gap(@center.y, spot.row * block_size)
  prove every point: Exact {
    if x * x + y * y > @radius * @radius and is_in_block(point, spot) {
      not is_in_disc(point, self)
    }
  } by {
    further_than_gap(point.x, point.scale, @center.x, spot.column * block_size, x)
    further_than_gap(point.y, point.scale, @center.y, spot.row * block_size, y)
  }

  x * x + y * y > @radius * @radius
}

spec fn misses(region: Region, spot: Spot) -> Bool {
  every point: Exact {
    not (is_in_block(point, spot) and is_in_region(point, region))
  }
}

fn Region.excludes(self, spot: Spot) -> Bool {
  claim if result { misses(self, spot) }

  @sides.any(side => side.excludes(spot)) or (@disc is some(disc) and disc.excludes(spot))
}

// Returns a block that's in the way, or none if the region is clear.
pub fn Region.obstacle(self, tower: Tower) -> Spot? {
  claim every point: Exact {
    if result is none and is_in_region(point, self) { not is_in_masonry(point, tower) }
  }

  first = Spot { column: (@low.x - 1).floor_div(block_size), row: @low.y.floor_div(block_size) }
  last = Spot { column: @high.x.floor_div(block_size), row: @high.y.floor_div(block_size) }
  for row in first.row..last.row + 1 {
    invariant every done: Spot {
      if first.row <= done.row < row and first.column <= done.column <= last.column {
        not tower.is_solid(done) or misses(self, done)
      }
    }

    for column in first.column..last.column + 1 {
      spot = Spot { column, row }
      if tower.is_solid(spot) and not @excludes(spot) { return spot }
    }
  }

  none
}

proof fn further_than_gap(at: Int, scale: Int, center: Int, start: Int, least: Int) {
  require scale > 0, start * scale <= at <= (start + block_size) * scale
  require least == max(0, max(start - center, center - (start + block_size)))
  claim (least * scale) * (least * scale) <= (at - center * scale) * (at - center * scale)

  spec distance = (at - center * scale).abs()
  product_grows(least * scale, least * scale, distance, distance)
}
