// The regions that a straight rod passes over, as it's moved or swung.
import ./geometry { Heading, Point, Spin, block_size, direction, turned }
import ./region { Disc, Exact, Region, Side, is_in_region }

// One point of a rod, at one instant of a move. It's `along / scale` of the way from the rod's
// middle to its tip, so -1 at its tail, and `done / scale` of the move is over.
pub spec data Progress { along: Int, done: Int, scale: Int }

pub spec fn is_valid(at: Progress) -> Bool {
  at.scale > 0 and -at.scale <= at.along <= at.scale and 0 <= at.done <= at.scale
}

pub spec fn partway(middle: Point, to_tip: Point, move: Point, at: Progress) -> Exact {
  Exact {
    x: middle.x * at.scale + to_tip.x * at.along + move.x * at.done,
    y: middle.y * at.scale + to_tip.y * at.along + move.y * at.done,
    scale: at.scale,
  }
}

// Returns the side that faces `outward` and just holds the moving rod.
fn side_of_move(middle: Point, to_tip: Point, move: Point, outward: Point) -> Side {
  claim result.outward == outward
  claim every at: Progress {
    if is_valid(at) { region.is_inside(partway(middle, to_tip, move, at), result) }
  }

  limit = outward.dot(middle) + outward.dot(to_tip).abs() + max(0, outward.dot(move))
  side = Side { outward, limit }
  prove every at: Progress {
    if is_valid(at) { region.is_inside(partway(middle, to_tip, move, at), side) }
  } by {
    furthest_at_a_corner(outward.dot(to_tip), outward.dot(move), at)
  }

  side
}

// Returns the parallelogram that a rod covers as it moves in a straight line without turning.
pub fn of_move(middle: Point, to_tip: Point, move: Point) -> Region {
  claim every at: Progress {
    if is_valid(at) { is_in_region(partway(middle, to_tip, move, at), result) }
  }

  left = side_of_move(middle, to_tip, move, Point { x: -1, y: 0 })
  right = side_of_move(middle, to_tip, move, Point { x: 1, y: 0 })
  bottom = side_of_move(middle, to_tip, move, Point { x: 0, y: -1 })
  top = side_of_move(middle, to_tip, move, Point { x: 0, y: 1 })
  Region {
    low: Point { x: -left.limit, y: -bottom.limit },
    high: Point { x: right.limit, y: top.limit },
    sides: [
      side_of_move(middle, to_tip, move, to_tip.perpendicular()),
      side_of_move(middle, to_tip, move, to_tip.perpendicular().times(-1)),
      side_of_move(middle, to_tip, move, move.perpendicular()),
      side_of_move(middle, to_tip, move, move.perpendicular().times(-1)),
    ],
    disc: none,
  }
}

// Says whether an arm that's `rungs` long passes over the point, as it swings anticlockwise about
// `pivot` from one direction to the other.
pub spec fn is_in_wedge(point: Exact, pivot: Point, from: Point, to: Point, rungs: Int) -> Bool {
  x = point.x - pivot.x * point.scale
  y = point.y - pivot.y * point.scale
  reach = rungs * block_size * point.scale
  point.scale > 0
    and from.x * y - from.y * x >= 0
    and x * to.y - y * to.x >= 0
    and x * x + y * y <= reach * reach
}

// Returns the wedge that an arm covers as it swings one notch anticlockwise from `heading`.
pub fn of_swing(pivot: Point, heading: Heading, rungs: Size) -> Region {
  claim every point: Exact {
    if is_in_wedge(
      point,
      pivot,
      direction(heading),
      direction(turned(heading, :anticlockwise)),
      rungs,
    ) {
      is_in_region(point, result)
    }
  }

  from = direction(heading)
  to = direction(turned(heading, :anticlockwise))
  behind = from.perpendicular().times(-1)
  ahead = to.perpendicular()
  edges = [
    Side { outward: behind, limit: behind.dot(pivot) },
    Side { outward: ahead, limit: ahead.dot(pivot) },
  ]

  // Each axis is a notch, so the arc never bulges past the box around its ends and the pivot.
  low = Point { x: min(0, min(from.x, to.x)), y: min(0, min(from.y, to.y)) }
  high = Point { x: max(0, max(from.x, to.x)), y: max(0, max(from.y, to.y)) }
  swept = Region {
    low: pivot.plus(low.times(rungs)),
    high: pivot.plus(high.times(rungs)),
    sides: [edges[0], edges[1], edges[0], edges[1]],
    disc: Disc { center: pivot, radius: rungs * block_size },
  }

  prove is_one_notch(from.x, from.y, to.x, to.y)
  prove every point: Exact {
    if is_in_wedge(point, pivot, from, to, rungs) { is_in_region(point, swept) }
  } by {
    spec x = point.x - pivot.x * point.scale
    spec y = point.y - pivot.y * point.scale
    spec length = rungs * point.scale

    // The same lemma gives each side of the box, with the picture turned by right angles.
    no_bulge(x, y, from.x, from.y, to.x, to.y, length)
    no_bulge(y, -x, from.y, -from.x, to.y, -to.x, length)
    no_bulge(-x, -y, -from.x, -from.y, -to.x, -to.y, length)
    no_bulge(-y, x, -from.y, from.x, -to.y, to.x, length)
  }

  swept
}

// A wedge includes the arm where it starts and ends. The point is `out / scale` rungs along it.
pub proof fn edge_is_in_wedge(
  point: Exact,
  pivot: Point,
  from: Point,
  to: Point,
  rungs: Int,
  edge: Point,
  out: Int,
) {
  require edge == from or edge == to, from.x * to.y - from.y * to.x >= 0
  require edge.x * edge.x + edge.y * edge.y == block_size * block_size
  require point.scale > 0, 0 <= out <= rungs * point.scale
  require point.x - pivot.x * point.scale == edge.x * out
  require point.y - pivot.y * point.scale == edge.y * out
  claim is_in_wedge(point, pivot, from, to, rungs)

  mul_nonnegative(from.x * to.y - from.y * to.x, out)
  product_grows(out, out, rungs * point.scale, rungs * point.scale)
}

proof fn furthest_at_a_corner(tip: Int, move: Int, at: Progress) {
  require is_valid(at)
  claim tip * at.along + move * at.done <= (tip.abs() + max(0, move)) * at.scale
}

// Says that (from_x, from_y) and then (to_x, to_y) are rung steps in anticlockwise order, in one
// quadrant.
spec fn is_one_notch(from_x: Int, from_y: Int, to_x: Int, to_y: Int) -> Bool {
  from_x * from_x + from_y * from_y == block_size * block_size
    and to_x * to_x + to_y * to_y == block_size * block_size
    and from_x * to_y - from_y * to_x > 0
    and ((from_x >= 0 and to_x >= 0) or (from_x <= 0 and to_x <= 0))
    and ((from_y >= 0 and to_y >= 0) or (from_y <= 0 and to_y <= 0))
}

// No point of a wedge is further right than the pivot and both ends of the arc.
proof fn no_bulge(x: Int, y: Int, from_x: Int, from_y: Int, to_x: Int, to_y: Int, length: Int) {
  require is_one_notch(from_x, from_y, to_x, to_y), length >= 0
  require from_x * y - from_y * x >= 0, x * to_y - y * to_x >= 0
  require x * x + y * y <= (length * block_size) * (length * block_size)
  claim x <= max(0, max(from_x, to_x)) * length

  if from_x <= 0 and to_x <= 0 {
    // The point is a mix of the two arms, and both of those point left.
    prove (from_x * to_y - from_y * to_x) * x
      == (x * to_y - y * to_x) * from_x + (from_x * y - from_y * x) * to_x
  } else if from_y >= 0 and to_y >= 0 {
    steeper_is_nearer(x, y, from_x, from_y, length)
  } else {
    steeper_is_nearer(x, -y, to_x, -to_y, length)
  }
}

// A point of the disc that's above the arm (from_x, from_y) is no further right than the arm's end.
proof fn steeper_is_nearer(x: Int, y: Int, from_x: Int, from_y: Int, length: Int) {
  require from_x >= 0,
    from_y >= 0,
    from_x * from_x + from_y * from_y == block_size * block_size,
    length >= 0
  require from_x * y >= from_y * x, x * x + y * y <= (length * block_size) * (length * block_size)
  claim x <= from_x * length

  if x > from_x * length {
    product_grows(from_x * length + 1, from_x * length + 1, x, x)
    product_grows(from_y * length, from_y * length, y, y)
  }
}
