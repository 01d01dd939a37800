// The ladder. It only ever moves by `shift` and `swing`, which refuse to take it through masonry.
import ./geometry {
  Heading, Point, Spin, block_size, direction, full_turn, half_turn, turned, upright,
}
import ./region { Exact, is_in_masonry }
import ./sweep { Progress, is_in_wedge, partway }
import ./tower { Spot, Tower }

// Lengths along the ladder are in rungs, which are a block apart.
pub const half_length = 5
pub const length = 2 * half_length

// A rung or an end, counted from the middle toward the tip.
pub type Offset = Int where -half_length <= it <= half_length

pub type Ladder { pub readonly middle: Point, pub readonly heading: Heading }

// The ladder would have hit this block.
pub data Blocked { block: Spot }

// One point of the ladder, at one instant of a straight move from one pose to the other.
pub spec fn point_between(from: Ladder, to: Ladder, at: Progress) -> Exact {
  step = direction(from.heading)
  (start, end) = (from.middle, to.middle)
  Exact {
    x: start.x * at.scale + step.x * half_length * at.along + (end.x - start.x) * at.done,
    y: start.y * at.scale + step.y * half_length * at.along + (end.y - start.y) * at.done,
    scale: at.scale,
  }
}

// A point or a step that's of any size, for claims.
pub spec data Place { x: Int, y: Int }

// The step from each rung to the one above it. If the ladder is level, that's to the right.
pub spec fn upward(ladder: Ladder) -> Place {
  step = direction(ladder.heading)
  is_tip_up = step.y > 0 or (step.y == 0 and step.x > 0)
  if is_tip_up { Place { x: step.x, y: step.y } } else { Place { x: -step.x, y: -step.y } }
}

// Where a rung is, counting from the lower end, which is 0.
pub spec fn place_of(ladder: Ladder, rung: Int) -> Place {
  step = upward(ladder)
  Place {
    x: ladder.middle.x + step.x * (rung - half_length),
    y: ladder.middle.y + step.y * (rung - half_length),
  }
}

// Says that no point of the ladder is in masonry.
pub spec fn is_clear(tower: Tower, ladder: Ladder) -> Bool {
  opaque
  every at: Progress {
    if sweep.is_valid(at) { not is_in_masonry(point_between(ladder, ladder, at), tower) }
  }
}

// Says that the ladder goes straight from one pose to the other, and is never in masonry.
pub spec fn is_clear_shift(tower: Tower, from: Ladder, to: Ladder) -> Bool {
  opaque
  from.heading == to.heading and every at: Progress {
    if sweep.is_valid(at) { not is_in_masonry(point_between(from, to, at), tower) }
  }
}

// Says that the rung at `offset` is at this point.
pub spec fn has_rung_at(ladder: Ladder, offset: Int, point: Point) -> Bool {
  step = direction(ladder.heading)
  point.x == ladder.middle.x + step.x * offset and point.y == ladder.middle.y + step.y * offset
}

// Says that the ladder turns one notch anticlockwise about a rung, and is never in masonry.
pub spec fn is_clear_swing(tower: Tower, from: Ladder, to: Ladder) -> Bool {
  opaque
  to.heading == (from.heading + 1) % full_turn and any pivot: Point {
    any offset: Offset { is_clear_about(tower, from, to, pivot, offset) }
  }
}

pub spec fn is_clear_about(
  tower: Tower,
  from: Ladder,
  to: Ladder,
  pivot: Point,
  offset: Offset,
) -> Bool {
  has_rung_at(from, offset, pivot) and has_rung_at(to, offset, pivot) and every point: Exact {
    if is_in_masonry(point, tower) {
      not is_swung_over(point, pivot, offset, from.heading, to.heading)
    }
  }
}

// Says that one shift or swing takes the ladder between these poses, and that it's never in masonry
// on the way or at the end. A clockwise swing covers what the swing back would.
pub spec fn is_clear_move(tower: Tower, from: Ladder, to: Ladder) -> Bool {
  is_clear(tower, to)
    and (is_clear_shift(tower, from, to)
      or is_clear_swing(tower, from, to)
      or is_clear_swing(tower, to, from))
}

// Says that the ladder turns anticlockwise about a rung, by a right angle at most, and is in
// masonry at no notch and nowhere between them.
pub spec fn is_clear_turn(tower: Tower, from: Ladder, to: Ladder, offset: Offset) -> Bool {
  opaque
  notches = (to.heading - from.heading).floor_mod(full_turn)
  notches <= upright and any pivot: Point {
    has_rung_at(from, offset, pivot) and has_rung_at(to, offset, pivot) and every heading: Heading {
      if (heading - from.heading).floor_mod(full_turn) < notches {
        is_clear_notch(tower, pivot, offset, heading)
      }
    }
  }
}

spec fn is_clear_notch(tower: Tower, pivot: Point, offset: Offset, from: Heading) -> Bool {
  opaque
  every point: Exact {
    if is_in_masonry(point, tower) {
      not is_swung_over(point, pivot, offset, from, (from + 1) % full_turn)
    }
  }
}

// Puts a ladder into the world, at the start of a game.
pub fn Ladder.new(tower: Tower, middle: Point, heading: Heading) -> Ladder {
  claim if succeeds {
    result.middle == middle and result.heading == heading and is_clear(tower, result)
  }

  var ladder = Ladder { middle, heading }
  ladder.shift(tower, Point { x: 0, y: 0 })
  ladder
}

pub fn Ladder.point_at(self, offset: Offset) -> Point {
  @middle.plus(direction(@heading).times(offset))
}

// The ladder is the same either way up, so this is its heading from the lower end, or from the
// left one if it's level.
pub fn Ladder.tilt(self) -> Heading {
  claim direction(result).x == upward(self).x and direction(result).y == upward(self).y

  @heading % half_turn
}

// Returns which way to swing it level, and by how many notches. Its top comes down on the side that
// it's tilted toward, or on the right if it's upright.
pub fn Ladder.way_to_level(self) -> (Spin, Size) {
  if @tilt() <= upright { (:clockwise, @tilt()) } else { (:anticlockwise, half_turn - @tilt()) }
}

pub fn Ladder.foot_offset(self) -> Offset {
  if @heading < half_turn { -half_length } else { half_length }
}

pub fn Ladder.foot(self) -> Point {
  claim result.x == place_of(self, 0).x and result.y == place_of(self, 0).y

  @point_at(@foot_offset())
}

pub fn Ladder.top(self) -> Point {
  claim result.x == place_of(self, length).x and result.y == place_of(self, length).y

  @point_at(-@foot_offset())
}

// The ladder is rigid.
pub proof fn keeps_its_length(ladder: Ladder) {
  claim ladder.top().minus(ladder.foot()).squared_length() == 10 * block_size * 10 * block_size
}

// Moves the ladder in a straight line, without turning it.
pub fn Ladder.shift(edit self, tower: Tower, move: Point) {
  claim if fails { self == old self }
  claim if succeeds {
    @heading == old @heading and @middle == (old @middle).plus(move)
  }

  // No part of it is in masonry at any instant.
  claim every at: Progress {
    if succeeds and sweep.is_valid(at) {
      not is_in_masonry(
        partway(old @middle, direction(@heading).times(half_length), move, at),
        tower,
      )
    }
  }

  claim if succeeds {
    is_clear_shift(tower, old self, self) and is_clear(tower, self)
  }

  spec from = self
  to_tip = direction(@heading).times(half_length)
  swept = sweep.of_move(@middle, to_tip, move)
  if swept.obstacle(tower) is some(block) { fail Blocked { block } }
  @middle = @middle.plus(move)

  proof clear_after_shift(tower, from, self)
}

// Says whether either end's arm passes over the point, as the ladder swings anticlockwise about the
// rung at `offset` from one heading to the other.
pub spec fn is_swung_over(
  point: Exact,
  pivot: Point,
  offset: Offset,
  from: Heading,
  to: Heading,
) -> Bool {
  is_in_wedge(point, pivot, direction(from), direction(to), half_length - offset)
    or is_in_wedge(
      point,
      pivot,
      direction(from).times(-1),
      direction(to).times(-1),
      half_length + offset,
    )
}

// Turns the ladder by one notch about the rung at `offset`.
pub fn Ladder.swing(edit self, tower: Tower, offset: Offset, spin: Spin) {
  claim if fails { self == old self }
  claim if succeeds {
    @heading == turned(old @heading, spin) and @point_at(offset) == (old self).point_at(offset)
  }

  // No part of it is in masonry at any angle on the way.
  claim every point: Exact {
    if succeeds and is_in_masonry(point, tower) {
      match spin {
        :anticlockwise =>
          not is_swung_over(point, @point_at(offset), offset, old @heading, @heading)
        :clockwise => not is_swung_over(point, @point_at(offset), offset, @heading, old @heading)
      }
    }
  }

  claim if succeeds { is_clear_move(tower, old self, self) }
  claim if succeeds {
    match spin {
      :anticlockwise => is_clear_turn(tower, old self, self, offset)
      :clockwise => is_clear_turn(tower, self, old self, offset)
    }
  }

  spec from = self
  pivot = @point_at(offset)
  heading = turned(@heading, spin)
  first = if spin is :anticlockwise { @heading } else { heading }
  tip_arm = sweep.of_swing(pivot, first, half_length - offset)
  tail_arm = sweep.of_swing(pivot, (first + half_turn) % full_turn, half_length + offset)
  if (tip_arm.obstacle(tower) else tail_arm.obstacle(tower)) is some(block) {
    fail Blocked { block }
  }

  self = Ladder { middle: pivot.minus(direction(heading).times(offset)), heading }

  spec earlier = if spin is :anticlockwise { from } else { self }
  spec later = if spin is :anticlockwise { self } else { from }
  prove is_clear_about(tower, earlier, later, pivot, offset)
  proof clear_around_swing(tower, earlier, later, pivot, offset)
  proof swing_is_a_turn(tower, earlier, later, pivot, offset)
}

proof fn swing_is_a_turn(tower: Tower, from: Ladder, to: Ladder, pivot: Point, offset: Offset) {
  require to.heading == (from.heading + 1) % full_turn
  require is_clear_about(tower, from, to, pivot, offset)
  claim is_clear_turn(tower, from, to, offset)
}

// Two turns about the same rung make one, if that's still a right angle at most.
pub proof fn turns_join(tower: Tower, from: Ladder, via: Ladder, to: Ladder, offset: Offset) {
  claim if is_clear_turn(tower, from, via, offset)
      and is_clear_turn(tower, via, to, offset)
      and (to.heading - from.heading).floor_mod(full_turn) <= upright {
    is_clear_turn(tower, from, to, offset)
  }
}

proof fn clear_after_shift(tower: Tower, from: Ladder, to: Ladder) {
  require is_clear_shift(tower, from, to)
  claim is_clear(tower, to)

  prove every at: Progress {
    if sweep.is_valid(at) { not is_in_masonry(point_between(to, to, at), tower) }
  } by {
    spec end = Progress { ..at, done: at.scale }
    prove sweep.is_valid(end) and point_between(to, to, at) == point_between(from, to, end)
  }
}

// The wedges of a swing include the ladder itself, as it starts and as it ends.
proof fn clear_around_swing(tower: Tower, from: Ladder, to: Ladder, pivot: Point, offset: Offset) {
  require to.heading == (from.heading + 1) % full_turn
  require is_clear_about(tower, from, to, pivot, offset)
  claim is_clear_swing(tower, from, to), is_clear(tower, from), is_clear(tower, to)

  prove every at: Progress {
    if sweep.is_valid(at) { not is_in_masonry(point_between(from, from, at), tower) }
  } by {
    is_on_an_arm(from, pivot, offset, from.heading, to.heading, at)
  }

  prove every at: Progress {
    if sweep.is_valid(at) { not is_in_masonry(point_between(to, to, at), tower) }
  } by {
    is_on_an_arm(to, pivot, offset, from.heading, to.heading, at)
  }
}

proof fn is_on_an_arm(
  ladder: Ladder,
  pivot: Point,
  offset: Offset,
  from: Heading,
  to: Heading,
  at: Progress,
) {
  require to == (from + 1) % full_turn, ladder.heading == from or ladder.heading == to
  require has_rung_at(ladder, offset, pivot), sweep.is_valid(at)
  claim is_swung_over(point_between(ladder, ladder, at), pivot, offset, from, to)

  spec point = point_between(ladder, ladder, at)
  spec step = direction(ladder.heading)
  spec first = direction(from)
  spec last = direction(to)
  spec out = half_length * at.along - offset * at.scale
  prove first.x * last.y - first.y * last.x >= 0 by { cases from }
  prove point.x - pivot.x * at.scale == step.x * out
  prove point.y - pivot.y * at.scale == step.y * out
  if out >= 0 {
    sweep.edge_is_in_wedge(point, pivot, first, last, half_length - offset, step, out)
  } else {
    sweep.edge_is_in_wedge(
      point,
      pivot,
      first.times(-1),
      last.times(-1),
      half_length + offset,
      step.times(-1),
      -out,
    )
  }
}
