// The ladder. It only ever moves by `shift` and `swing`, which refuse to take it through masonry.
import ./geometry { Heading, Point, Spin, block_size, direction, full_turn, half_turn, turned }
import ./region { Exact, is_in_masonry }
import ./sweep { Progress, is_in_wedge, partway }
import ./tower { Spot, Tower }

// Lengths along the ladder are in rungs, which are a block apart.
pub const half_length = 5
pub const length = 2 * half_length

// A rung or an end, counted from the middle toward the tip.
pub type Offset = Int where -half_length <= it <= half_length

pub type Ladder { pub readonly middle: Point, pub readonly heading: Heading }

// The ladder would have hit this block.
pub data Blocked { block: Spot }

// Puts a ladder into the world, at the start of a game.
pub fn Ladder.new(tower: Tower, middle: Point, heading: Heading) -> Ladder {
  var ladder = Ladder { middle, heading }
  ladder.shift(tower, Point { x: 0, y: 0 })
  ladder
}

pub fn Ladder.point_at(self, offset: Offset) -> Point {
  @middle.plus(direction(@heading).times(offset))
}

// The ladder is the same either way up, so this is its heading from the lower end, or from the
// left one if it's level.
pub fn Ladder.tilt(self) -> Heading { @heading % half_turn }

pub fn Ladder.foot_offset(self) -> Offset {
  if @heading < half_turn { -half_length } else { half_length }
}

pub fn Ladder.foot(self) -> Point { @point_at(@foot_offset()) }
pub fn Ladder.top(self) -> Point { @point_at(-@foot_offset()) }

// The ladder is rigid.
pub proof fn keeps_its_length(ladder: Ladder) {
  claim ladder.top().minus(ladder.foot()).squared_length() == 10 * block_size * 10 * block_size
}

// Moves the ladder in a straight line, without turning it.
pub fn Ladder.shift(edit self, tower: Tower, move: Point) {
  claim if fails { self == old self }
  claim if succeeds {
    @heading == old @heading and @middle == (old @middle).plus(move)
  }

  // No part of it is in masonry at any instant.
  claim every at: Progress {
    if succeeds and sweep.is_valid(at) {
      not is_in_masonry(
        partway(old @middle, direction(@heading).times(half_length), move, at),
        tower,
      )
    }
  }

  swept = sweep.of_move(@middle, direction(@heading).times(half_length), move)
  if swept.obstacle(tower) is some(block) { fail Blocked { block } }
  @middle = @middle.plus(move)
}

// Says whether either end's arm passes over the point, as the ladder swings anticlockwise about the
// rung at `offset` from one heading to the other.
pub spec fn is_swung_over(
  point: Exact,
  pivot: Point,
  offset: Offset,
  from: Heading,
  to: Heading,
) -> Bool {
  is_in_wedge(point, pivot, direction(from), direction(to), half_length - offset)
    or is_in_wedge(
      point,
      pivot,
      direction(from).times(-1),
      direction(to).times(-1),
      half_length + offset,
    )
}

// Turns the ladder by one notch about the rung at `offset`.
pub fn Ladder.swing(edit self, tower: Tower, offset: Offset, spin: Spin) {
  claim if fails { self == old self }
  claim if succeeds {
    @heading == turned(old @heading, spin) and @point_at(offset) == (old self).point_at(offset)
  }

  // No part of it is in masonry at any angle on the way.
  claim every point: Exact {
    if succeeds and is_in_masonry(point, tower) {
      match spin {
        :anticlockwise =>
          not is_swung_over(point, @point_at(offset), offset, old @heading, @heading)
        :clockwise => not is_swung_over(point, @point_at(offset), offset, @heading, old @heading)
      }
    }
  }

  pivot = @point_at(offset)
  heading = turned(@heading, spin)
  first = if spin is :anticlockwise { @heading } else { heading }
  tip_arm = sweep.of_swing(pivot, first, half_length - offset)
  tail_arm = sweep.of_swing(pivot, (first + half_turn) % full_turn, half_length + offset)
  if (tip_arm.obstacle(tower) else tail_arm.obstacle(tower)) is some(block) {
    fail Blocked { block }
  }

  self = Ladder { middle: pivot.minus(direction(heading).times(offset)), heading }
}
