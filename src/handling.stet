// Setting the ladder down, picking it up, and how it falls.
import ./footing { Bags, Footing, Rise, Rung, Slope }
import ./geometry {
  Point, Spin, block_size, direction, full_turn, half_turn, level, notches_between, upright,
}
import ./ladder {
  Ladder, Offset, half_length, is_clear, is_clear_move, is_clear_turn, place_of, turns_join, upward,
}
import ./tower { Floor, Spot, Tower }

// How many blocks the ladder may travel between her hands and where it rests.
const reach = 3

// She carries the ladder on her shoulder, two blocks above her feet.
pub fn hands_at(spot: Spot) -> Point {
  Point { x: spot.column * block_size + block_size / 2, y: (spot.row + 2) * block_size }
}

// Says that a rung or an end of the ladder is in her hands, when she stands at `spot`.
pub spec fn is_held_at(ladder: Ladder, spot: Spot) -> Bool {
  opaque
  any offset: Offset { is_held_by(ladder, offset, spot) }
}

pub spec fn is_held_by(ladder: Ladder, offset: Int, spot: Spot) -> Bool {
  step = direction(ladder.heading)
  ladder.middle.x + step.x * offset == spot.column * block_size + block_size / 2
    and ladder.middle.y + step.y * offset == (spot.row + 2) * block_size
}

pub fn spot_of(point: Point) -> Spot {
  Spot { column: point.x.floor_div(block_size), row: point.y.floor_div(block_size) }
}

// `foot` and `ledge` are where she stands at each end of the climb. `top` is the last rung below
// the ledge.
pub data Lean { foot: Spot, ledge: Spot, slope: Slope, rise: Rise, floor: Floor, top: Rung }
  where top >= 1

// Says that each fact in the lean is true of this ladder, where it stands in this tower.
pub spec fn Lean.describes(self, tower: Tower, ladder: Ladder) -> Bool {
  opaque
  @has_angle_of(ladder)
    and @has_foot_of(tower, ladder)
    and @has_ledge_of(tower, ladder)
    and @has_top_of(ladder)
    and every rung in 1..=@top { has_room_on(tower, ladder, rung) }
}

pub spec fn Lean.has_angle_of(self, ladder: Ladder) -> Bool {
  direction(@slope).x == upward(ladder).x.abs() and direction(@slope).y == upward(ladder).y
}

// The lower end is on top of the block under `foot`. On a joint, it's the block that it would skid
// onto.
pub spec fn Lean.has_foot_of(self, tower: Tower, ladder: Ladder) -> Bool {
  end = place_of(ladder, 0)
  across = end.x - @foot.column * block_size
  end.y == @foot.row * block_size
    and (if upward(ladder).x > 0 { 0 < across <= block_size } else { 0 <= across < block_size })
    and tower.block_at(@foot.column, @foot.row - 1) == @floor
    and tower.bears_her(@foot)
}

// The ledge has a corner that faces the ladder, `rise` blocks above its foot. At that height the
// ladder is at the corner, or short of it by less than one unit, which is 1/2210 of a block.
pub spec fn Lean.has_ledge_of(self, tower: Tower, ladder: Ladder) -> Bool {
  (end, step) = (place_of(ladder, 0), upward(ladder))
  (run, beside) = if step.x > 0 {
    (@ledge.column * block_size - end.x, @ledge.column - 1)
  } else {
    (end.x - (@ledge.column + 1) * block_size, @ledge.column + 1)
  }

  @ledge.row == @foot.row + @rise
    and tower.bears_her(@ledge)
    and tower.block_at(beside, @ledge.row - 1) is none
    and 0 <= run * step.y - @rise * block_size * step.x.abs() < step.y
}

// `top` is the last rung below the ledge, and the ladder's upper end is above the ledge.
pub spec fn Lean.has_top_of(self, ladder: Ladder) -> Bool {
  ledge_y = @ledge.row * block_size
  place_of(ladder, @top).y < ledge_y <= place_of(ladder, @top + 1).y
    and ledge_y < place_of(ladder, 10).y
}

// Says that she isn't in stone when she stands on this rung.
pub spec fn has_room_on(tower: Tower, ladder: Ladder, rung: Int) -> Bool {
  opaque
  place = place_of(ladder, rung)
  tower.fits_her(place.x.floor_div(block_size), place.y.floor_div(block_size))
}

pub fn Lean.footing(self, bags: Bags) -> Footing {
  Footing { slope: @slope, rise: @rise, floor: @floor, bags }
}

// Where the ladder comes to rest. It has no lean if it's lying flat.
pub data Rest { ladder: Ladder, lean: Lean? }

// Says that the ladder is within reach of where it was, and really leans so or lies flat.
pub spec fn Rest.is_sound(self, tower: Tower, from: Ladder) -> Bool {
  is_handed_over(tower, from, @ladder)
    and if @lean is some(lean) { lean.describes(tower, @ladder) } else { lies_flat(tower, @ladder) }
}

pub fn rung_point(ladder: Ladder, rung: Rung) -> Point {
  claim result.x == place_of(ladder, rung).x and result.y == place_of(ladder, rung).y

  ladder.foot().plus(direction(ladder.tilt()).times(rung))
}

// Says that the ladder keeps its angle, moves three blocks at most, and is never in masonry.
pub spec fn is_handed_over(tower: Tower, from: Ladder, to: Ladder) -> Bool {
  opaque
  (x, y) = (to.middle.x - from.middle.x, to.middle.y - from.middle.y)
  to.heading == from.heading
    and x * x + y * y <= (3 * block_size) * (3 * block_size)
    and is_clear_move(tower, from, to)
}

// Says that the ladder goes from one pose to the other by way of these, and is never in masonry.
pub spec fn is_clear_fall(tower: Tower, from: Ladder, poses: [Ladder], to: Ladder) -> Bool {
  poses.size > 0
    and poses[0] == from
    and poses[poses.size - 1] == to
    and every next in 1..poses.size { is_clear_move(tower, poses[next - 1], poses[next]) }
}

// Returns the ladder after a move, unless that's out of reach or through masonry.
fn passed(tower: Tower, ladder: Ladder, move: Point) -> Ladder? {
  claim if result is some(moved) {
    is_handed_over(tower, ladder, moved)
      and moved.middle.x == ladder.middle.x + move.x
      and moved.middle.y == ladder.middle.y + move.y
  }

  if move.squared_length() > (reach * block_size).pow(2) { return none }
  var moved = ladder
  moved.shift(tower, move) catch _ { return none }
  moved
}

fn distance_moved(from: Ladder, to: Ladder) -> Int { to.middle.minus(from.middle).squared_length() }

// Returns the ladder in her hands, held by the nearest rung that she can bring there.
pub fn pick_up(tower: Tower, ladder: Ladder, spot: Spot) -> Ladder? {
  claim if result is some(held) {
    is_handed_over(tower, ladder, held) and is_held_at(held, spot)
  }

  var options = List<Ladder>()
  for offset in -half_length..=half_length {
    invariant every held in options {
      is_handed_over(tower, ladder, held) and is_held_at(held, spot)
    }

    move = hands_at(spot).minus(ladder.point_at(offset))
    if passed(tower, ladder, move) is some(held) { options.push(held) }
  }

  options.min_by(held => distance_moved(ladder, held))
}

// Says that the ladder swings level about the rung at `grip`, and is never in masonry. The end that
// was higher comes out on the side that it was tilted toward, or on the right if it was upright.
pub spec fn is_leveled(tower: Tower, from: Ladder, to: Ladder, grip: Offset) -> Bool {
  step = direction(to.heading)
  toward_top = if direction(from.heading).y > 0 { step.x } else { -step.x }
  step.y == 0
    and (toward_top > 0) == (upward(from).x >= 0)
    and is_clear(tower, to)
    and (is_clear_turn(tower, from, to, grip) or is_clear_turn(tower, to, from, grip))
}

// Returns the ladder once it has swung level about the rung at `grip`, a notch at a time.
pub fn swung_level(tower: Tower, ladder: Ladder, grip: Offset) -> Ladder {
  proved require ladder.tilt() != level
  claim if succeeds {
    is_leveled(tower, ladder, result, grip)
      and notches_between(ladder.heading, result.heading) == ladder.way_to_level().1
  }

  (spin, notches) = ladder.way_to_level()
  var swung = ladder
  for done in 0..notches {
    invariant swung.heading == (ladder.heading + done * spin.notches).floor_mod(full_turn)
    invariant if done == 0 {
      swung == ladder
    } else {
      is_clear(tower, swung) and match spin {
        :anticlockwise => is_clear_turn(tower, ladder, swung, grip)
        :clockwise => is_clear_turn(tower, swung, ladder, grip)
      }
    }

    spec before = swung
    swung.swing(tower, grip, spin)
    proof turns_join(tower, ladder, before, swung, grip)

    // A clockwise turn is the anticlockwise one back, so its new notch joins on at the start.
    proof turns_join(tower, swung, before, ladder, grip)
  }

  swung
}

// Returns where a carried ladder would rest. It keeps its angle.
pub fn set_down(tower: Tower, ladder: Ladder) -> Rest? {
  claim if result is some(rest) { rest.is_sound(tower, ladder) }

  if ladder.tilt() == upright { return none }
  if ladder.tilt() != level { return nearest_lean(tower, ladder) }
  laid = try passed(tower, ladder, Point { x: 0, y: -2 * block_size })
  if is_bridge(tower, laid) { Rest { ladder: laid, lean: none } } else { none }
}

// Says that both ends of the ladder rest on the tops of blocks, at the same height.
pub spec fn lies_flat(tower: Tower, ladder: Ladder) -> Bool {
  (left, right) = (place_of(ladder, 0), place_of(ladder, 10))
  row = left.y.floor_div(block_size)
  left.y == row * block_size
    and right.y == left.y
    and tower.block_at(left.x.floor_div(block_size), row - 1) is not none
    and tower.block_at(right.x.floor_div(block_size), row - 1) is not none
}

// Says that the ladder lies flat, all the way across the bottom of this block.
pub spec fn bridges(tower: Tower, ladder: Ladder, spot: Spot) -> Bool {
  opaque
  (left, right) = (place_of(ladder, 0), place_of(ladder, 10))
  lies_flat(tower, ladder)
    and left.y == spot.row * block_size
    and left.x <= spot.column * block_size
    and (spot.column + 1) * block_size <= right.x
}

// Returns whether the ladder is lying flat with a floor under each end.
pub fn is_bridge(tower: Tower, ladder: Ladder) -> Bool {
  claim result == lies_flat(tower, ladder)

  ladder.tilt() == level
    and ladder.middle.y % block_size == 0
    and tower.floor_under(spot_of(ladder.foot())) is not none
    and tower.floor_under(spot_of(ladder.top())) is not none
}

fn nearest_lean(tower: Tower, ladder: Ladder) -> Rest? {
  proved require ladder.heading % upright != 0
  claim if result is some(rest) { rest.is_sound(tower, ladder) }

  (foot, top) = (spot_of(ladder.foot()), spot_of(ladder.top()))
  toward = direction(ladder.tilt()).x.sign()
  var options = List<Rest>()
  for row in foot.row - reach..=top.row + reach {
    invariant every rest in options { rest.is_sound(tower, ladder) }

    for column in min(foot.column, top.column) - reach..=max(foot.column, top.column) + reach + 1 {
      ledge = Spot { column, row }
      if tower.floor_under(ledge.step(-toward, 0)) is none and tower.can_stand_at(ledge) {
        for rise in 2..=9 {
          if lean_on(tower, ladder, ledge, rise) is some(rest) { options.push(rest) }
        }
      }
    }
  }

  options.min_by(rest => distance_moved(ladder, rest.ladder))
}

// Tries the ladder against the corner of `ledge`, with its foot on a floor `rise` blocks below.
fn lean_on(tower: Tower, ladder: Ladder, ledge: Spot, rise: Rise) -> Rest? {
  proved require ladder.heading % upright != 0
  proved require tower.bears_her(ledge)
  proved require tower.block_at(ledge.column - upward(ladder).x.sign(), ledge.row - 1) is none
  claim if result is some(rest) { rest.is_sound(tower, ladder) }

  step = direction(ladder.tilt())
  height = rise * block_size
  if height >= 2 * half_length * step.y { return none }

  // Rounding up leaves the ladder a hair above the corner, and not inside it.
  run = (height * step.x.abs()).ceil_div(step.y)
  toward = step.x.sign()
  corner_x = (if toward > 0 { ledge.column } else { ledge.column + 1 }) * block_size
  foot = ledge.step(-toward * (run / block_size + 1), -rise)
  floor = try tower.floor_under(foot)
  foot_point = Point { x: corner_x - toward * run, y: foot.row * block_size }
  leaning = try passed(tower, ladder, foot_point.minus(ladder.foot()))

  top = (height - 1) / step.y
  has_room = tower.has_room_at(foot)
    and every rung in 1..=top { tower.has_room_at(spot_of(rung_point(leaning, rung))) }
  if not has_room { return none }
  slope = min(ladder.tilt(), half_turn - ladder.tilt())
  lean = Lean { foot, ledge, slope, rise, floor, top }

  prove upward(leaning) == upward(ladder)
  prove upward(leaning).x == step.x and upward(leaning).y == step.y
  prove place_of(leaning, 0).x == foot_point.x and place_of(leaning, 0).y == foot_point.y

  // The ladder has been moved to `foot_point` at the same angle, and each fact follows from that.
  prove lean.has_angle_of(leaning)
  prove lean.has_foot_of(tower, leaning)
  prove lean.has_ledge_of(tower, leaning)
  prove lean.has_top_of(leaning)  // Dividing `height - 1` leaves out a rung level with the ledge.
  Rest { ladder: leaning, lean }
}

// Returns each pose of a leaning ladder as its foot skids out and its top drops, ending where it
// lies flat, jams or runs out of floor.
pub fn skid(tower: Tower, leaning: Ladder) -> List<Ladder> {
  claim result.last() is some(fallen) and is_clear_fall(tower, leaning, result, fallen)

  (spin, outward) = if leaning.tilt() < upright {
    (Spin.clockwise, -1)
  } else {
    (Spin.anticlockwise, 1)
  }

  nudge = Point { x: outward * block_size / 5, y: 0 }
  foot: Offset = leaning.foot_offset()
  var falling = leaning, poses: List<Ladder> = [leaning]
  while falling.tilt() != level {
    invariant is_clear_fall(tower, leaning, poses, falling)

    falling.swing(tower, foot, spin) catch _ {
      if tower.floor_under(spot_of(falling.foot().plus(nudge))) is none { break }
      falling.shift(tower, nudge) catch _ { break }
    }

    poses.push(falling)
  }

  poses
}
