// Setting the ladder down, picking it up, and how it falls.
import ./footing { Bags, Footing, Rise, Rung, Slope }
import ./geometry { Point, Spin, block_size, direction, half_turn, level, upright }
import ./ladder { Ladder, Offset, half_length }
import ./tower { Floor, Spot, Tower }

// How many blocks the ladder may travel between her hands and where it rests.
const reach = 3

// She carries the ladder on her shoulder, two blocks above her feet.
pub fn hands_at(spot: Spot) -> Point {
  Point { x: spot.column * block_size + block_size / 2, y: (spot.row + 2) * block_size }
}

pub fn spot_of(point: Point) -> Spot {
  Spot { column: point.x.floor_div(block_size), row: point.y.floor_div(block_size) }
}

// `foot` and `ledge` are where she stands at each end of the climb. `top` is the last rung below
// the ledge.
pub data Lean { foot: Spot, ledge: Spot, slope: Slope, rise: Rise, floor: Floor, top: Rung }
  where top >= 1

pub fn Lean.footing(self, bags: Bags) -> Footing {
  Footing { slope: @slope, rise: @rise, floor: @floor, bags }
}

// Where the ladder comes to rest. It has no lean if it's lying flat.
pub data Rest { ladder: Ladder, lean: Lean? }

pub fn rung_point(ladder: Ladder, rung: Rung) -> Point {
  ladder.foot().plus(direction(ladder.tilt()).times(rung))
}

// Returns the ladder after a move, unless that's out of reach or through masonry.
fn passed(tower: Tower, ladder: Ladder, move: Point) -> Ladder? {
  if move.squared_length() > (reach * block_size).pow(2) { return none }
  var moved = ladder
  moved.shift(tower, move) catch _ { return none }
  moved
}

fn distance_moved(from: Ladder, to: Ladder) -> Int { to.middle.minus(from.middle).squared_length() }

// Returns the ladder in her hands, held by the nearest rung that she can bring there.
pub fn pick_up(tower: Tower, ladder: Ladder, spot: Spot) -> Ladder? {
  var options = List<Ladder>()
  for offset in -half_length..=half_length {
    move = hands_at(spot).minus(ladder.point_at(offset))
    if passed(tower, ladder, move) is some(held) { options.push(held) }
  }

  options.min_by(held => distance_moved(ladder, held))
}

// Returns where a carried ladder would rest. It keeps its angle.
pub fn set_down(tower: Tower, ladder: Ladder) -> Rest? {
  if ladder.tilt() == upright { return none }
  if ladder.tilt() != level { return nearest_lean(tower, ladder) }
  laid = try passed(tower, ladder, Point { x: 0, y: -2 * block_size })
  if is_bridge(tower, laid) { Rest { ladder: laid, lean: none } } else { none }
}

// Returns whether the ladder is lying flat with a floor under each end.
pub fn is_bridge(tower: Tower, ladder: Ladder) -> Bool {
  ladder.tilt() == level
    and ladder.middle.y % block_size == 0
    and tower.floor_under(spot_of(ladder.foot())) is not none
    and tower.floor_under(spot_of(ladder.top())) is not none
}

fn nearest_lean(tower: Tower, ladder: Ladder) -> Rest? {
  (foot, top) = (spot_of(ladder.foot()), spot_of(ladder.top()))
  toward = direction(ladder.tilt()).x.sign()
  var options = List<Rest>()
  for row in foot.row - reach..=top.row + reach {
    for column in min(foot.column, top.column) - reach..=max(foot.column, top.column) + reach + 1 {
      ledge = Spot { column, row }
      if tower.floor_under(ledge.step(-toward, 0)) is none and tower.can_stand_at(ledge) {
        for rise in 2..=9 {
          if lean_on(tower, ladder, ledge, rise) is some(rest) { options.push(rest) }
        }
      }
    }
  }

  options.min_by(rest => distance_moved(ladder, rest.ladder))
}

// Tries the ladder against the corner of `ledge`, with its foot on a floor `rise` blocks below.
fn lean_on(tower: Tower, ladder: Ladder, ledge: Spot, rise: Rise) -> Rest? {
  step = direction(ladder.tilt())
  height = rise * block_size
  if height >= 2 * half_length * step.y { return none }

  // Rounding up leaves the ladder a hair above the corner, and not inside it.
  run = (height * step.x.abs()).ceil_div(step.y)
  toward = step.x.sign()
  corner_x = (if toward > 0 { ledge.column } else { ledge.column + 1 }) * block_size
  foot = ledge.step(-toward * (run / block_size + 1), -rise)
  floor = try tower.floor_under(foot)
  foot_point = Point { x: corner_x - toward * run, y: foot.row * block_size }
  leaning = try passed(tower, ladder, foot_point.minus(ladder.foot()))

  top = (height - 1) / step.y
  has_room = tower.has_room_at(foot)
    and every rung in 1..=top { tower.has_room_at(spot_of(rung_point(leaning, rung))) }
  if not has_room { return none }
  slope = min(ladder.tilt(), half_turn - ladder.tilt())
  Rest { ladder: leaning, lean: Lean { foot, ledge, slope, rise, floor, top } }
}

// Returns each pose of a leaning ladder as its foot skids out and its top drops, ending where it
// lies flat or jams.
pub fn skid(tower: Tower, leaning: Ladder) -> List<Ladder> {
  (spin, outward) = if leaning.tilt() < upright {
    (Spin.clockwise, -1)
  } else {
    (Spin.anticlockwise, 1)
  }

  nudge = Point { x: outward * block_size / 5, y: 0 }
  foot: Offset = leaning.foot_offset()
  var falling = leaning, poses: List<Ladder> = [leaning]
  while falling.tilt() != level {
    falling.swing(tower, foot, spin) catch _ {
      if tower.floor_under(spot_of(falling.foot().plus(nudge))) is none { break }
      falling.shift(tower, nudge) catch _ { break }
    }

    poses.push(falling)
  }

  poses
}
