import ./sketch { at, tower_of }

const halls = """
  ..............................
  ..............................
  ..........#...........##......
  ..............................
  ..............................
  ####.....########.............
  ................#.........#...
  ................#.............
  ................#.............
  ..............................
  ..............................
  ..............................
  ##########....################
  """

// Takes coordinates in half blocks.
fn point(x: Int, y: Int) -> Point { Point { x, y }.times(block_size / 2) }

test "it goes through a doorway level, but not upright" {
  tower = tower_of(halls)
  var flat = Ladder.new(tower, point(50, 6), geometry.level)
  flat.shift(tower, point(-30, 0))
  expect flat.middle == point(20, 6)

  var standing = Ladder.new(tower, point(37, 12), geometry.upright)
  expect standing.shift(tower, point(-8, 0)) fails Blocked { block: at(16, 4) }
}

test "a swing is stopped by a block that's clear of where it starts and ends" {
  var tower = Tower.new(30, 20)
  tower.set(at(9, 5), :stone)
  pivot = Point { x: 0, y: 5 * block_size - 100 }
  _ = Ladder.new(tower, pivot.plus(direction(1).times(5)), 1)

  var ladder = Ladder.new(tower, pivot.plus(direction(0).times(5)), 0)
  expect ladder.swing(tower, -5, :anticlockwise) fails Blocked { block: at(9, 5) }
}

test "it can't be put into a wall, or along the joint between two courses" {
  expect Ladder.new(tower_of(halls), point(33, each(10, 11)), 0) fails Blocked { .. }
}

// What follows is a model that shares no arithmetic with the code. It follows many points of the
// ladder through a move in floating point, in blocks.
data Pose { x: F64, y: F64, angle: F64 }

fn pose_of(ladder: Ladder) -> Pose {
  (tail, tip) = (ladder.point_at(-5), ladder.point_at(5))
  angle = F64(tip.y - tail.y).atan2(F64(tip.x - tail.x))
  Pose { x: F64(tail.x + tip.x) / 4420.0, y: F64(tail.y + tip.y) / 4420.0, angle }
}

fn points_of(pose: Pose) -> List<(F64, F64)> {
  (cos, sin) = (pose.angle.cos(), pose.angle.sin())
  List.filled_by(101, i => (pose.x + cos * F64(i - 50) / 10.0, pose.y + sin * F64(i - 50) / 10.0))
}

// Returns how far outside the block a point is, which is negative inside it.
fn clearance(place: (F64, F64), block: Spot) -> F64 {
  max((place.0 - F64(block.column) - 0.5).abs(), (place.1 - F64(block.row) - 0.5).abs()) - 0.5
}

type Move = shift(Nudge, Nudge) | swing(Offset, Spin)
type Nudge = Int where -3 <= it <= 3

fn poses_during(ladder: Ladder, move: Move) -> List<Pose> {
  start = pose_of(ladder)
  List.filled_by(31, step => {
    done = F64(step) / 30.0
    match move {
      :shift(x, y) => Pose {
        ..start,
        x: start.x + F64(x) * done / 2.0,
        y: start.y + F64(y) * done / 2.0,
      }
      :swing(offset, spin) => {
        end = direction(turned(ladder.heading, spin))
        turn = (F64(end.y).atan2(F64(end.x)) - start.angle).sin().asin()
        angle = start.angle + turn * done
        x = start.x + F64(offset) * (start.angle.cos() - angle.cos())
        y = start.y + F64(offset) * (start.angle.sin() - angle.sin())
        Pose { x, y, angle }
      }
    }
  })
}

fn attempt(edit ladder: Ladder, tower: Tower, move: Move) -> Spot? {
  match move {
    :shift(x, y) => ladder.shift(tower, point(x, y)) catch e { return e.block }
    :swing(offset, spin) => ladder.swing(tower, offset, spin) catch e { return e.block }
  }

  none
}

type HalfColumn = Int where 0 <= it <= 60
type HalfRow = Int where 2 <= it <= 24

test "a move is refused just when a model hits masonry" (
  x: HalfColumn,
  y: HalfRow,
  heading: Heading,
  moves: [Move; 6],
) {
  tower = tower_of(halls)
  var ladder = Ladder.new(tower, point(x, y), heading) catch _ { return }
  for move in moves {
    poses = poses_during(ladder, move)
    places = poses.flat_map(pose => points_of(pose))
    if attempt(edit ladder, tower, move) is some(block) {
      // The model's points are a tenth of a block apart.
      expect tower.is_solid(block) and places.any(place => clearance(place, block) < 0.1)
      continue
    }

    for place in places {
      block = at(place.0.floor().to_int_clamped(-99, 99), place.1.floor().to_int_clamped(-99, 99))
      expect not tower.is_solid(block) or clearance(place, block) > -1e-9
    }

    (expected, actual) = (poses[poses.size - 1], pose_of(ladder))
    expect (expected.x - actual.x).abs() + (expected.y - actual.y).abs() < 1e-9
  }
}
