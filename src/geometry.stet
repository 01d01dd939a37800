// Points, and the angles that the ladder can be held at. It's all in whole numbers, so nothing is
// ever rounded.

// The side of a block, which is also the distance between two rungs. Many right triangles with
// whole sides have this hypotenuse, so a rung's length is exact at each of the angles below.
pub const block_size = 2210

// x runs to the right, and y runs up.
pub data Point { x: Int, y: Int }

pub fn Point.plus(self, other: Point) -> Point { Point { x: @x + other.x, y: @y + other.y } }
pub fn Point.minus(self, other: Point) -> Point { Point { x: @x - other.x, y: @y - other.y } }
pub fn Point.times(self, factor: Int) -> Point { Point { x: @x * factor, y: @y * factor } }
pub fn Point.dot(self, other: Point) -> Int { @x * other.x + @y * other.y }
pub fn Point.squared_length(self) -> Int { @x * @x + @y * @y }

// Returns this vector turned anticlockwise by a right angle.
pub fn Point.perpendicular(self) -> Point { Point { x: -@y, y: @x } }

// The ladder's angle, in notches anticlockwise from pointing right.
pub const half_turn = 16
pub const full_turn = 2 * half_turn
pub type Heading = Int where 0 <= it < full_turn
pub const level: Heading = 0
pub const upright: Heading = 8

pub table Spin  | notches: Int {
  anticlockwise | 1
  clockwise     | -1
}

pub fn turned(heading: Heading, spin: Spin) -> Heading {
  (heading + spin.notches).floor_mod(full_turn)
}

// The fewest swings that lead from one heading to the other.
pub spec fn notches_between(from: Heading, to: Heading) -> Int {
  min((to - from).abs(), full_turn - (to - from).abs())
}

table first_quadrant(notches: Int) -> (Int, Int) {
  0    => (2210, 0)
  1    => (2142, 544)
  2    => (2002, 936)
  3    => (1768, 1326)
  4    => (1488, 1634)
  5    => (1122, 1904)
  6    => (850, 2040)
  7    => (544, 2142)
  else => (0, 2210)
}

// Returns the step from one rung to the next.
pub fn direction(heading: Heading) -> Point {
  // The ladder is the same length at every angle.
  claim result.x * result.x + result.y * result.y == block_size * block_size

  tilt = heading % half_turn
  (x, y) = first_quadrant(min(tilt, half_turn - tilt))
  rising = Point { x: if tilt > upright { -x } else { x }, y }
  if heading < half_turn { rising } else { rising.times(-1) }
}

// Returns the angle with the floor, to the nearest degree.
pub fn degrees(heading: Heading) -> Int {
  step = direction(heading)
  F64(step.y.abs()).atan2(F64(step.x.abs())).to_degrees().round().to_int_clamped(0, 90)
}

expect [0, 1, 2, 3, 4, 5, 6, 7, 8].map(tilt => degrees(tilt)) == [0, 14, 25, 37, 48, 59, 67, 76, 90]

test "a notch turns the way it says, by less than 15 degrees" {
  heading = each(0..full_turn)
  next = turned(heading, :anticlockwise)
  sine = direction(heading).perpendicular().dot(direction(next)) * 1000 / block_size.pow(2)
  expect 0 < sine < 258 and direction(heading).dot(direction(next)) > 0
  expect turned(next, :clockwise) == heading
}
