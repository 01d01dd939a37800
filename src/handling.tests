import random
import ./geometry { Heading }
import ./sketch { at, tower_of }

const yard = """
  ..............................
  ..............................
  ..............................
  ........................######
  ........................######
  ........................######
  ........................######
  ........................######
  ........................######
  ######....#########%=mi#######
  """

fn held(tower: Tower, spot: Spot, heading: Heading, offset: Offset) -> Ladder {
  Ladder.new(tower, hands_at(spot).minus(direction(heading).times(offset)), heading)
}

test "the angle decides where the foot lands" {
  tower = tower_of(yard)
  (heading, column, floor, top) = each(
    (7, 22, Floor.ice, 6),
    (6, 21, Floor.moss, 6),
    (5, 20, Floor.boards, 6),
    (4, 18, Floor.stone, 8),
  )
  rest = set_down(tower, held(tower, at(column, 1), heading, -3)) else panic("it didn't lean")
  expect rest.lean
    == Lean { foot: at(column, 1), ledge: at(24, 7), slope: heading, rise: 6, floor, top }

  // It touches the floor and the corner.
  expect rest.ladder.foot().y == block_size
  to_corner = Point { x: 24, y: 7 }.times(block_size).minus(rest.ladder.foot())
  expect direction(heading).perpendicular().dot(to_corner).abs() < block_size
}

test "it won't lean upright, away from the ledge, out of reach or where it's too short" {
  tower = tower_of(yard)
  (column, heading) = each((22, 8), (22, 9), (17, 7), (15, 3))
  expect set_down(tower, held(tower, at(column, 1), heading, -3)) is none
}

test "she can lower it from a ledge, and take it back" {
  tower = tower_of(yard)
  lowered = held(tower, at(24, 7), 7, 3)
  rest = set_down(tower, lowered) else panic("it didn't lean")
  expect rest.lean?.foot == at(22, 1)
  expect pick_up(tower, rest.ladder, at(24, 7))?.point_at(3) == hands_at(at(24, 7))
  expect pick_up(tower, rest.ladder, at(27, 7)) is none
}

test "it's laid over a gap only with a floor under each end" {
  tower = tower_of(yard)
  expect set_down(tower, held(tower, at(5, 1), 0, 1)) is none
  rest = set_down(tower, held(tower, at(5, 1), 0, 0)) else panic("it wasn't laid")
  expect rest.lean is none and is_bridge(tower, rest.ladder)
  expect pick_up(tower, rest.ladder, at(10, 1))?.point_at(5) == hands_at(at(10, 1))
}

test "it won't lean where she has no room to climb" {
  var tower = tower_of(yard)
  leaning = set_down(tower, held(tower, at(24, 7), 7, 3))?.ladder else panic("it didn't lean")
  tower.set(at(22, 4), :stone)
  _ = Ladder.new(tower, leaning.middle, leaning.heading)  // The ladder itself still fits.
  expect set_down(tower, held(tower, at(24, 7), 7, 3)) is none
}

test "a foot on the joint between two floors is on the one that it would skid onto" {
  tower = tower_of("""
    ....................
    ....................
    ....................
    ###..............###
    ###..............###
    ###..............###
    ###%%%%iiiiii%%%%###
    """)
  (heading, column) = each((3, 12), (13, 7))
  rest = set_down(tower, held(tower, at(column, 1), heading, -2)) else panic("it didn't lean")
  expect rest.ladder.foot().x % block_size == 0
  expect rest.lean?.foot == at(column, 1) and rest.lean?.floor == :ice
}

test "a ladder that touches two ledges leans on the lower" {
  tower = tower_of("""
    ..............
    ..............
    ..............
    ...........###
    ...........###
    ...........###
    .......#######
    .......#######
    ##############
    """)
  rest = set_down(tower, held(tower, at(4, 1), 3, -3)) else panic("it didn't lean")
  expect rest.lean?.ledge == at(7, 3)
  expect lean_on(tower, rest.ladder, at(11, 6), 5)?.ladder == rest.ladder
}

test "a ladder that slips ends up flat, unless a wall stops its foot" {
  var tower = tower_of(yard)
  leaning = set_down(tower, held(tower, at(22, 1), 7, -3))?.ladder else panic("it didn't lean")
  expect skid(tower, leaning).last()?.tilt() == level

  tower.set(at(19, 1), :stone)
  jammed = skid(tower, leaning).last() else panic("it has no poses")
  expect jammed.tilt() == 5 and spot_of(jammed.foot()) == at(20, 1)
}

// A slow model, which tries the ladder on every corner in the tower. Returns the square of how far
// it would move for each lean.
fn distances_to_leans(tower: Tower, ladder: Ladder) -> List<Int> {
  (foot, top) = (ladder.foot(), ladder.top())
  step = Point { x: (top.x - foot.x) / 10, y: (top.y - foot.y) / 10 }
  toward = step.x.sign()
  var distances = List<Int>()
  for index in 0..tower.width * tower.height {
    ledge = at(index % tower.width, index / tower.width)
    if not tower.can_stand_at(ledge) or tower.is_solid(ledge.step(-toward, -1)) { continue }
    corner = Point { x: ledge.column + (1 - toward) / 2, y: ledge.row }.times(2210)
    for rise in 2..=9 {
      rungs = [1, 2, 3, 4, 5, 6, 7, 8, 9, 10].filter(rung => rung * step.y < rise * 2210)
      run = (rise * 2210 * step.x.abs()).ceil_div(step.y)
      end = corner.minus(Point { x: toward * run, y: rise * 2210 })
      move = end.minus(foot)
      fits = 10 * step.y > rise * 2210
        and move.squared_length() <= 6630 * 6630
        and tower.can_stand_at(spot_of(end.minus(Point { x: toward, y: 0 })))
        and rungs.all(rung => tower.has_room_at(spot_of(end.plus(step.times(rung)))))
      if not fits { continue }
      var moved = copy ladder
      moved.shift(tower, move) catch _ { continue }
      distances.push(move.squared_length())
    }
  }

  distances
}

test "it leans wherever a model can, and in the nearest place" {
  set_time_limit(120s)
  var rng = random.new(0), choices = 0
  for _ in 0..300 {
    var tower = Tower.new(24, 12)
    for _ in 0..10 {
      shelf = at(rng.below(22), rng.below(10))
      for across in 0..rng.between(1, 3) { tower.set(shelf.step(across, 0), :stone) }
    }

    for _ in 0..200 {
      spot = at(rng.below(24), rng.below(8))
      ladder = held(tower, spot, rng.below(32), rng.between(-5, 5)) catch _ { continue }
      if ladder.heading % 8 == 0 { continue }
      distances = distances_to_leans(tower, ladder)
      if Set.of(distances).size > 1 { choices += 1 }
      moved = set_down(tower, ladder).map(rest => rest.ladder.middle.minus(ladder.middle))
      expect moved?.squared_length() == distances.min()
    }
  }

  expect choices > 10
}
