import ./geometry { Heading }
import ./sketch { at, tower_of }

const yard = """
  ..............................
  ..............................
  ..............................
  ........................######
  ........................######
  ........................######
  ........................######
  ........................######
  ........................######
  ######....#########%=mi#######
  """

fn held(tower: Tower, spot: Spot, heading: Heading, offset: Offset) -> Ladder {
  Ladder.new(tower, hands_at(spot).minus(direction(heading).times(offset)), heading)
}

test "the angle decides where the foot lands" {
  tower = tower_of(yard)
  (heading, column, floor, top) = each(
    (7, 22, Floor.ice, 6),
    (6, 21, Floor.moss, 6),
    (5, 20, Floor.boards, 6),
    (4, 18, Floor.stone, 8),
  )
  rest = set_down(tower, held(tower, at(column, 1), heading, -3)) else panic("it didn't lean")
  expect rest.lean
    == Lean { foot: at(column, 1), ledge: at(24, 7), slope: heading, rise: 6, floor, top }

  // It touches the floor and the corner.
  expect rest.ladder.foot().y == block_size
  to_corner = Point { x: 24, y: 7 }.times(block_size).minus(rest.ladder.foot())
  expect direction(heading).perpendicular().dot(to_corner).abs() < block_size
}

test "it won't lean upright, away from the ledge, out of reach or where it's too short" {
  tower = tower_of(yard)
  (column, heading) = each((22, 8), (22, 9), (17, 7), (15, 3))
  expect set_down(tower, held(tower, at(column, 1), heading, -3)) is none
}

test "she can lower it from a ledge, and take it back" {
  tower = tower_of(yard)
  lowered = held(tower, at(24, 7), 7, 3)
  rest = set_down(tower, lowered) else panic("it didn't lean")
  expect rest.lean?.foot == at(22, 1)
  expect pick_up(tower, rest.ladder, at(24, 7))?.point_at(3) == hands_at(at(24, 7))
  expect pick_up(tower, rest.ladder, at(27, 7)) is none
}

test "it's laid over a gap only with a floor under each end" {
  tower = tower_of(yard)
  expect set_down(tower, held(tower, at(5, 1), 0, 1)) is none
  rest = set_down(tower, held(tower, at(5, 1), 0, 0)) else panic("it wasn't laid")
  expect rest.lean is none and is_bridge(tower, rest.ladder)
  expect pick_up(tower, rest.ladder, at(10, 1))?.point_at(5) == hands_at(at(10, 1))
}

test "it won't lean where she has no room to climb" {
  var tower = tower_of(yard)
  leaning = set_down(tower, held(tower, at(24, 7), 7, 3))?.ladder else panic("it didn't lean")
  tower.set(at(22, 4), :stone)
  _ = Ladder.new(tower, leaning.middle, leaning.heading)  // The ladder itself still fits.
  expect set_down(tower, held(tower, at(24, 7), 7, 3)) is none
}

test "a foot on the joint between two floors is on the one that it would skid onto" {
  tower = tower_of("""
    ....................
    ....................
    ....................
    ###..............###
    ###..............###
    ###..............###
    ###%%%%iiiiii%%%%###
    """)
  (heading, column) = each((3, 12), (13, 7))
  rest = set_down(tower, held(tower, at(column, 1), heading, -2)) else panic("it didn't lean")
  expect rest.ladder.foot().x % block_size == 0
  expect rest.lean?.foot == at(column, 1) and rest.lean?.floor == :ice
}

test "a ladder that touches two ledges leans on the lower" {
  tower = tower_of("""
    ..............
    ..............
    ..............
    ...........###
    ...........###
    ...........###
    .......#######
    .......#######
    ##############
    """)
  rest = set_down(tower, held(tower, at(4, 1), 3, -3)) else panic("it didn't lean")
  expect rest.lean?.ledge == at(7, 3)
  expect lean_on(tower, rest.ladder, at(11, 6), 5)?.ladder == rest.ladder
}

test "a ladder that slips ends up flat, unless a wall stops its foot" {
  var tower = tower_of(yard)
  leaning = set_down(tower, held(tower, at(22, 1), 7, -3))?.ladder else panic("it didn't lean")
  expect skid(tower, leaning).last()?.tilt() == level

  tower.set(at(19, 1), :stone)
  jammed = skid(tower, leaning).last() else panic("it has no poses")
  expect jammed.tilt() == 5 and spot_of(jammed.foot()) == at(20, 1)
}
