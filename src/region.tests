import ./sketch { at, tower_of }

const pillar = """
  ....
  .#..
  ....
  """

const anywhere = Side { outward: Point { x: 0, y: 0 }, limit: 0 }

fn box(left: Int, bottom: Int, right: Int, top: Int) -> Region {
  low = Point { x: left, y: bottom }
  Region { low, high: Point { x: right, y: top }, sides: [anywhere; 4], disc: none }
}

test "a block's top may be touched, but not its sides or its underside" {
  tower = tower_of(pillar)
  (near, far) = (block_size, 2 * block_size)
  expect box(0, far, 9000, far).obstacle(tower) is none
  expect box(0, far - 1, 9000, far).obstacle(tower) == at(1, 1)
  expect box(0, near, 9000, near).obstacle(tower) == at(1, 1)
  expect box(near, 0, near, 9000).obstacle(tower) == at(1, 1)
  expect box(far, 0, far, 9000).obstacle(tower) == at(1, 1)
  expect box(far + 1, 0, far + 1, 9000).obstacle(tower) is none
}

test "a side or a disc cuts a corner off the box" {
  tower = tower_of(pillar)
  whole = box(0, 0, 9000, 9000)
  (limit, radius, is_clear) = each((4419, 3125, true), (4420, 3126, false))
  diagonal = Side { outward: Point { x: 1, y: 1 }, limit }
  expect (Region { ..whole, sides: [diagonal; 4] }.obstacle(tower) is none) == is_clear
  disc = Disc { center: Point { x: 0, y: 0 }, radius }
  expect (Region { ..whole, disc }.obstacle(tower) is none) == is_clear
}
