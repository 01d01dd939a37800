import ./sketch { at, tower_of }

const porch = """
  .....
  ..#..
  .....
  H....
  #m#.i
  """

test "a block is known by its top" {
  tower = tower_of(porch)
  expect tower.floor_under(tower.home) == :stone
  expect tower.floor_under(at(1, 1)) == :moss
  expect tower.floor_under(at(3, 1)) is none
}

test "past the grid there's bedrock, sky and more of the same ground" {
  tower = tower_of(porch)
  expect tower.is_solid(at(3, -1)) and not tower.is_solid(at(2, 5))
  expect tower.is_solid(at(each(-90, -1, 5, 90), 0))
  expect tower.block(at(90, 0)) == :ice and not tower.is_solid(at(-90, 1))
}

test "she needs a floor and headroom, inside the grid" {
  tower = tower_of(porch)
  expect tower.can_stand_at(at(1, 1))
  expect not tower.can_stand_at(at(each(-1, 2, 3, 5), 1))
}
