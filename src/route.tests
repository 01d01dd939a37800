import ./sketch { tower_of }

const yard = """
  .....................V.
  ..................#####
  ..................#####
  ..................#####
  ..................#####
  ..................#####
  .H................#####
  ####....##mmmmmmmm#####
  ####....###############
  """

fn route_through(picture: Str) -> List<Move>? {
  tower = tower_of(picture)
  quick_search(tower, Scene.new(tower))
}

test "it bridges the gap both ways, and uses a sandbag on the moss" {
  moves = route_through(yard) else panic("it found no route")
  expect finishes(tower_of(yard), moves)
  expect moves.count(move => move is :set_down_or_pick_up) == 6
  expect moves.count(move => move is :drop_bag) == 1
}

test "a route that's cut short or skips its sandbag doesn't finish" {
  moves = route_through(yard) else panic("it found no route")
  expect not finishes(tower_of(yard), moves[..moves.size - 1])
  expect not finishes(tower_of(yard), moves.filter(move => move is not :drop_bag))
}

test "there's no route to a ledge that's higher than the ladder is long" {
  cliff = ".........V\n" + ".........#\n".repeat(9) + "H........#\n##########"
  expect route_through(cliff) is none
}
