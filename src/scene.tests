import ./sketch { at, tower_of }

table move_for(key: Char) -> Move {
  '<'  => :walk_left
  '>'  => :walk_right
  'z'  => :swing_anticlockwise
  'x'  => :swing_clockwise
  'a'  => :slide_left
  'd'  => :slide_right
  'w'  => :slide_up
  's'  => :slide_down
  else => :set_down_or_pick_up
}

fn after(picture: Str, keys: Str) -> Scene {
  tower = tower_of(picture)
  var scene = Scene.new(tower)
  for key in keys.chars { _ = scene.act(tower, move_for(key)) }
  scene
}

const gatehouse = """
  ........#.....
  ........#.....
  ........#.....
  ..............
  ..............
  H..........#..
  ##############
  ##############
  """

test "she carries the ladder through a doorway and over a step" {
  scene = after(gatehouse, "ddddd>>>>>>>>>>>>")
  expect scene.stance == :carrying(at(12, 2)) and scene.ladder.foot() == hands_at(at(12, 2))
}

test "the end that's still in the doorway stops her stepping up" {
  expect after(gatehouse, ">>>>>>>>>>>") fails Blocked { block: at(8, 5) }
}

test "a raised ladder hits the lintel, and a lowered end hits the floor" {
  expect after(gatehouse, "z>>>") fails Blocked { block: at(8, 5) }
  expect after(gatehouse, "zz") fails Blocked { .. }
}

test "it slides the way that the key points, as far as its end" {
  expect after(gatehouse, "zw").ladder == after(gatehouse, "zd").ladder
  expect after(gatehouse, "xw").ladder == after(gatehouse, "xa").ladder
  expect after(gatehouse, "aaaaaa") fails Refusal.at_the_end
  expect after(gatehouse, "w") fails Refusal.slides_sideways
  expect after(moat, "dddzzzzzzzzd") fails Refusal.slides_upright
}

const moat = """
  ..............#
  ..............#
  H.............#
  ###.....#######
  ###.....#######
  """

test "she won't step into a gap, but crosses it on the ladder" {
  expect after(moat, ">>>") fails Refusal.edge
  expect after(moat, ">> ") fails Refusal.unsupported
  expect after(moat, ">>d >>> ") fails Refusal.on_the_bridge
  expect after(moat, ">>d >>>>>> ").stance == :carrying(at(8, 2))
  expect after(moat, ">>d >>>>>> <") fails Refusal.edge
}

test "she has to be beside the ladder to lift it" {
  expect after(moat, ">>d >>>>>>>>>>> ") fails Refusal.out_of_reach
  expect after(moat, ">>d >>>>>>>>>>>>") fails Refusal.wall
  expect after(moat, ">>d z") fails Refusal.not_carrying
}
