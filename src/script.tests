// Plays moves for tests, from a character for each.
import ./scene { Move, Scene }
import ./tower { Tower }

table move_for(key: Char) -> Move {
  '<'  => :walk_left
  '>'  => :walk_right
  'z'  => :swing_anticlockwise
  'x'  => :swing_clockwise
  'f'  => :level_ladder
  'a'  => :slide_left
  'd'  => :slide_right
  'w'  => :slide_up
  's'  => :slide_down
  '^'  => :climb_up
  'v'  => :climb_down
  'b'  => :drop_bag
  'g'  => :gather_bag
  else => :set_down_or_pick_up
}

pub fn play(tower: Tower, keys: Str) -> Scene {
  var scene = Scene.new(tower)
  for key in keys.chars { _ = scene.act(tower, move_for(key)) }
  scene
}
