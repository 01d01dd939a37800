// Plays moves for tests, from their keys as test/typing.stet writes them.
import /test/typing { presses_in }
import ./keys { key_name }
import ./ruin
import ./scene { Move, Scene }
import ./tower { Tower }

fn move_for(name: Str) -> Move {
  Move.all.first_where(move => key_name(move) == name) else panic("{name} makes no move")
}

pub fn play(tower: Tower, keys: Str) -> Scene {
  var scene = Scene.new(tower)
  for name in presses_in(keys) { _ = scene.act(tower, move_for(name)) }
  scene
}

// Returns the keys that the hints give from the start.
pub fn route_of(tower: u64) -> Text {
  ruin.generate(tower).route.map(move => key_name(move)).join(" ")
}
