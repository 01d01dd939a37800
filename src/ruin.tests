import crc
import ./script { play }

test "a seed always gives the same tower, and another seed gives another" {
  expect generate(7).tower == generate(7).tower and generate(7).tower != generate(8).tower
}

test "every height of ledge has a patch at every price that's used" {
  expect not patches(each(6..=max_rise), each(0, 1)).is_empty()
}

test "a plan can be drawn from any seed" (seed: u64) {
  var rng = random.new(seed)
  (tower, _) = draw_plan(edit rng)
  expect tower.can_stand_at(tower.home) and tower.can_stand_at(tower.vane)
}

test "the way through a tower bridges a gap, swings the ladder and needs a sandbag" {
  set_time_limit(120s)
  ruin = generate(u64(each(0..12)))
  var scene = Scene.new(ruin.tower), has_bridged = false
  for move in ruin.route {
    expect scene.act(ruin.tower, move) is none
    if scene.stance is :empty_handed(spot, _) and not ruin.tower.can_stand_at(spot) {
      has_bridged = true
    }
  }

  expect scene.is_finished(ruin.tower) and has_bridged
  expect ruin.route.has(:swing_clockwise) and ruin.route.has(:drop_bag)
}

// Sums up the masonry, the route, the rung numbers along it, and a hint for a tilted ladder.
fn fingerprint(seed: u64) -> Text {
  ruin = generate(seed)
  tower = ruin.tower
  var facts = "{tower.home} {tower.vane}", scene = Scene.new(tower)
  for row in 0..tower.height {
    for column in 0..tower.width { facts.add(tower.block(Spot { column, row })?.name else " ") }
  }

  for move in ruin.route {
    _ = scene.act(tower, move)
    facts.add(move.name)
    if scene.lean() is some(lean) { facts.add_int(scene.highest_rung(lean)) }
  }

  hint = route.quick_search(tower, play(tower, "←×2 D×5 Z×6")) else panic("it found no route")
  for move in hint { facts.add(move.name) }
  crc.crc32(0, facts).hex(8)
}

// Saved games and best times depend on these, which were taken from an earlier version.
test "a tower's number gives the same tower, par, rung numbers and hint in every version" {
  set_time_limit(120s)
  seed = each(0..6)
  expect fingerprint(u64(seed))
    == ["76ec86aa", "d67a361b", "37e3d547", "01d6e2f8", "796af3b7", "d361b439"][seed]
}
