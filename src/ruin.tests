test "a seed always gives the same tower, and another seed gives another" {
  expect generate(7).tower == generate(7).tower and generate(7).tower != generate(8).tower
}

test "every height of ledge has a patch at every price that's used" {
  expect not patches(each(6..=max_rise), each(0, 1)).is_empty()
}

test "a plan can be drawn from any seed" (seed: u64) {
  var rng = random.new(seed)
  (tower, _) = draw_plan(edit rng)
  expect tower.can_stand_at(tower.home) and tower.can_stand_at(tower.vane)
}

test "the way through a tower bridges a gap, swings the ladder and needs a sandbag" {
  set_time_limit(120s)
  ruin = generate(u64(each(0..12)))
  var scene = Scene.new(ruin.tower), has_bridged = false
  for move in ruin.route {
    expect scene.act(ruin.tower, move) is none
    if scene.stance is :empty_handed(spot, _) and not ruin.tower.can_stand_at(spot) {
      has_bridged = true
    }
  }

  expect scene.is_finished(ruin.tower) and has_bridged
  expect ruin.route.has(:swing_clockwise) and ruin.route.has(:drop_bag)
}
