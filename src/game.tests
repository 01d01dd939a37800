// Plays real towers, by following the route part of the way and then wandering off it.
import random
import ./geometry { block_size }
import ./handling { hands_at }
import ./ladder { Blocked, Ladder }
import ./tower { Floor, Spot, Tower }
import ./wandering { any_move, wander }

fn new_game(seed: Int) -> Game { Game.new(Frozen.of(ruin.generate(u64(seed)))) }

// Plays the route up to its first sandbag, leaves that out, and climbs until she slips.
fn climb_carelessly(edit game: Game) -> Scene {
  route = copy game.ruin.route
  for move in route[..route.find(:drop_bag) else panic("it needs no sandbag")] {
    _ = game.play(move)
  }

  loop {
    before = game.scene
    if game.play(:climb_up) is not none { return before }
  }
}

test "a slip costs a minute, and undo puts her back on the last rung without the minute" {
  var game = new_game(0)
  before = climb_carelessly(edit game)
  seconds = game.earlier.size - 1 + 60
  expect game.seconds == seconds and game.slips == 1 and game.scene.lean() is none
  expect game.undo() and game.scene == before and game.seconds == seconds and game.slips == 1
}

test "the route finishes in par, and all of it can be undone" {
  var game = new_game(1)
  (start, route) = (game.scene, copy game.ruin.route)
  for move in route { _ = game.play(move) }
  expect game.is_finished() and game.seconds == game.par_seconds()
  for _ in route { expect game.undo() }
  expect game.scene == start and not game.undo()
}

test "undoing her visit to the weathervane takes it back" {
  var game = new_game(1)
  for move in copy game.ruin.route {
    if not game.scene.has_reached_vane { _ = game.play(move) }
  }

  expect game.scene.has_reached_vane and not game.is_finished()
  expect game.undo() and not game.scene.has_reached_vane
  while game.undo() { expect not game.is_finished() }
}

fn Game.saved(self) -> SavedGame {
  SavedGame { steps: @steps, seconds: @seconds, is_hinted: @is_hinted }
}

test "a resumed game is the one that was saved, whatever she has done and undone" {
  set_time_limit(120s)
  seed = each(0..3)
  var game = new_game(seed), rng = random.new(seed)
  _ = climb_carelessly(edit game)
  for turn in 0..200 {
    expect Game.resume(game.ruin, game.saved()) == game
    if turn == 100 { game.mark_hinted() }
    if rng.chance(0.3) {
      _ = game.undo()
    } else {
      _ = game.play(any_move(edit rng)) catch _ { none }
    }
  }
}

test "steps that she couldn't have left a game with aren't resumed" {
  ruin = new_game(2).ruin
  route = ruin.route.map(move => Step.move(move))
  right = Step.move(:walk_right)
  impossible: List<(List<Step>, Int)> = [
    ([], 0),
    ([:undo, right], 1),
    ([right, :move(:climb_up)], 1),
    ([right, :move(:climb_up)], 2),
    ([right, right, :undo], 1),
    (route, route.size),
    (route + [:undo], route.size),
    (route + [right], route.size + 1),
  ]

  for (steps, seconds) in impossible {
    expect Game.resume(ruin, SavedGame { steps, seconds, is_hinted: false }) is none
  }
}

// Returns a point of the ladder in blocks, `rungs` up from its foot.
fn along(ladder: Ladder, rungs: F64) -> (F64, F64) {
  (foot, top) = (ladder.foot(), ladder.top())
  x = F64(foot.x) + F64(top.x - foot.x) * rungs / 10.0
  y = F64(foot.y) + F64(top.y - foot.y) * rungs / 10.0
  (x / F64(block_size), y / F64(block_size))
}

fn block_at(x: F64, y: F64) -> Spot {
  Spot { column: x.floor().to_int_clamped(-99, 99), row: y.floor().to_int_clamped(-99, 99) }
}

// Works the number out afresh from where the ladder is: it feels under the ladder for the floor and
// the corner, and balances the forces in floating point.
fn measured_highest_rung(tower: Tower, scene: Scene) -> Int {
  (foot_x, foot_y) = along(scene.ladder, 0.0)
  (next_x, next_y) = along(scene.ladder, 1.0)
  (cos, sin) = ((next_x - foot_x).abs(), next_y - foot_y)
  behind = foot_x - 1e-6 * (next_x - foot_x)
  floor = tower.block(block_at(behind, foot_y - 1e-6)) else panic("its foot is on nothing")
  bags = scene.bags.count(bag => bag == block_at(behind, foot_y + 1e-6))

  rise = [2.0, 3.0, 4.0, 5.0, 6.0, 7.0, 8.0, 9.0].first_where(height => {
    (x, y) = along(scene.ladder, height / sin + 0.002)
    height / sin < 10.0 and tower.is_solid(block_at(x, y - 0.01))
  }) else panic("it's leaning on nothing")

  to_corner = rise / sin

  [1.0, 2.0, 3.0, 4.0, 5.0, 6.0, 7.0, 8.0, 9.0].count(rung => {
    push = (12.0 * 5.0 + 60.0 * rung) * cos / to_corner
    support = 72.0 + 20.0 * F64(bags) - push * cos
    rung < to_corner - 1e-6 and push * sin <= support * F64(floor.grip) / 100.0
  })
}

fn expect_sound(tower: Tower, scene: Scene) {
  spot = scene.spot()
  expect tower.has_room_at(spot)
  for tenth in 0..=100 {
    (x, y) = along(scene.ladder, F64(tenth) / 10.0)
    expect not tower.is_solid(block_at(x, y + 1e-9))
  }

  is_on_floor = tower.floor_under(spot) is not none
  (foot, top) = (along(scene.ladder, 0.0), along(scene.ladder, 10.0))
  is_on_bridge =
    foot.1 == F64(spot.row) and top.1 == foot.1 and foot.0 < F64(spot.column) + 0.5 < top.0
  match scene.stance {
    :carrying(_) => expect is_on_floor
      and any offset in -5..=5 { scene.ladder.point_at(offset) == hands_at(spot) }
    :empty_handed(_, _) => expect is_on_floor or is_on_bridge
    :climbing(_, _) => {}
  }

  for bag in scene.bags {
    expect bag is none or (bag is some(place) and tower.can_stand_at(place))
  }

  if scene.lean() is some(lean) {
    expect scene.highest_rung(lean) == measured_highest_rung(tower, scene)
  }
}

test "wherever she wanders, the scene is sound and the number matches the ladder's real position" {
  set_time_limit(120s)
  seed = each(0..6)
  var game = new_game(seed), rng = random.new(seed), slips = 0
  (tower, route) = (copy game.ruin.tower, copy game.ruin.route)
  for planned in route {
    var wandering = copy game.scene
    wander(edit rng, 25, move => {
      slip = wandering.act(tower, move) catch _ { return false }
      if slip is not none { slips += 1 }
      expect_sound(tower, wandering)
      true
    })

    _ = game.play(planned)
    expect_sound(tower, game.scene)
  }

  expect slips > 0
}

// A yard with pillars, shelves and pits wherever they happen to fall, which no generator would
// build.
fn jumble(edit rng: random.Rng) -> Tower {
  var tower = Tower.new(30, 16)
  tower.home = Spot { column: 15, row: 3 }
  for column in 0..30 {
    floor = rng.choice(Floor.all)
    depth = if column != 15 and rng.chance(0.1) { rng.between(0, 2) } else { 3 }
    for row in 0..depth { tower.set(Spot { column, row }, floor) }
  }

  for _ in 0..rng.between(2, 8) {
    column = if rng.chance(0.5) { rng.between(0, 7) } else { rng.between(21, 27) }
    top = rng.between(3, 11)
    for row in (if rng.chance(0.5) { 3 } else { top })..=top {
      for across in 0..rng.between(1, 3) {
        tower.set(Spot { column: column + across, row }, rng.choice(Floor.all))
      }
    }
  }

  tower
}

test "in a jumble of masonry, no move panics and the scene matches the model" {
  set_time_limit(120s)
  var rng = random.new(each(0..4)), climbs = 0, slips = 0
  for _ in 0..50 {
    tower = jumble(edit rng)
    var scene = Scene.new(tower)
    wander(edit rng, 600, move => {
      slip = scene.act(tower, move) catch _ { return false }
      if slip is not none { slips += 1 }
      if scene.stance is :climbing(_, _) { climbs += 1 }
      expect_sound(tower, scene)
      true
    })
  }

  expect climbs > 0 and slips > 0
}

// A model of F. She presses whichever of Z and X brings the higher end down on its own side, until
// the ends are level. Returns the scene and the count of presses, or none if one is refused.
fn level_by_hand(tower: Tower, start: Scene) -> (Scene, Int)? {
  (one, other) = (start.ladder.point_at(-5), start.ladder.point_at(5))
  (low, high) = if one.y < other.y { (one, other) } else { (other, one) }
  swing: Move = if high.x >= low.x { :swing_clockwise } else { :swing_anticlockwise }
  var scene = start, presses = 0
  while scene.ladder.point_at(-5).y != scene.ladder.point_at(5).y {
    _ = scene.act(tower, swing) catch _ { return none }
    presses += 1
  }

  (scene, presses)
}

// Returns what F cost, or none if it was refused.
fn expect_levels_as_by_hand(before: Game) -> Int? {
  var game = copy before
  some((scene, presses)) = level_by_hand(game.ruin.tower, game.scene) else {
    expect game.play(:level_ladder) fails Blocked { .. }
    expect game == before
    return none
  }

  expect game.play(:level_ladder) is none
  expect game.scene == scene and game.seconds == before.seconds + presses
  expect game.undo() and game.scene == before.scene and game.seconds == before.seconds + presses
  presses
}

test "wherever she carries it, F does what Z or X would, in the same time, or nothing" {
  set_time_limit(120s)
  seed = each(0..3)
  var game = new_game(seed), rng = random.new(seed), costs = Set<Int>(), headings = Set<Int>()
  var refusals = 0
  for planned in copy game.ruin.route {
    var wandering = copy game
    wander(edit rng, 12, longest_hold: 9, move => {
      _ = wandering.play(move) catch _ { return false }
      if wandering.scene.stance is not :carrying(_) or wandering.scene.ladder.tilt() == 0 {
        return false
      }

      _ = headings.add(wandering.scene.ladder.heading)
      if expect_levels_as_by_hand(wandering) is some(cost) {
        _ = costs.add(cost)
      } else {
        refusals += 1
      }

      true
    })

    _ = game.play(planned)
  }

  expect costs == Set.of([1, 2, 3, 4, 5, 6, 7, 8]) and headings.size == 30 and refusals > 0
}
