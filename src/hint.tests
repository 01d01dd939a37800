import random { Rng }
import ./ruin
import ./script { play }
import ./sketch { tower_of }
import ./wandering { wander }

// The cliff takes all of her sandbags, and she can leave them on either side of the pit.
const icy_yard = """
  ..............................V.
  ............................####
  ............................####
  ............................####
  ##..........................####
  ##..........................####
  ##..........................####
  ##......H...................####
  ############....####iiiiiiii####
  ############....####iiiiiiii####
  ############....####iiiiiiii####
  """

fn expect_finishes(tower: Tower, start: Scene, moves: [Move]) {
  var scene = start
  for move in moves {
    expect not scene.is_finished(tower)
    scene = route.after(tower, scene, move) else panic("a move was refused, or she slipped")
  }

  expect scene.is_finished(tower)
}

// Holds one random key, for as long as `is_wanted` allows its move. She never slips or drops a
// sandbag from a ledge, so she can always get back what she had.
fn wander_safely(
  tower: Tower,
  edit scene: Scene,
  edit rng: Rng,
  longest_hold: Size,
  is_wanted: fn(Scene, Move) -> Bool,
) {
  wander(edit rng, 1, longest_hold, move => {
    is_from_ledge = move is :drop_bag and scene.lean()?.foot.row != scene.spot().row
    if is_from_ledge or not is_wanted(scene, move) { return false }
    scene = route.after(tower, scene, move) else return false
    true
  })
}

test "wherever she has left sandbags that she can fetch, a hint leads home" {
  set_time_limit(120s)
  tower = tower_of(icy_yard)
  var scene = Scene.new(tower), rng = random.new(each(0..60))
  for kept in [2, 1, 0] {
    // She puts down one more sandbag, and then goes a little further.
    var holds_left = 300
    while holds_left > 0 {
      if scene.bags_in_hand() == kept { holds_left -= 1 }
      wander_safely(tower, edit scene, edit rng, 12, (now, move) => {
        move is not :gather_bag and (move is not :drop_bag or now.bags_in_hand() > kept)
      })
    }

    moves = way_home(tower, scene) else panic("it found no route with sandbags at {scene.bags}")
    expect_finishes(tower, scene, moves)
  }
}

// In tower 124, this leaves one sandbag upstairs and brings her down to another, holding the third.
const up_and_down = "→×13 D×5 Space →×5 Space →×5 Z D Z D Z D Z Space B ↑×10 "
  + "→ Space X → X D×3 X ←×2 X Space ←×6 Space ←×3 Z×4 →×2 Z "
  + "Space B ← Space ← X×3 →×3 X×2 D Space →×6 Space → Z×4 A×3 Space ↓×10"

// A hint is the same in every version, so these mustn't be left to the search by zones.
fn expect_quick_hint(tower: Tower, scene: Scene) {
  moves =
    route.quick_search(tower, scene) else panic("it found no route with sandbags at {scene.bags}")
  expect way_home(tower, scene) == moves
  expect_finishes(tower, scene, moves)
}

test "a hint takes the quick route to a sandbag upstairs, when she has put down all the others" {
  set_time_limit(120s)
  tower = ruin.generate(124).tower
  expect_quick_hint(tower, play(tower, "{up_and_down} {each("B Space G", "B Space")}"))
}

test "a hint takes the quick route home, as she gathers sandbags and scatters them again" {
  set_time_limit(120s)
  tower = ruin.generate(124).tower
  var scene = play(tower, up_and_down), rng = random.new(each(0..4))
  for _ in 0..3 {
    // She puts down her last sandbag five times.
    var times = 0
    while times < 5 {
      carried = scene.bags_in_hand()
      wander_safely(tower, edit scene, edit rng, 6, (_, _) => true)
      if carried > 0 and scene.bags_in_hand() == 0 { times += 1 }
    }

    expect_quick_hint(tower, scene)
  }
}

test "in real towers, even after slips, the search by zones misses no quick route" {
  set_time_limit(120s)
  seed = each(0..4)
  generated = ruin.generate(u64(seed))
  var scene = Scene.new(generated.tower), rng = random.new(seed)
  for done, planned in generated.route {
    if done % 120 == 119 {
      var wandering = copy scene
      wander(edit rng, 100, move => {
        if wandering.is_finished(generated.tower) { return false }
        _ = wandering.act(generated.tower, move) catch _ { return false }
        true
      })

      by_zones = search_by_zones(generated.tower, wandering)
      if by_zones is some(moves) { expect_finishes(generated.tower, wandering, moves) }
      if route.quick_search(generated.tower, wandering) is some(quick) {
        expect by_zones is not none and way_home(generated.tower, wandering) == quick
      }
    }

    _ = scene.act(generated.tower, planned)
  }
}

test "the search by zones can start from any rung, going up or coming down" {
  tower = tower_of(icy_yard)
  var scene = Scene.new(tower)
  for move in route.quick_search(tower, scene) else panic("it found no route") {
    _ = scene.act(tower, move)
    if scene.stance is not :climbing(_, _) { continue }
    expect_finishes(tower, scene, search_by_zones(tower, scene) else panic("it found no route"))
  }
}

test "there's no hint if she'd need more sandbags than she has" {
  // Those that hold the first climb have to stay there, so the second can't be on ice too.
  terrace = each("i", "%")
  tower = tower_of(
    "..........................V.\n"
      + "........................####\n".repeat(7)
      + "............{terrace.repeat(12)}####\n"
      + "............################\n".repeat(5)
      + "......H.....################\n"
      + "iiiiiiiiiiii################"
  )
  expect (way_home(tower, Scene.new(tower)) is none) == (terrace == "i")
}
