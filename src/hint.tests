import random { Rng }
import ./ruin
import ./sketch { tower_of }
import ./wandering { wander }

// The cliff takes all of her sandbags, and she can leave them on either side of the pit.
const icy_yard = """
  ..............................V.
  ............................####
  ............................####
  ............................####
  ##..........................####
  ##..........................####
  ##..........................####
  ##......H...................####
  ############....####iiiiiiii####
  ############....####iiiiiiii####
  ############....####iiiiiiii####
  """

fn expect_finishes(tower: Tower, start: Scene, moves: [Move]) {
  var scene = start
  for move in moves {
    expect not scene.is_finished(tower)
    scene = route.after(tower, scene, move) else panic("a move was refused, or she slipped")
  }

  expect scene.is_finished(tower)
}

// Wanders until she has put down a sandbag, and then a little further. She never slips or drops one
// from a ledge, so she can always get back what she had.
fn leave_bag(tower: Tower, edit scene: Scene, edit rng: Rng) {
  carried = scene.bags_in_hand()
  var turns_left = 300
  while turns_left > 0 {
    if scene.bags_in_hand() < carried { turns_left -= 1 }
    move = rng.choice(Move.all) else panic("there are moves")
    if move is :gather_bag { continue }
    if move is :drop_bag and scene.lean()?.foot.row != scene.spot().row { continue }
    for _ in 0..rng.between(1, 12) {
      if move is :drop_bag and scene.bags_in_hand() < carried { break }
      scene = route.after(tower, scene, move) else break
    }
  }
}

test "wherever she has left sandbags that she can fetch, a hint leads home" {
  set_time_limit(120s)
  tower = tower_of(icy_yard)
  var scene = Scene.new(tower), rng = random.new(each(0..60))
  for _ in 0..3 {
    leave_bag(tower, edit scene, edit rng)
    moves = way_home(tower, scene) else panic("it found no route with sandbags at {scene.bags}")
    expect_finishes(tower, scene, moves)
  }
}

test "in real towers, even after slips, the search by zones misses no quick route" {
  set_time_limit(120s)
  seed = each(0..4)
  generated = ruin.generate(u64(seed))
  var scene = Scene.new(generated.tower), rng = random.new(seed)
  for done, planned in generated.route {
    if done % 120 == 119 {
      var wandering = copy scene
      wander(edit rng, 100, move => {
        if wandering.is_finished(generated.tower) { return false }
        _ = wandering.act(generated.tower, move) catch _ { return false }
        true
      })

      by_zones = search_by_zones(generated.tower, wandering)
      if by_zones is some(moves) { expect_finishes(generated.tower, wandering, moves) }
      if route.quick_search(generated.tower, wandering) is some(quick) {
        expect by_zones is not none and way_home(generated.tower, wandering) == quick
      }
    }

    _ = scene.act(generated.tower, planned)
  }
}

test "the search by zones can start from any rung, going up or coming down" {
  tower = tower_of(icy_yard)
  var scene = Scene.new(tower)
  for move in route.quick_search(tower, scene) else panic("it found no route") {
    _ = scene.act(tower, move)
    if scene.stance is not :climbing(_, _) { continue }
    expect_finishes(tower, scene, search_by_zones(tower, scene) else panic("it found no route"))
  }
}

test "there's no hint if she'd need more sandbags than she has" {
  // Those that hold the first climb have to stay there, so the second can't be on ice too.
  terrace = each("i", "%")
  tower = tower_of(
    "..........................V.\n"
      + "........................####\n".repeat(7)
      + "............{terrace.repeat(12)}####\n"
      + "............################\n".repeat(5)
      + "......H.....################\n"
      + "iiiiiiiiiiii################"
  )
  expect (way_home(tower, Scene.new(tower)) is none) == (terrace == "i")
}
