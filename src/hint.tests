import random { Rng }
import ./sketch { tower_of }

// The cliff takes all of her sandbags, and she can leave them on either side of the pit.
const icy_yard = """
  ..............................V.
  ............................####
  ............................####
  ............................####
  ##..........................####
  ##..........................####
  ##..........................####
  ##......H...................####
  ############....####iiiiiiii####
  ############....####iiiiiiii####
  ############....####iiiiiiii####
  """

fn expect_finishes(tower: Tower, start: Scene, moves: [Move]) {
  var scene = start
  for move in moves {
    expect not scene.is_finished(tower)
    scene = route.after(tower, scene, move) else panic("a move was refused, or she slipped")
  }

  expect scene.is_finished(tower)
}

// Wanders until she has put down a sandbag, and then a little further. She never slips or drops one
// from a ledge, so she can always get back what she had.
fn leave_bag(tower: Tower, edit scene: Scene, edit rng: Rng) {
  carried = scene.bags_in_hand()
  var turns_left = 300
  while turns_left > 0 {
    if scene.bags_in_hand() < carried { turns_left -= 1 }
    move = rng.choice(Move.all) else panic("there are moves")
    if move is :gather_bag { continue }
    if move is :drop_bag and scene.lean()?.foot.row != scene.spot().row { continue }
    for _ in 0..rng.between(1, 12) {
      if move is :drop_bag and scene.bags_in_hand() < carried { break }
      scene = route.after(tower, scene, move) else break
    }
  }
}

test "wherever she has left sandbags that she can fetch, a hint leads home" {
  set_time_limit(120s)
  tower = tower_of(icy_yard)
  var scene = Scene.new(tower), rng = random.new(each(0..60))
  for _ in 0..3 {
    leave_bag(tower, edit scene, edit rng)
    moves = find(tower, scene) else panic("it found no route with sandbags at {scene.bags}")
    expect_finishes(tower, scene, moves)
  }
}
