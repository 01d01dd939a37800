import random
import ./ruin
import ./script { play }
import ./sketch { tower_of }

const yard = """
  .....................V.
  ..................#####
  ..................#####
  ..................#####
  ..................#####
  ..................#####
  .H................#####
  ####....##mmmmmmmm#####
  ####....###############
  """

fn route_through(picture: Str) -> List<Move>? {
  tower = tower_of(picture)
  quick_search(tower, Scene.new(tower))
}

test "it bridges the gap both ways, and uses a sandbag on the moss" {
  moves = route_through(yard) else panic("it found no route")
  expect finishes(tower_of(yard), moves)
  expect moves.count(move => move is :set_down_or_pick_up) == 6
  expect moves.count(move => move is :drop_bag) == 1
}

test "a route that's cut short or skips its sandbag doesn't finish" {
  moves = route_through(yard) else panic("it found no route")
  expect not finishes(tower_of(yard), moves[..moves.size - 1])
  expect not finishes(tower_of(yard), moves.filter(move => move is not :drop_bag))
}

test "there's no route to a ledge that's higher than the ladder is long" {
  cliff = ".........V\n" + ".........#\n".repeat(9) + "H........#\n##########"
  expect route_through(cliff) is none
}

// In tower 124, this leaves one sandbag upstairs and brings her down to another, holding the third.
const up_and_down = "→×13 D×5 Space →×5 Space →×5 Z D Z D Z D Z Space B ↑×10 "
  + "→ Space X → X D×3 X ←×2 X Space ←×6 Space ←×3 Z×4 →×2 Z "
  + "Space B ← Space ← X×3 →×3 X×2 D Space →×6 Space → Z×4 A×3 Space ↓×10"

test "it fetches a sandbag from upstairs, when she has put down all the others" {
  set_time_limit(120s)
  tower = ruin.generate(124).tower
  expect quick_search(tower, play(tower, "{up_and_down} B Space G")) is not none
  expect quick_search(tower, play(tower, "{up_and_down} B Space")) is not none
}

// Wanders until she has put down her last sandbag. She never slips or drops one from a ledge, so
// she can always get back what she had.
fn scatter_bags(tower: Tower, edit scene: Scene, edit rng: random.Rng) {
  loop {
    move = rng.choice(Move.all) else panic("there are moves")
    if move is :drop_bag and scene.lean()?.foot.row != scene.spot().row { continue }
    for _ in 0..rng.between(1, 6) {
      scene = after(tower, scene, move) else break
      if move is :drop_bag and scene.bags_in_hand() == 0 { return }
    }
  }
}

test "however she scatters sandbags that she could gather again, it finds a way home" {
  set_time_limit(120s)
  tower = ruin.generate(124).tower
  var scene = play(tower, up_and_down), rng = random.new(each(0..4))
  for _ in 0..3 {
    for _ in 0..5 { scatter_bags(tower, edit scene, edit rng) }
    moves = quick_search(tower, scene) else panic("it found no route with sandbags at {scene.bags}")
    var followed = scene
    for move in moves {
      followed = after(tower, followed, move) else panic("a move failed")
    }

    expect followed.is_finished(tower)
  }
}
