import ./script { play }
import ./sketch { at, tower_of }

fn after(picture: Str, keys: Str) -> Scene { play(tower_of(picture), keys) }

const gatehouse = """
  ........#.....
  ........#.....
  ........#.....
  ..............
  ..............
  H..........#..
  ##############
  ##############
  """

test "she carries the ladder through a doorway and over a step" {
  scene = after(gatehouse, "D×5 →×12")
  expect scene.stance == :carrying(at(12, 2)) and scene.ladder.foot() == hands_at(at(12, 2))
}

test "the end that's still in the doorway stops her stepping up" {
  expect after(gatehouse, "→×11") fails Blocked { block: at(8, 5) }
}

test "a raised ladder hits the lintel, and a lowered end hits the floor" {
  expect after(gatehouse, "Z →×3") fails Blocked { block: at(8, 5) }
  expect after(gatehouse, "Z×2") fails Blocked { .. }
}

test "it slides the way that the key points, as far as its end" {
  expect after(gatehouse, "Z W").ladder == after(gatehouse, "Z D").ladder
  expect after(gatehouse, "X W").ladder == after(gatehouse, "X A").ladder
  expect after(gatehouse, "A×6") fails Refusal.at_the_end
  expect after(gatehouse, "W") fails Refusal.slides_sideways
  expect after(moat, "D×3 Z×8 D") fails Refusal.slides_upright
}

const corbel = """
  ..................
  ............#.....
  ..................
  ..................
  ..................
  ..................
  ..................
  ..................
  .H................
  ##################
  """

test "it isn't leveled through a block, though it would end up clear and the other way is open" {
  tower = tower_of(corbel)
  upright = "D×5 Z×8 →×7"
  expect after(corbel, "D×5 →×7").ladder.tilt() == level
  expect after(corbel, "{upright} X").ladder.tilt() == 7
  expect after(corbel, "{upright} Z F").ladder.tilt() == level

  var scene = after(corbel, upright)
  expect scene.act(tower, :level_ladder) fails Blocked { block: at(12, 8) }
  expect scene == after(corbel, upright)
}

const moat = """
  ..............#
  ..............#
  H.............#
  ###.....#######
  ###.....#######
  """

test "she won't step into a gap, but crosses it on the ladder" {
  expect after(moat, "→×3") fails Refusal.edge
  expect after(moat, "→×2 Space") fails Refusal.unsupported
  expect after(moat, "→×2 D Space →×3 Space") fails Refusal.on_the_bridge
  expect after(moat, "→×2 D Space →×6 Space").stance == :carrying(at(8, 2))
  expect after(moat, "→×2 D Space →×6 Space ←") fails Refusal.edge
}

test "she has to be beside the ladder to lift it" {
  expect after(moat, "→×2 D Space →×11 Space") fails Refusal.out_of_reach
  expect after(moat, "→×2 D Space →×12") fails Refusal.wall
  expect after(moat, "→×2 D Space Z") fails Refusal.not_carrying
}

const mossy_yard = """
  ................V.
  ............######
  ............######
  ............######
  ............######
  ............######
  .H..........######
  mmmmmmmmmmmm######
  """

// This leans the ladder at 76 degrees, and leaves her at its foot.
const lean_it = "D×3 Z×7 →×9 Space"

fn shown_after(keys: Str) -> Rung? {
  scene = after(mossy_yard, "{lean_it} {keys}")
  scene.lean().map(lean => scene.highest_rung(lean))
}

test "on moss she slips at the rung after the one that's shown" {
  expect shown_after("") == 5
  expect after(mossy_yard, "{lean_it} ↑×5").stance is :climbing(5, _)

  fallen = after(mossy_yard, "{lean_it} ↑×6")
  expect fallen.stance == :empty_handed(at(11, 1), none) and fallen.ladder.tilt() == level
  expect after(mossy_yard, "{lean_it} ↑×7") fails Refusal.not_leaning
  expect after(mossy_yard, "{lean_it} ↑×6 ←×3 Space").stance is :carrying(_)
}

test "a sandbag gets her to the ledge, and counts only while it's on the foot" {
  expect shown_after("B") == 6 and shown_after("B G") == 5
  expect after(mossy_yard, "{lean_it} B ↑×7").spot() == at(12, 7)
  expect after(mossy_yard, "{lean_it} B×4") fails Refusal.no_bags_left
  expect after(mossy_yard, "{lean_it} B ↑×7 G") fails Refusal.no_bag_here
}

test "she drops a sandbag only from beside the foot or the ledge" {
  for steps in ["", "←", "→"] {
    expect after(mossy_yard, "{lean_it} {steps} B").bags == [at(10, 1), none, none]
  }

  expect after(mossy_yard, "{lean_it} B ↑×7 → B").bags == [at(10, 1), at(10, 1), none]
  expect after(mossy_yard, "{lean_it} ←×2 B") fails Refusal.not_at_foot
  expect after(mossy_yard, "{lean_it} B ↑×7 →×2 B") fails Refusal.not_at_foot
}

test "she gathers one sandbag at a time, and only from beside it" {
  expect after(mossy_yard, "{lean_it} B×2 ← G").bags_in_hand() == 2
  expect after(mossy_yard, "{lean_it} B×2 ←×2 G") fails Refusal.no_bag_here
}

test "a slip leaves each sandbag where it was" {
  fallen = after(mossy_yard.replace("m", "i"), "{lean_it} B ↑×5")
  expect fallen.lean() is none and fallen.bags == [at(10, 1), none, none]
}

test "she can't touch the sandbags or the ladder from a rung" {
  keys = each("B", "G", "Space", "←")
  expect after(mossy_yard, "{lean_it} B ↑ {keys}") fails Refusal.on_the_ladder
}

test "she can't level a ladder that's leaning, that she's on, or that has fallen" {
  keys = each("", "↑", "↑×6")
  expect after(mossy_yard, "{lean_it} {keys} F") fails Refusal.not_carrying
}

test "she climbs only from the foot or from the ledge" {
  expect after(mossy_yard, "{lean_it} ←×2 ↑") fails Refusal.not_at_foot
  expect after(mossy_yard, "{lean_it} ↓") fails Refusal.not_at_top
}

test "a ladder that won't hold at the top slips as she steps on, unless she drops sandbags" {
  // She goes up from a patch of stone, and lowers the ladder again at 67 degrees, onto the moss.
  yard = mossy_yard.replace("mm#", "#m#")
  relean = "{lean_it} ↑×7 Space X Space"
  expect after(yard, relean).lean()?.foot == at(9, 1)
  keys = each("↓", "B×2 ↓")
  expect after(yard, "{relean} {keys}").stance == :empty_handed(at(11, 1), none)
  expect after(yard, "{relean} B×3 ↓×7").spot() == at(9, 1)
}

test "she finishes with the weathervane reached and the ladder home" {
  tower = tower_of(mossy_yard)
  there_and_back = "{lean_it} B ↑×7 →×3 ←×3 ↓×7"
  expect after(mossy_yard, "{there_and_back} Space ←×9").is_finished(tower)
  expect not after(mossy_yard, "{there_and_back} ←×9").is_finished(tower)
  expect not after(mossy_yard, "{lean_it} B ↑×7 →×2 ←×2 ↓×7 Space ←×9").is_finished(tower)
}
