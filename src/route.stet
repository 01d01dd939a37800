// The quick search for a way to finish, which tries her real moves breadth first.
//
// The towers depend on it. The generator keeps only those that it can finish, and its route sets
// their par, so what it finds and what it misses must both stay as they are.
import ./footing { Bags }
import ./geometry { Heading, Point }
import ./scene { Move, Scene, Stance }
import ./tower { Tower }

// No route has F, whichever search found it. So each of its moves takes a second, and no hint names
// that key.
pub type RouteMove = Move where it is not :level_ladder

// These are in the order that they're declared in, which decides between routes of the same length.
pub const route_moves: List<RouteMove> = Move.all.filter_map(move => RouteMove.of(move))

// Scenes that differ only in where the other sandbags lie are searched as one, and again only if
// she gets there with more in hand. That keeps the search small, but it may miss a route.
//
// After she has fetched a sandbag that was lying about, she may have to come back the same way with
// no more in hand than before. `most_carried` makes that a new position.
data Position {
  stance: Stance,
  middle: Point,
  tilt: Heading,
  bags_on_foot: Bags,
  most_carried: Bags,
  has_reached_vane: Bool,
}

fn position_of(scene: Scene, most_carried: Bags) -> Position {
  Position {
    stance: scene.stance,
    middle: scene.ladder.middle,
    tilt: scene.ladder.tilt(),
    bags_on_foot: if scene.lean() is some(lean) { scene.bags_at(lean.foot) } else { 0 },
    most_carried,
    has_reached_vane: scene.has_reached_vane,
  }
}

// `most_carried` is the most sandbags that she has had in hand on her way here. `way_in` is the
// earlier visit, and the move from there.
data Visit { scene: Scene, most_carried: Bags, way_in: (Size, RouteMove)? }

fn is_worth_trying(scene: Scene, move: Move) -> Bool {
  move is not :drop_bag or (scene.lean() is some(lean) and scene.highest_rung(lean) < lean.top)
}

// Returns the scene after a move, unless it's refused or she slips.
pub fn after(tower: Tower, scene: Scene, move: Move) -> Scene? {
  var next = scene
  slip = next.act(tower, move) catch _ { return none }
  if slip is none { next } else { none }
}

fn moves_to(visits: [Visit], last: Size) -> List<RouteMove> {
  var moves = List<RouteMove>(), at = last
  while visits[at].way_in is some((earlier, move)) {
    moves.push(move)
    at = earlier
  }

  moves.reversed()
}

// Returns moves that finish the game from `start` without a slip, if it finds any.
pub fn quick_search(tower: Tower, start: Scene) -> List<Move>? {
  claim if result is some(moves) { not moves.has(:level_ladder) }

  carried = start.bags_in_hand()
  var visits: List<Visit> = [Visit { scene: start, most_carried: carried, way_in: none }]
  var most_bags = Map.of_pairs([(position_of(start, carried), carried)])
  var at: Size = 0
  while at < visits.size {
    scene = visits[at].scene
    if scene.is_finished(tower) { return moves_to(visits, at) }
    for move in route_moves {
      if not is_worth_trying(scene, move) { continue }
      next = after(tower, scene, move) else continue
      most_carried = max(visits[at].most_carried, next.bags_in_hand())
      position = position_of(next, most_carried)
      if most_bags.get(position) is some(bags) and bags >= next.bags_in_hand() { continue }
      most_bags[position] = next.bags_in_hand()
      visits.push(Visit { scene: next, most_carried, way_in: (at, move) })
    }

    at += 1
  }

  none
}

// Plays the moves from the start, and returns whether they finish with no refusal and no slip.
pub fn finishes(tower: Tower, moves: [Move]) -> Bool {
  var scene = Scene.new(tower)
  for move in moves { scene = after(tower, scene, move) else return false }
  scene.is_finished(tower)
}
