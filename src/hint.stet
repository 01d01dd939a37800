// Finds the route for a hint.
import ./route
import ./scene { Move, Scene }
import ./tower { Tower }

// Returns moves that finish the game from `start` without a slip.
pub fn find(tower: Tower, start: Scene) -> List<Move>? {
  claim if result is some(moves) { not moves.has(:level_ladder) }

  route.find(tower, start)
}
