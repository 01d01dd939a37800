// Plays at random, for tests.
import random { Rng }
import ./scene { Move }

pub fn any_move(edit rng: Rng) -> Move { rng.choice(Move.all) else panic("there are moves") }

// Holds down this many keys in turn, each for up to `longest_hold` moves, since single presses
// would get her nowhere. `make` tries one move, and returns false to let go of the key early.
pub fn wander(edit rng: Rng, holds: Size, longest_hold: Size = 6, make: fn(Move) -> Bool) {
  for _ in 0..holds {
    move = any_move(edit rng)
    for _ in 0..rng.between(1, longest_hold) {
      if not make(move) { break }
    }
  }
}
