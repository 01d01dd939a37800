import random
import ./ruin
import ./scene { Move }

// Each way that the advice offers a key, and the move that the key makes.
const offers: [(Str, Move)] = [
  ("Space leans", :set_down_or_pick_up),
  ("Space lays", :set_down_or_pick_up),
  ("Space picks", :set_down_or_pick_up),
  ("B puts", :drop_bag),
  ("↑", :climb_up),
  ("↓", :climb_down),
]

fn is_accepted(game: Game, move: Move) -> Bool {
  var tried = copy game
  _ = tried.play(move) catch _ { return false }
  true
}

test "wherever she wanders, there's advice, and each key that it offers works" {
  set_time_limit(120s)
  var seen = Set<Text>(), refused = Set<Text>()
  for seed in 0..3 {
    var game = Game.new(Frozen.of(ruin.generate(u64(seed)))), rng = random.new(seed)
    for planned in copy game.ruin.route {
      var wandering = copy game
      for _ in 0..12 {
        move = rng.choice(Move.all) else panic("there are moves")
        for _ in 0..rng.between(1, 6) {
          _ = wandering.play(move) catch _ { break }
          words = advice(wandering)
          expect 0 < words.char_count() <= 80
          for (offer, offered) in offers {
            if not words.contains(offer) { continue }
            _ = seen.add(offer)
            if not is_accepted(wandering, offered) { _ = refused.add(offer) }
          }
        }
      }

      _ = game.play(planned)
    }
  }

  expect refused.keys() == []
  expect seen.size == offers.size
}
