import random
import ./ruin
import ./scene { Move }
import ./wandering { any_move, wander }

// Each way that the advice offers a key, and the move that the key makes.
const offers: [(Str, Move)] = [
  ("Space leans", :set_down_or_pick_up),
  ("Space lays", :set_down_or_pick_up),
  ("Space picks", :set_down_or_pick_up),
  ("B puts", :drop_bag),
  ("↑", :climb_up),
  ("↓", :climb_down),
]

fn is_accepted(game: Game, move: Move) -> Bool {
  var tried = copy game
  _ = tried.play(move) catch _ { return false }
  true
}

test "wherever she wanders, there's advice, and each key that it offers works" {
  set_time_limit(120s)
  var seen = Set<Text>(), refused = Set<Text>()
  for seed in 0..3 {
    var game = Game.new(Frozen.of(ruin.generate(u64(seed)))), rng = random.new(seed)
    for planned in copy game.ruin.route {
      var wandering = copy game
      wander(edit rng, 12, move => {
        _ = wandering.play(move) catch _ { return false }
        words = advice(wandering)
        expect 0 < words.char_count() <= 80
        for (offer, offered) in offers {
          if not words.contains(offer) { continue }
          _ = seen.add(offer)
          if not is_accepted(wandering, offered) { _ = refused.add(offer) }
        }

        true
      })

      _ = game.play(planned)
    }
  }

  expect refused.keys() == []
  expect seen.size == offers.size
}

fn words_of(line: [Run]) -> Text { line.map(run => run.text).join("") }

// Climbs with one key held down. If she slips, this checks the words against where the ladder ends
// up, and returns which way it ended.
fn expect_true_of_slip(take state: App, climb: Move) -> Text? {
  (leaning, forecast_before) = (state.game.scene.ladder, words_of(ladder_line(state)))
  for _ in 0..12 { state.play(climb) }
  if state.game.slips == 0 { return none }
  expect state.game.slips == 1

  (line, news) = (words_of(ladder_line(state)), words_of(message(state)))
  state.play(:slide_up)  // This is refused, which ends the news.
  later = words_of(ladder_line(state))
  ended = state.game.scene.ladder
  if ended == leaning {
    expect news.starts_with("The ladder jolts and throws her off!")
    expect line == forecast_before and later == forecast_before
    return "unmoved"
  }

  expect news.starts_with("The ladder slips!") and line.starts_with("Its foot skids")
  expect ended.foot() != leaning.foot() and state.game.scene.lean() is none
  if ended.top().y != ended.foot().y {
    expect later.starts_with("The ladder has slipped")
    return "standing"
  }

  is_borne = [ended.foot(), ended.top()].all(end => {
    state.game.ruin.tower.floor_under(handling.spot_of(end)) is not none
  })

  expect later.starts_with(if is_borne { "Lying flat" } else { "The ladder has fallen" })
  if is_borne { "flat" } else { "fallen" }
}

test "wherever she leans it and slips, what's said of the ladder is true of where it stands" {
  set_time_limit(120s)
  var seen = Set<Text>()
  for seed in [4, 5, 15] {
    var state = App.new(u64(seed), none), rng = random.new(seed)
    for planned in copy state.game.ruin.route {
      var wandering = copy state
      for _ in 0..60 {
        wandering.play(any_move(edit rng))
        if wandering.game.slips > 0 { break }
        var leaned = copy wandering
        leaned.play(:set_down_or_pick_up)
        if leaned.game.scene.lean() is none { continue }
        for climb in [Move.climb_up, :climb_down] {
          if expect_true_of_slip(leaned, climb) is some(ending) { _ = seen.add(ending) }
        }
      }

      state.play(planned)
    }
  }

  expect seen == Set.of(["unmoved", "standing", "flat", "fallen"])
}
