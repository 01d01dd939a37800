fn finish(seconds: Size, is_hinted: Bool) -> Finish { Finish { seconds, is_hinted, stars: 2 } }

test "unhinted beats hinted, and otherwise the lower clock wins" {
  expect finish(900, false).beats(finish(400, true))
  expect not finish(400, true).beats(finish(900, false))
  is_hinted = each(false, true)
  expect finish(400, is_hinted).beats(finish(401, is_hinted))
  expect not finish(401, is_hinted).beats(finish(400, is_hinted))
  expect not finish(400, is_hinted).beats(finish(400, is_hinted))
}

// These models read the answers off the whole history, with no state.
fn best_in(events: [Event]) -> Finish? {
  finishes = events.filter_map(event => if event is :finished(done) { done } else { none })
  finishes.sorted_by(done => (done.is_hinted, done.seconds)).first()
}

fn game_in(events: [Event]) -> SavedGame? {
  since = events[(events.find_last_where(event => event is :finished(_) | :dropped) else -1) + 1..]
  some(:played(_, seconds, was_hinted)) =
    since.last_where(event => event is :played(_, _, _)) else return none
  SavedGame {
    steps: since.filter_map(event => if event is :played(step, _, _) { step } else { none }),
    seconds,
    is_hinted: was_hinted or since.last() == :hinted,
  }
}

type FewTowers = u64 where it < 4

test "the logbook has what its history says" (history: List<(FewTowers, Event)>) {
  var logbook = Logbook.new()
  for (tower, event) in history { logbook.apply(Change { tower, event }) }

  var listed = List<u64>()
  for _, (tower, event) in reverse history {
    events = history.filter(change => change.0 == tower).map(change => change.1)
    expect logbook.best(tower) == best_in(events) and logbook.game(tower) == game_in(events)
    is_empty = best_in(events) is none and game_in(events) is none
    if event is :played(_, _, _) | :finished(_) and not is_empty { _ = listed.push_unique(tower) }
  }

  expect logbook.towers() == listed
  expect logbook.latest_under_way() == listed.first_where(tower => logbook.game(tower) is not none)
}
