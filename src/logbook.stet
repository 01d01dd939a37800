// Each tower's game under way and best finish.
import bytes { Bytes }
import ./game { SavedGame, Stars, Step }

pub data Finish { seconds: Size, is_hinted: Bool, stars: Stars }
pub data Entry { best: Finish? = none, game: SavedGame? = none }

// The towers are in the order that they were last played, so the latest is at the end.
pub type Logbook { entries: Map<u64, Entry> = Map() }

// What can happen to a tower's game.
pub type Event =
  | played(Step, seconds: Size, is_hinted: Bool)  // The clock and the mark are after the step.
  | hinted
  | finished(Finish)
  | dropped

pub data Change { tower: u64, event: Event }

pub Logbook is Bytes { is_saved = true }
pub Change is Bytes { is_saved = true }

pub fn Finish.beats(self, other: Finish) -> Bool {
  if @is_hinted == other.is_hinted { @seconds < other.seconds } else { other.is_hinted }
}

// Says that `best` is at least as good as a finish with this clock and mark.
pub spec fn is_as_good(best: Finish, seconds: Int, is_hinted: Bool) -> Bool {
  (is_hinted and not best.is_hinted) or (best.is_hinted == is_hinted and best.seconds <= seconds)
}

pub fn Logbook.new() -> Logbook { Logbook {} }

pub fn Logbook.best(self, tower: u64) -> Finish? { @entries.get(tower)?.best }
pub fn Logbook.game(self, tower: u64) -> SavedGame? { @entries.get(tower)?.game }

// Lists each tower that has a best or a game under way, last played first.
pub fn Logbook.towers(self) -> List<u64> {
  @entries.keys().filter(tower => @entries[tower] != Entry {}).reversed()
}

pub fn Logbook.latest_under_way(self) -> u64? {
  @towers().first_where(tower => @game(tower) is not none)
}

pub fn Logbook.is_new_best(self, tower: u64, finish: Finish) -> Bool {
  best = @best(tower) else return true
  finish.beats(best)
}

pub fn Logbook.apply(edit self, change: Change) {
  spec was = old self

  claim every other: u64 {
    other == change.tower or (@game(other) == was.game(other) and @best(other) == was.best(other))
  }

  // Only a finish changes a best, and just when the old one isn't as good.
  claim @best(change.tower) == match (change.event, was.best(change.tower)) {
    (:finished(finish), some(best)) if not is_as_good(best, finish.seconds, finish.is_hinted) =>
      some(finish)
    (:finished(finish), none) => some(finish)
    else => was.best(change.tower)
  }

  claim match (change.event, was.game(change.tower)) {
    (:played(step, seconds, is_hinted), before) => @game(change.tower) is some(now)
      and now.steps == (if before is some(game) { game.steps + [step] } else { [step] })
      and now.seconds == seconds
      and now.is_hinted == is_hinted
    (:hinted, some(game)) => @game(change.tower) == SavedGame { ..game, is_hinted: true }
    else => @game(change.tower) is none
  }

  tower = change.tower
  match change.event {
    :played(step, seconds, is_hinted) => {
      @make_latest(tower)
      edit entry = @entries[tower]
      var steps = entry.game.take()?.steps else []
      steps.push(step)
      entry.game = SavedGame { steps, seconds, is_hinted }
    }
    :hinted => if edit @entries.get(tower) is some(Entry { game: some(game), .. }) {
      game.is_hinted = true
    }
    :finished(finish) => {
      @make_latest(tower)
      if @is_new_best(tower, finish) { @entries[tower].best = finish }
      @entries[tower].game = none
    }
    :dropped => if edit @entries.get(tower) is some(entry) { entry.game = none }
  }
}

// This is only here for its claims: after any changes, a tower's best is the best of its finishes.
pub fn best_after(changes: [Change], tower: u64) -> Finish? {
  claim every change in changes {
    if change.tower == tower and change.event is :finished(finish) {
      result is some(best) and is_as_good(best, finish.seconds, finish.is_hinted)
    }
  }

  claim if result is some(best) { changes.has(Change { tower, event: :finished(best) }) }

  var logbook = Logbook.new()
  for done, change in changes {
    invariant every earlier in changes[..done] {
      if earlier.tower == tower and earlier.event is :finished(finish) {
        logbook.best(tower) is some(best) and is_as_good(best, finish.seconds, finish.is_hinted)
      }
    }

    invariant if logbook.best(tower) is some(best) {
      changes.has(Change { tower, event: :finished(best) })
    }

    logbook.apply(change)
  }

  logbook.best(tower)
}

// Moves the tower's entry to the end, or starts one there.
fn Logbook.make_latest(edit self, tower: u64) {
  claim @entries.has(tower)
  claim every other: u64 {
    @game(other) == (old self).game(other) and @best(other) == (old self).best(other)
  }

  if @entries.position(tower) == @entries.size - 1 { return }
  entry = copy @entries.get(tower) else Entry {}
  @entries.retain((other, _) => other != tower)
  @entries[tower] = entry
}
