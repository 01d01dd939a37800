// Each tower's game under way and best finish.
import bytes { Bytes }
import ./game { SavedGame, Stars, Step }

pub data Finish { seconds: Size, is_hinted: Bool, stars: Stars }
pub data Entry { best: Finish? = none, game: SavedGame? = none }

// The towers are in the order that they were last played, so the latest is at the end.
pub type Logbook { entries: Map<u64, Entry> = Map() }

// What can happen to a tower's game.
pub type Event =
  | played(Step, seconds: Size, is_hinted: Bool)  // The clock and the mark are after the step.
  | hinted
  | finished(Finish)
  | dropped

pub data Change { tower: u64, event: Event }

pub Logbook is Bytes { is_saved = true }
pub Change is Bytes { is_saved = true }

pub fn Finish.beats(self, other: Finish) -> Bool {
  if @is_hinted == other.is_hinted { @seconds < other.seconds } else { other.is_hinted }
}

pub fn Logbook.new() -> Logbook { Logbook {} }

pub fn Logbook.best(self, tower: u64) -> Finish? { @entries.get(tower)?.best }
pub fn Logbook.game(self, tower: u64) -> SavedGame? { @entries.get(tower)?.game }

// Lists each tower that has a best or a game under way, last played first.
pub fn Logbook.towers(self) -> List<u64> {
  @entries.keys().filter(tower => @entries[tower] != Entry {}).reversed()
}

pub fn Logbook.latest_under_way(self) -> u64? {
  @towers().first_where(tower => @game(tower) is not none)
}

pub fn Logbook.is_new_best(self, tower: u64, finish: Finish) -> Bool {
  best = @best(tower) else return true
  finish.beats(best)
}

pub fn Logbook.apply(edit self, change: Change) {
  tower = change.tower
  match change.event {
    :played(step, seconds, is_hinted) => {
      @make_latest(tower)
      edit entry = @entries[tower]
      var steps = entry.game.take()?.steps else []
      steps.push(step)
      entry.game = SavedGame { steps, seconds, is_hinted }
    }
    :hinted => if edit @entries.get(tower) is some(Entry { game: some(game), .. }) {
      game.is_hinted = true
    }
    :finished(finish) => {
      @make_latest(tower)
      if @is_new_best(tower, finish) { @entries[tower].best = finish }
      @entries[tower].game = none
    }
    :dropped => if edit @entries.get(tower) is some(entry) { entry.game = none }
  }
}

// Moves the tower's entry to the end, or starts one there.
fn Logbook.make_latest(edit self, tower: u64) {
  if @entries.position(tower) == @entries.size - 1 { return }
  entry = copy @entries.get(tower) else Entry {}
  @entries.retain((other, _) => other != tower)
  @entries[tower] = entry
}
