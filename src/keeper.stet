// Keeps this run's logbook in step with the game.
import ./game { Game, Step }
import ./logbook { Change, Event, Finish, Logbook }
import ./ruin { Ruin }

// Looks at whether the logbook's file still has all that this run has put in it.
pub port FileCheck {
  look() within forever -> intact | lost
}

// Whether the run is saved, and if not, why. Once it's unsaved, it stays so.
pub type Status = saved(Logbook) | unsaved(Cause)

// `may_rewrite` says whether a quit may still rewrite the logbook's file. One that's damaged, or
// may be someone else's, is left as it is.
pub table Cause   | may_rewrite: Bool {
  not_opened      | false
  unplayable_game | false
  file_lost       | false
  write_failed    | true
}

pub type Keeper {
  pub readonly status: Status,
  // The changes that are in the logbook here, but not yet in its file.
  unwritten: List<Change> = [],
}

// `logbook` is none if it couldn't be opened.
pub fn Keeper.new(take logbook: Logbook?) -> Keeper {
  match take logbook {
    some(opened) => Keeper { status: :saved(opened) }
    none => Keeper { status: :unsaved(:not_opened) }
  }
}

pub fn Keeper.is_saving(self) -> Bool { @status is :saved(_) }

pub fn Keeper.logbook(self) -> read Logbook? {
  if @status is :saved(logbook) { logbook } else { none }
}

pub fn Keeper.may_rewrite_file(self) -> Bool {
  match @status {
    :saved(_) => true
    :unsaved(cause) => cause.may_rewrite
  }
}

pub fn Keeper.give_up(edit self, cause: Cause) { self = Keeper { status: :unsaved(cause) } }
pub fn Keeper.take_unwritten(edit self) -> List<Change> { replace(edit @unwritten, []) }

// Returns the tower's game under way, or else a new one. One that can't be played again is damage.
pub fn Keeper.open(edit self, take ruin: Frozen<Ruin>) -> Game {
  saved = @logbook()?.game(ruin.seed) else return Game.new(ruin)
  if Game.resume(ruin, saved) is some(game) { return game }
  @give_up(:unplayable_game)
  Game.new(ruin)
}

// Call this before the game's last step is logged.
pub fn Keeper.is_new_best(self, game: Game) -> Bool {
  :saved(logbook) = @status else return false
  game.is_finished() and logbook.is_new_best(game.ruin.seed, finish_of(game))
}

// Call this when the step has been made.
pub fn Keeper.log_step(edit self, game: Game, step: Step) {
  @log(
    game,
    if game.is_finished() {
      :finished(finish_of(game))
    } else {
      :played(step, game.seconds, game.is_hinted)
    },
  )
}

pub fn Keeper.log(edit self, game: Game, event: Event) {
  :saved(logbook) = edit @status else return
  change = Change { tower: game.ruin.seed, event }
  logbook.apply(change)
  @unwritten.push(change)
}

fn finish_of(game: Game) -> Finish {
  Finish { seconds: game.seconds, is_hinted: game.is_hinted, stars: game.stars() }
}
