// Keeps this run's logbook in step with the game.
import ./game { Game, Step }
import ./logbook { Change, Event, Finish, Logbook }
import ./ruin { Ruin }

pub type Keeper {
  // This is none once the logbook can't be used, and then stays so.
  pub readonly logbook: Logbook?,
  // The changes that are in the logbook here, but not yet in its file.
  unwritten: List<Change> = [],
}

pub fn Keeper.new(take logbook: Logbook?) -> Keeper { Keeper { logbook } }

pub fn Keeper.is_saving(self) -> Bool { @logbook is not none }
pub fn Keeper.give_up(edit self) { self = Keeper.new(none) }
pub fn Keeper.take_unwritten(edit self) -> List<Change> { replace(edit @unwritten, []) }

// Returns the tower's game under way, or else a new one. One that can't be played again is damage.
pub fn Keeper.open(edit self, take ruin: Frozen<Ruin>) -> Game {
  saved = @logbook?.game(ruin.seed) else return Game.new(ruin)
  if Game.resume(ruin, saved) is some(game) { return game }
  @give_up()
  Game.new(ruin)
}

// Call this before the game's last step is logged.
pub fn Keeper.is_new_best(self, game: Game) -> Bool {
  logbook = @logbook else return false
  game.is_finished() and logbook.is_new_best(game.ruin.seed, finish_of(game))
}

// Call this when the step has been made.
pub fn Keeper.log_step(edit self, game: Game, step: Step) {
  @log(
    game,
    if game.is_finished() {
      :finished(finish_of(game))
    } else {
      :played(step, game.seconds, game.is_hinted)
    },
  )
}

pub fn Keeper.log(edit self, game: Game, event: Event) {
  edit logbook = @logbook else return
  change = Change { tower: game.ruin.seed, event }
  logbook.apply(change)
  @unwritten.push(change)
}

fn finish_of(game: Game) -> Finish {
  Finish { seconds: game.seconds, is_hinted: game.is_hinted, stars: game.stars() }
}
