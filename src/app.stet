// The game, and what the screen remembers about the last key.
import ./game { Game, Step }
import ./hint
import ./keeper { Cause, FileCheck, Keeper }
import ./ladder { Blocked }
import ./logbook { Change, Logbook, is_as_good }
import ./picture { Effect }
import ./ruin { Ruin }
import ./scene { Move, Refusal, Slip }
import ./tower { Spot }

// What came of the last key.
pub type Outcome =
  | fine
  | resumed
  | refused(Refusal)
  | blocked(Spot)
  | slipped(Slip, Size)  // The number is how many of the slip's poses have been shown.
  | undone
  | nothing_to_undo
  | hinted(List<Move>)  // The rest of a route, for as long as she follows it.
  | no_route_found
  | new_best

// The ways to leave a game.
pub table Exit | words: Str {
  quit         | "Quit"
  start_over   | "Start over"
  next_tower   | "Go to the next tower"
}

pub type App {
  pub readonly game: Game,
  pub readonly keeper: Keeper,
  pub readonly outcome: Outcome = :fine,
  // What she's being asked about. The outcome waits behind it, and shows again if she plays on.
  pub readonly question: Exit? = none,
  // Whether she's being told that the logbook can't be used. The outcome waits behind this too.
  pub readonly is_warning: Bool = false,
  // Her last step when a write failed. Its key may be held down, and mustn't wipe out the warning.
  held_step: Step? = none,
  // The presses of Shift-N that haven't been acted on. A tower takes longer to generate than a key
  // takes to repeat, so they wait until there are no more to read, or another key comes.
  pub readonly next_presses: Size = 0,
  // This is none unless the logbook's page is open.
  pub readonly selected_row: Size? = none,
  pub readonly has_quit: Bool = false,
  pub is_showing_help: Bool = false,
}
  // The news of a slip lasts only while the scene is as the slip left it.
  claim if @outcome is :slipped(_, _) { @game.is_thrown_off() }

  claim if @selected_row is not none { @keeper.is_saving() }

  // A route is never shown in a game that counts as unhinted.
  claim if @outcome is :hinted(_) { @game.is_hinted }

  // The logbook has this tower's game just as it stands, if it's under way, and otherwise has none.
  claim if @keeper.status is :saved(logbook) { is_logged(logbook, @game) }

  // A finish is never left out of the tower's best.
  claim if @keeper.status is :saved(logbook) and @game.is_finished() {
    logbook.best(@game.ruin.seed) is some(best) and is_as_good(best, @game.seconds, @game.is_hinted)
  }

  // Only an answer can lose a game that's under way. That's any way of leaving it, unless the run
  // is saved and the logbook's file has just been found intact.
  claim every method except [answer, leave] {
    if (old @game).seconds > 0
        and not (old @game).is_finished()
        and (old @keeper.status is :unsaved(_) or not (FileCheck.look returned :intact)) {
      @has_quit == old @has_quit
        and identical(@game.ruin, (old @game).ruin)
        and @game.seconds >= (old @game).seconds
    }
  }

  claim every method except [answer, leave] {
    if (old @game).is_under_way() and @keeper.status is :saved(logbook) {
      (logbook.game((old @game).ruin.seed) is some(saved) and saved.seconds >= (old @game).seconds)
        or (identical(@game.ruin, (old @game).ruin) and @game.is_finished())
    }
  }

  // An unsaved run stays so. Nothing changes another tower's game, and only finishing changes a
  // best.
  claim every method {
    if @keeper.status is :saved(now) {
      old @keeper.status is :saved(was) and every tower: u64 {
        if tower == (old @game).ruin.seed {
          now.best(tower) == was.best(tower)
            or (@game.is_finished() and not (old @game).is_finished())
        } else {
          now.best(tower) == was.best(tower) and now.game(tower) == was.game(tower)
        }
      }
    }
  }

spec fn is_logged(logbook: Logbook, game: Game) -> Bool {
  match logbook.game(game.ruin.seed) {
    some(saved) => game.is_under_way() and game.is_saved_as(saved)
    none => not game.is_under_way()
  }
}

// With no logbook, the run is unsaved.
pub fn App.new(tower: u64, take logbook: Logbook?) -> App { open_tower(tower, Keeper.new(logbook)) }

fn open_tower(tower: u64, take keeper: Keeper) -> App {
  // Opening a tower changes nothing in the logbook, though it may find damage there.
  claim identical(result.keeper, old keeper) or result.keeper.status is :unsaved(_)

  open(Frozen.of(ruin.generate(tower)), keeper)
}

fn open(take ruin: Frozen<Ruin>, take keeper: Keeper) -> App {
  game = keeper.open(ruin)
  outcome: Outcome = if game.is_under_way() { :resumed } else { :fine }
  App { is_warning: not keeper.is_saving(), game, keeper, outcome }
}

// These have to be written before the screen is next drawn.
pub fn App.take_unwritten(edit self) -> List<Change> { @keeper.take_unwritten() }

pub fn App.stop_saving(edit self, cause: Cause) {
  @keeper.give_up(cause)
  (@is_warning, @selected_row) = (true, none)
  if cause is :write_failed { @held_step = @game.steps.last() }
}

// Returns whether the run is saved, after looking at the logbook's file.
fn App.confirm_saved(edit self) -> Bool {
  claim result == (FileCheck.look returned :intact)

  if @keeper.is_saving() and FileCheck.look() is not :intact { @stop_saving(:file_lost) }
  @keeper.is_saving()
}

// Clears the warning as she tries this step, or none for a hint.
fn App.clear_warning(edit self, step: Step?) {
  if step is none or step != @held_step { (@is_warning, @held_step) = (false, none) }
}

pub fn App.play(edit self, move: Move) {
  // A climbing key that's held down repeats after a slip, and mustn't wipe out the news of it.
  is_stray = @outcome is :slipped(_, _) and move is :climb_up | :climb_down
  if is_stray { return }
  @clear_warning(:move(move))
  if @game.is_finished() { return }

  slip = @game.play(move) catch e {
    @outcome = match e {
      Refusal(reason) => :refused(reason)
      Blocked(hit) => :blocked(hit.block)
    }

    return
  }

  @outcome = match (slip, @outcome) {
    (some(fall), _) => :slipped(fall, 0)
    _ if @keeper.is_new_best(@game) => :new_best
    (none, :hinted(moves)) if moves.first() == move => :hinted(copy moves[1..])
    else => :fine
  }

  @keeper.log_step(@game, :move(move))
}

pub fn App.hint(edit self) {
  claim @game.is_same_but_for_hints(old @game)
  claim @game.is_hinted == ((old @game).is_hinted or @outcome is :hinted(_))
  claim @game.is_finished() or @outcome is :hinted(_) | :no_route_found

  // A search takes longer than a key takes to repeat, so one whose answer is showing isn't rerun.
  claim if old @outcome is :hinted(_) | :no_route_found {
    hint.way_home never called and @outcome == old @outcome
  }

  @clear_warning(none)
  if @game.is_finished() or @outcome is :hinted(_) | :no_route_found { return }
  moves = hint.way_home(@game.ruin.tower, @game.scene)
  @outcome = if moves is some(found) { :hinted(found) } else { :no_route_found }
  if moves is none { return }
  @game.mark_hinted()
  if @game.is_under_way() { @keeper.log(@game, :hinted) }
}

pub fn App.undo(edit self) {
  // Until the game is over, any move can be taken back, even while she's still falling.
  claim if not (old @game).is_finished() and (old @game).earlier.size > 0 {
    (old @game).earlier == @game.earlier + [@game.scene] and @outcome is :undone
  }

  @clear_warning(:undo)
  if @game.is_finished() { return }
  @outcome = if @game.undo() { :undone } else { :nothing_to_undo }
  if @outcome is :undone { @keeper.log_step(@game, :undo) }
}

// Leaves the game at once if there's nothing to lose, and otherwise asks first. Only Shift-N is
// ever pressed more than once before it's acted on.
pub fn App.ask_to_leave(edit self, exit: Exit, presses: Size = 1) {
  claim if (old @game).is_under_way()
      and presses == 1
      and ((exit is :start_over and FileCheck.look returned :intact)
        or old @keeper.status is :unsaved(_)) {
    identical(self, App { ..old self, question: exit })
  }

  claim if (old @game).is_under_way() and not (FileCheck.look returned :intact) {
    (presses != 1 or @question == exit)
      and identical(@game, old @game)
      and @has_quit == old @has_quit
  }

  is_saved = @confirm_saved()
  would_lose_game = @game.is_under_way() and (exit is :start_over or not is_saved)
  if not would_lose_game {
    @leave(exit, presses)
  } else if presses % 2 == 1 {
    @question = exit  // Each second press only closes the question.
  }
}

pub fn App.press_next(edit self) { @next_presses += 1 }

// Does what the waiting presses of Shift-N would do one by one, but opens only the last tower.
pub fn App.catch_up(edit self) {
  claim if (old @game).is_under_way() and not (FileCheck.look returned :intact) {
    identical(@game, old @game)
  }

  presses = replace(edit @next_presses, 0)
  if presses > 0 { @ask_to_leave(:next_tower, presses) }
}

pub fn App.answer(edit self, is_yes: Bool) {
  // Unless she was asked and says yes, the question goes and all else is as it was.
  claim if not is_yes or old @question is none {
    identical(self, App { ..old self, question: none })
  }

  if @question.take() is some(exit) and is_yes { @leave(exit) }
}

fn App.leave(edit self, exit: Exit, presses: Size = 1) {
  match exit {
    :quit => @has_quit = true
    :start_over => {
      if @game.is_under_way() { @keeper.log(@game, :dropped) }
      self = open(@game.ruin, @keeper)
    }
    // The next seed is as good as a random one, and lets a series of towers be played again.
    :next_tower => self = open_tower(@game.ruin.seed +% u64(presses), @keeper)
  }
}

pub fn App.open_page(edit self) {
  if @confirm_saved() { @selected_row = 0 } else { @is_warning = true }
}

pub fn App.close_page(edit self) { @selected_row = none }

fn App.towers(self) -> List<u64> { @keeper.logbook()?.towers() else [] }

// Moves the selection down by this many rows, if there's a row there.
pub fn App.select(edit self, rows: Int) {
  if @selected_row is some(row) and 0 <= row + rows < @towers().size { @selected_row = row + rows }
}

pub fn App.open_selected(edit self) {
  claim if not (FileCheck.look returned :intact) { identical(@game, old @game) }

  if not @confirm_saved() { return }
  if @selected_row is some(row) and @towers().get(row) is some(tower) {
    self = open_tower(tower, @keeper)
  }
}

// Shows the next pose of a slip.
pub fn App.tick(edit self) {
  if edit @outcome is :slipped(_, shown) { shown += 1 }
}

pub fn App.effect(self) -> Effect {
  match @outcome {
    :blocked(block) => :bump(block)
    :slipped(slip, shown) => {
      // She drops a block for every two poses.
      falling = slip.from.step(0, -shown / 2)
      landing = @game.scene.spot()
      if shown >= slip.poses.size and falling.row <= landing.row { return :nothing }
      her = if falling.row > landing.row { falling } else { landing }
      :falling(her, slip.poses[min(shown, slip.poses.size - 1)])
    }
    else => :nothing
  }
}
