// One attempt at a tower: the scene, the clock and undo.
import ./geometry { notches_between }
import ./handling { is_held_at }
import ./ruin { Ruin }
import ./scene { Move, Scene, Slip, can_reach }
import ./tower { Spot, Tower }

// The clock runs only when she moves, so thinking is free.
pub const seconds_per_move = 1
pub const seconds_per_slip = 60

pub type Stars = Int where 1 <= it <= 3

// What counts as playing.
pub type Step = move(Move) | undo

// A game under way. It has no scene, so the only way to one is to play the steps again. `seconds`
// lets the logbook show the clock without doing that.
pub data SavedGame { steps: List<Step>, seconds: Size, is_hinted: Bool }

pub type Game {
  pub readonly ruin: Frozen<Ruin>,
  pub readonly scene: Scene,
  // The scene before each move that hasn't been undone.
  pub readonly earlier: List<Scene> = [],
  pub readonly seconds: Int = 0,
  pub readonly slips: Int = 0,
  pub readonly is_hinted: Bool = false,
  pub readonly steps: List<Step> = [],
}
  // Whatever she does or undoes, the scene is sound in the game's own tower.
  claim @scene.is_sound(@ruin.tower)
  claim every scene in @earlier { scene.is_sound(@ruin.tower) }
  claim is_vane_earned(@earlier + [@scene], @ruin.tower.vane)

  // The game is just what its steps lead to, by her own moves from the start.
  claim course_of(@ruin.tower, @steps) is some(course)
    and course.scene == @scene
    and course.earlier == @earlier
    and course.seconds == @seconds
    and course.slips == @slips

  claim @seconds > 0 or (@seconds == 0 and @steps.size == 0 and @earlier.size == 0)

  // Nothing clears the mark of a hint.
  claim every method {
    if old @is_hinted { @is_hinted }
  }

spec data Course { scene: Scene, earlier: List<Scene>, seconds: Int, slips: Int }

// Returns where these steps lead from the start, or none if one of them isn't allowed.
spec fn course_of(tower: Tower, steps: [Step]) -> Course? {
  last = steps.last()
    else return Course { scene: try first_scene(tower), earlier: [], seconds: 0, slips: 0 }
  before = try course_of(tower, steps[..steps.size - 1])
  match last {
    :move(move) => {
      (scene, has_slipped) = try scene_after(tower, before.scene, move)
      Course {
        scene,
        earlier: before.earlier + [before.scene],
        seconds: before.seconds
          + if has_slipped { 60 } else { presses_for(move, before.scene, scene) },
        slips: before.slips + if has_slipped { 1 } else { 0 },
      }
    }
    :undo => Course {
      ..before,
      scene: try before.earlier.last(),
      earlier: before.earlier[..before.earlier.size - 1],
    }
  }
}

// F stands for each press of Z or X between the two angles.
spec fn presses_for(move: Move, before: Scene, after: Scene) -> Int {
  if move is :level_ladder {
    notches_between(before.ladder.heading, after.ladder.heading)
  } else {
    1
  }
}

// Claims start a game and make a move through these two. The Bool is whether she slipped.
fn first_scene(tower: Tower) -> Scene? {
  if tower.can_stand_at(tower.home) { Scene.new(tower) } else { none }
}

fn scene_after(tower: Tower, scene: Scene, move: Move) -> (Scene, Bool)? {
  var next = scene
  slip = next.act(tower, move) catch _ { return none }
  (next, slip is not none)
}

// Says that no scene counts the weathervane, unless she's beside it there or in an earlier one.
spec fn is_vane_earned(scenes: [Scene], vane: Spot) -> Bool {
  every now in 0..scenes.size {
    if scenes[now].has_reached_vane {
      any then in 0..=now { can_reach(scenes[then].stance, vane) }
    }
  }
}

pub fn Game.new(take ruin: Frozen<Ruin>) -> Game {
  claim result.seconds == 0 and result.slips == 0 and result.earlier.size == 0
  claim not result.is_hinted and identical(result.ruin, old ruin)

  Game { scene: Scene.new(ruin.tower), ruin }
}

pub spec fn Game.is_saved_as(self, saved: SavedGame) -> Bool {
  saved.steps == @steps and saved.seconds == @seconds and saved.is_hinted == @is_hinted
}

// A game that's resumed is the one that was left.
pub proof fn resumes_as_left(left: Game, saved: SavedGame) {
  require left.is_saved_as(saved)

  claim if Game.resume(left.ruin, saved) is some(resumed) {
    resumed.scene == left.scene
      and resumed.earlier == left.earlier
      and resumed.seconds == left.seconds
      and resumed.slips == left.slips
      and resumed.is_hinted == left.is_hinted
  }
}

// Returns none unless the steps can be played, and leave a game under way with the saved clock.
pub fn Game.resume(take ruin: Frozen<Ruin>, saved: SavedGame) -> Game? {
  claim if result is some(game) {
    identical(game.ruin, old ruin) and game.is_under_way() and game.is_saved_as(saved)
  }

  var game = Game.new(ruin)
  for step in saved.steps {
    if game.is_finished() { return none }
    match step {
      :move(move) => _ = game.play(move) catch _ { return none }
      :undo => if not game.undo() { return none }
    }
  }

  if saved.is_hinted { game.mark_hinted() }
  if game.is_under_way() and game.seconds == saved.seconds { game } else { none }
}

pub fn Game.is_finished(self) -> Bool {
  spec tower = @ruin.tower

  // She's at home with the ladder in her hands, and has stood beside the weathervane in a scene
  // that hasn't been undone.
  claim if result {
    @scene.stance is :carrying(spot) and spot == tower.home and is_held_at(@scene.ladder, spot)
  }

  claim if result {
    any scene in @earlier + [@scene] { can_reach(scene.stance, tower.vane) }
  }

  claim if @scene.has_reached_vane and @scene.stance == :carrying(tower.home) { result }

  @scene.is_finished(@ruin.tower)
}

// Returns whether there's anything to lose by throwing this game away.
pub fn Game.is_under_way(self) -> Bool { @seconds > 0 and not @is_finished() }

// Says that the ladder isn't where it was before the last move.
pub spec fn Game.has_ladder_moved(self) -> Bool {
  @earlier.last() is some(before) and before.ladder != @scene.ladder
}

// Says that she's off the ladder, as after a slip, and that it still leans just if it didn't move.
pub spec fn Game.is_thrown_off(self) -> Bool {
  @scene.stance is :empty_handed(_, lean) and (lean is none) == @has_ladder_moved()
}

pub spec fn Game.is_same_but_for_hints(self, other: Game) -> Bool {
  identical(self, Game { ..other, is_hinted: @is_hinted })
}

// The time that the generator's own route takes.
pub fn Game.par_seconds(self) -> Int { @ruin.route.size * seconds_per_move }

// What she'd earn by finishing now.
pub fn Game.stars(self) -> Stars {
  claim if @is_hinted { result <= 2 }

  over_par = @seconds - @par_seconds()
  if 2 * over_par <= @par_seconds() and not @is_hinted {
    3
  } else if over_par <= 2 * @par_seconds() {
    2
  } else {
    1
  }
}

pub fn Game.mark_hinted(edit self) {
  claim identical(self, Game { ..old self, is_hinted: true })

  @is_hinted = true
}

// Leveling the ladder takes as long as the swings that it stands for.
fn seconds_for(move: Move, before: Scene) -> Int {
  seconds_per_move * if move is :level_ladder { before.ladder.way_to_level().1 } else { 1 }
}

pub fn Game.play(edit self, move: Move) -> Slip? {
  claim if fails { identical(self, old self) }
  claim if succeeds { @earlier == old @earlier + [old @scene] }
  claim if succeeds {
    @seconds
      == old @seconds + if result is not none { 60 } else { presses_for(move, old @scene, @scene) }
  }

  claim if succeeds {
    @slips == old @slips + if result is not none { 1 } else { 0 }
  }

  // The scene changes by this move alone, so all that `act` claims holds of a game.
  claim Scene.act.calls.size == 1
  claim before Scene.act(start, tower, made) {
    start == old @scene and identical(tower, (old @ruin).tower) and made == move
  }

  claim if succeeds {
    any Scene.act(end, _, _) returned slip { end == @scene and slip == result }
  }

  claim if succeeds {
    @steps == old @steps + [:move(move)] and @is_hinted == old @is_hinted
  }

  claim identical(@ruin, old @ruin)
  claim if succeeds and result is not none { @is_thrown_off() }

  before = @scene
  slip = @scene.act(@ruin.tower, move)
  @earlier.push(before)
  @steps.push(:move(move))
  @seconds += if slip is none { seconds_for(move, before) } else { seconds_per_slip }
  if slip is not none { @slips += 1 }
  slip
}

// Takes back the last move, but not the time that it took. Returns false if there's none.
pub fn Game.undo(edit self) -> Bool {
  claim result == ((old @earlier).size > 0)
  claim if result { old @earlier == @earlier + [@scene] } else { @scene == old @scene }
  claim @seconds == old @seconds and @slips == old @slips and identical(@ruin, old @ruin)
  claim @steps == if result { old @steps + [:undo] } else { old @steps }
  claim @is_hinted == old @is_hinted

  @scene = @earlier.pop() else return false
  @steps.push(:undo)
  true
}
