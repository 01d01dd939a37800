// The words around the picture.
import extra/tui { Run, Style }
import ./app { App }
import ./game { Game }
import ./geometry { degrees, level }
import ./handling { Lean }
import ./keys
import ./ladder
import ./picture { danger_color, safe_color }
import ./scene { Move, Scene, is_beside }
import ./tower

fn plain(text: Str) -> Run { Run { text } }

fn strong(text: Str, color: tui.Color = :usual) -> Run {
  Run { text, style: Style { color, bold: true } }
}

pub fn clock(seconds: Int) -> Text { "{seconds / 60}:{(seconds % 60).zero_pad(2)}" }

expect clock(0) == "0:00" and clock(3725) == "62:05"

pub fn heading(game: Game) -> List<Run> {
  goal = match (game.scene.has_reached_vane, game.is_finished()) {
    (false, _) => "Reach the weathervane"
    (true, false) => "Bring the ladder home"
    (true, true) => "The job is done"
  }

  [
    strong(goal, :yellow),
    plain("   Sandbags {game.scene.bags_in_hand()}"),
    plain("   Time {clock(game.seconds)} (par {clock(game.par_seconds())})"),
    plain("   Tower {game.ruin.seed}"),
  ]
}

// Says that the line begins with the number for this lean.
spec fn announces(line: [Run], verb: [u8], scene: Scene, lean: Lean) -> Bool {
  line.first() is some(run)
    and run.text
      == verb
        + " to rung "
        + signed_decimal(scene.highest_rung(lean))
        + " of "
        + signed_decimal(lean.top)
        + " "
}

// The number comes first, so that it's on even the narrowest screen.
fn forecast(scene: Scene, lean: Lean, verb: Str) -> List<Run> {
  claim announces(result, verb, scene, lean)

  highest = scene.highest_rung(lean)
  bags = scene.bags_at(lean.foot).with_noun("sandbag", "sandbags")
  [
    strong(
      "{verb} to rung {highest} of {lean.top} ",
      if highest == lean.top { safe_color } else { danger_color },
    ),
    strong("#".repeat(highest), safe_color),
    strong("x".repeat(lean.top - highest), danger_color),
    plain("  {degrees(lean.slope)}° on {lean.floor.name}, with {bags}"),
  ]
}

const bridge_words = "Lying flat, every rung holds."
const skid_words = "Its foot skids out from under her."
const fallen_words = "The ladder has fallen, and won't hold her until she sets it down again."

// Says how the ladder is, and above all how high it will hold.
pub fn ladder_line(state: App) -> List<Run> {
  spec now = state.game.scene

  // The number is there whenever the ladder is leaning, or would lean if she set it down.
  claim if now.lean() is some(lean) { announces(result, "Holds", now, lean) }
  claim if now.preview(state.game.ruin.tower) returns some(rest) and rest.lean is some(lean) {
    announces(result, "Would hold", now, lean)
  }

  // A ladder is called safe to walk on only if it has a floor under each end.
  claim if now.stance is :empty_handed(_, none) and state.outcome is not :slipped(_, _) {
    result.first() is some(run)
      and (run.text == bridge_words) == handling.lies_flat(state.game.ruin.tower, now.ladder)
  }

  // It's said to skid only if it has just moved, and to have fallen only if it's level.
  claim if now.stance is :empty_handed(_, none) and result.first() is some(run) {
    (run.text == skid_words) == (state.outcome is :slipped(_, _) and state.game.has_ladder_moved())
      and if state.outcome is not :slipped(_, _) and run.text != bridge_words {
        (run.text == fallen_words) == (ladder.upward(now.ladder).y == 0)
      }
  }

  (game, scene) = (state.game, state.game.scene)
  if scene.lean() is some(lean) { return forecast(scene, lean, "Holds") }
  if state.outcome is :slipped(_, _) { return [plain(skid_words)] }
  if scene.preview(game.ruin.tower)?.lean is some(lean) {
    return forecast(scene, lean, "Would hold")
  }

  if scene.stance is :carrying(_) {
    angle = if scene.ladder.tilt() == level {
      "level"
    } else {
      "at {degrees(scene.ladder.heading)}°"
    }

    return [plain("She's carrying the ladder {angle}.")]
  }

  if handling.is_bridge(game.ruin.tower, scene.ladder) {
    [strong(bridge_words, safe_color)]
  } else if scene.ladder.tilt() == level {
    [plain(fallen_words)]
  } else {
    [plain("The ladder has slipped, and won't hold her until she sets it down again.")]
  }
}

// Asks any question, or says what came of the last key, or else what she might do next.
pub fn message(state: App) -> List<Run> {
  if state.question is some(exit) {
    question = "{exit.words}, and lose this game? Y for yes, any other key to play on."
    return [strong(question, :yellow)]
  }

  if state.is_warning {
    return [strong("The logbook can't be used, so this game won't be saved.", :yellow)]
  }

  if state.game.is_finished() { return [strong(verdict(state.game), :yellow)] }
  match state.outcome {
    :refused(reason) => [strong(reason.message, :yellow)]
    :blocked(_) => [
      strong("Clunk! It would hit the masonry. Slide it, swing it or step away.", :yellow),
    ]
    :slipped(_, _) if state.game.scene.lean() is not none => [
      strong(
        "The ladder jolts and throws her off! That cost a minute. Press U to undo.",
        danger_color,
      ),
    ]
    :slipped(_, _) => [
      strong("The ladder slips! That cost a minute. Press U to undo.", danger_color),
    ]
    :resumed => [plain("She carries on where she left off.")]
    :undone => [plain("Undone. The clock doesn't go back.")]
    :nothing_to_undo => [plain("There's nothing to undo.")]
    :hinted(moves) => [strong("Hint: press {keys.describe(moves)}.", :cyan)]
    :no_route_found => [
      strong("No way on was found from here. U undoes, and Shift-R starts over.", :cyan),
    ]
    :fine | :new_best => [plain(advice(state.game))]
  }
}

fn verdict(game: Game) -> Text {
  slips = if game.slips == 0 {
    "without a slip"
  } else {
    "with {game.slips.with_noun("slip", "slips")}"
  }

  "Home in {clock(game.seconds)}, {slips}! Shift-N is the next tower."
}

// The lines of the notice that's put up over a finished game.
pub fn report(state: App) -> List<Text> {
  game = state.game
  var lines: List<Text> = [
    "The weathervane turns again",
    "★ ".repeat(game.stars()) + "☆ ".repeat(3 - game.stars()),
    "{clock(game.seconds)}, against a par of {clock(game.par_seconds())}",
  ]

  if game.is_hinted { lines.push("with hints") }
  if state.keeper.logbook()?.best(game.ruin.seed) is some(best) {
    lines.push(
      if state.outcome is :new_best { "A new best!" } else { "Best {clock(best.seconds)}" }
    )
  }

  lines
}

fn advice(game: Game) -> Text {
  (scene, tower) = (game.scene, game.ruin.tower)
  if scene.stance is not :climbing(_, _) and is_beside(scene.spot(), tower.vane) {
    return "She sets the weathervane straight. Now go home, and bring the ladder."
  }

  match scene.stance {
    _ if game.seconds == 0 => "The tower is to the right. Press ? for how to play, or H for a hint."
    :carrying(_) if scene.preview(tower)?.lean is not none =>
      "Space leans it there. Another angle puts its foot somewhere else."
    :carrying(_) if scene.ladder.tilt() == level => offer(
      game,
      :set_down_or_pick_up,
      "Space lays it flat. ",
    ) + "To climb, swing it up and take it to a ledge."
    :carrying(_) => "Tilt it toward a ledge, with its foot near the floor."
    :empty_handed(spot, _) if spot == tower.home and scene.has_reached_vane =>
      "She can't go home without the ladder."
    :empty_handed(_, none) if is_allowed(game, :set_down_or_pick_up) => "Space picks it up."
    :empty_handed(_, none) => "To lift it, she needs a floor beside it and room to raise it."
    :empty_handed(spot, some(lean)) => advice_beside(game, spot, lean)
    :climbing(rung, lean) if rung == lean.top => "She's on rung {rung}. ↑ steps onto the ledge."
    :climbing(rung, lean) if rung == scene.highest_rung(lean) =>
      "She's on rung {rung}, and the foot is creaking. The next will slip!"
    :climbing(rung, _) => "She's on rung {rung}."
  }
}

fn advice_beside(game: Game, spot: tower.Spot, lean: Lean) -> Text {
  holds = game.scene.highest_rung(lean) == lean.top
  weigh = offer(game, :drop_bag, " B puts a sandbag on its foot.")
  lift = offer(game, :set_down_or_pick_up, " Space picks it up.")
  haul = offer(game, :set_down_or_pick_up, " Space picks it up, to haul it after her.")
  match (is_beside(spot, lean.foot), is_beside(spot, lean.ledge), holds) {
    (false, false, _) => "She has to be at its foot or its top to climb it."
    (_, _, false) => "It won't hold all the way.{weigh}{lift}"
    (true, _, true) => "↑ climbs.{lift}"
    (false, true, true) => "↓ climbs down.{haul}"
  }
}

// Returns the words, or none of them if the move would be refused.
fn offer(game: Game, move: Move, words: Str) -> Str {
  if is_allowed(game, move) { words } else { "" }
}

fn is_allowed(game: Game, move: Move) -> Bool {
  var tried = copy game.scene
  _ = tried.act(game.ruin.tower, move) catch _ { return false }
  true
}
