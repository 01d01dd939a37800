// The warning and `Not saved`, in a run that can't use the logbook.
import random
import /src/app { App }
import /src/handling
import /src/keyboard { every_key }
import /src/logbook { Change, Logbook }
import /src/screen { message_row, not_saved, quit_question, warning }
import /src/wandering { wander }
import ./player { Player }

test "an unsaved run says so whenever a tower opens, and for L" {
  var player = Player.unsaved(2)
  expect message_row(player.screen()) == warning
  expect message_row(player.press("→")) != warning
  expect message_row(player.press(each("Shift-N Y", "Shift-R Y", "L", "H L"))) == warning
}

test "a saved game that legal moves couldn't reach is damage, and nothing more is written" {
  var forged = Logbook.new()
  forged.apply(Change { tower: 3, event: :played(:move(:climb_up), 1, false) })
  var player = Player.new(2, logbook: forged)
  opened = player.press("Shift-N")
  expect opened.contains("Time 0:00") and message_row(opened) == warning
  expect message_row(player.press("→ Q")) == quit_question
  expect player.state.take_unwritten() == []
}

test "whatever the keys and the size, `Not saved` shows just if the run is unsaved" {
  set_time_limit(120s)
  var player = Player.new(2), rng = random.new(each(0..4))
  for turn in 0..300 {
    if turn == 100 { player.state.stop_saving(:write_failed) }
    player.session.resize((rng.between(9, 100), rng.between(1, 30)))
    screen = player.press_key(rng.choice(every_key()) else panic("there are keys"))
    if not player.state.is_showing_help { expect screen.contains(not_saved) == (turn >= 100) }
    if player.session.has_quit() {
      player = Player.new(2, logbook: player.state.keeper.logbook())
    }
  }
}

fn is_her_or_ladder(char: Char) -> Bool {
  char is '\u{2801}'..='\u{28ff}' or "▗▖▜▛▞▚▐▌".char_list().has(char)
}

// Expects an unsaved run's screen to differ from this saved one's only by `Not saved`, over the
// scenery. Returns the column that those words begin in.
fn expect_nothing_hidden(state: App) -> Size {
  var player = Player.at(state)
  saved = player.screen().lines().map(row => row.pad_end(80).char_list())
  player.state.stop_saving(:write_failed)
  unsaved = player.screen().lines()
  row = unsaved.find_where(text => text.contains(not_saved)) else panic("it isn't marked")
  first = unsaved[row].cut_text(not_saved).0.char_count()
  expect 1 <= row <= 20 and not saved[row][first..first + not_saved.size].any(is_her_or_ladder)
  for other in 0..24 {
    // The message is the warning, and a finished game's notice has no line for a best.
    may_differ = other == row or other == 22 or (state.game.is_finished() and other is 7 | 8)
    expect may_differ or unsaved[other].pad_end(80).char_list() == saved[other]
  }

  first
}

test "`Not saved` hides neither her, the ladder nor any words, however high she raises it" {
  set_time_limit(120s)
  var state = Player.new(each(u64(2), u64.max_value())).state
  var rng = random.new(0), columns = Set<Size>()
  for planned in copy state.game.ruin.route {
    var wandering = copy state
    wander(edit rng, 60, move => {
      wandering.play(move)
      true
    })

    scene = wandering.game.scene
    if handling.spot_of(scene.ladder.top()).row > scene.spot().row + 8 or rng.chance(0.05) {
      _ = columns.add(expect_nothing_hidden(wandering))
    }

    state.play(planned)
  }

  expect columns.size > 1  // The ladder has come into its corner.
}
