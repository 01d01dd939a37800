// Q, Shift-R and Shift-N, and the question that they ask before losing a game.
import extra/tui
import /src/keyboard { every_key }
import /src/screen {
  how_to_answer, ladder_row, message_row, next_question, quit_question, start_over_question,
}
import /test/samples { jolt_by_a_drop }
import /test/typing { presses_in }
import ./player { Player }

test "with nothing to lose, Shift-R, Shift-N and Q act at once" {
  set_time_limit(120s)
  var player = Player.new(2)
  first = player.screen()
  if each(false, true) {
    for move in copy player.state.game.ruin.route { player.state.play(move) }
    expect player.screen().contains("The job is done")
  }

  key = each("Shift-R", "Shift-N", "Q")
  screen = player.press(key)
  expect player.session.has_quit() == (key == "Q")
  if key == "Shift-R" { expect screen == first }
  if key == "Shift-N" {
    expect screen.contains("Time 0:00") and screen.contains("Tower 3")
    _ = player.press("Q")
    expect player.session.has_quit()
  }
}

test "R and N do nothing without Shift" {
  var player = Player.new(u64.max_value())
  expect player.press("Z R N").contains("Time 0:01")
  expect player.press("Shift-R Y").contains("Time 0:00")
    and player.state.game.ruin.seed == u64.max_value()
  expect player.press("Shift-N").contains("Tower 0")
}

test "Shift-N does the same whether the keys come one by one or all at once" {
  set_time_limit(120s)
  var slow = if each(false, true) { Player.new(2) } else { Player.unsaved(2) }
  var quick = Player.at(slow.state)
  keys = each(
    "Shift-N×4",
    "D Shift-N×2",
    "D Shift-N×3",
    "D Shift-N×2 Y D",
    "D Shift-N×3 Y Shift-N D",
    "Shift-N×2 ? Shift-N×2",
    "D Shift-N×2 L Enter",
  )
  for key in presses_in(keys) { _ = slow.press(key) }
  expect quick.press(keys) == slow.screen() and quick.state == slow.state
}

test "in an unsaved run, Q asks first, and any key but Y plays on" {
  var player = Player.unsaved(2)
  hinted = player.press("→×5 H")
  expect hinted.contains("Time 0:05") and message_row(hinted).starts_with("Hint: press ")
  expect message_row(player.press("Q")) == quit_question
  expect player.press("→") == hinted
  expect player.press("Q×2 Y") == hinted and not player.session.has_quit()

  _ = player.press("Q Y")
  expect player.session.has_quit()
}

test "in an unsaved run, Shift-R and Shift-N ask first, even when every move has been undone" {
  var player = Player.unsaved(2)
  first = player.screen()
  expect message_row(player.press("→×5 Shift-R")) == start_over_question
  expect player.press("Y") == first

  undone = player.press("→ U")
  expect undone.contains("Time 0:01") and undone.contains("Tower 2")
  expect message_row(player.press("Shift-N")) == next_question
  expect player.press("Shift-N") == undone

  next = player.press("Shift-N Shift-Y")
  expect next.contains("Time 0:00") and next.contains("Tower 3")
}

test "resizing the terminal or pasting doesn't answer the question" {
  var player = Player.unsaved(2)
  asking = player.press("→ Q")
  player.session.resize((100, 30))
  expect player.screen().contains(how_to_answer)
  player.session.resize((80, 24))
  player.session.send_event(:paste("y"))
  expect player.screen() == asking and not player.session.has_quit()
}

test "a question leaves the number showing, and the news of a slip still stops a held key" {
  var player = Player.unsaved(15)
  thrown = player.press(jolt_by_a_drop)
  expect ladder_row(player.press("Q")) == ladder_row(thrown)
  expect player.press("← ↑×5") == thrown
}

test "no key loses an unsaved game that's under way, but for Y just after she has been asked" {
  set_time_limit(120s)
  var start = Player.unsaved(2)
  playing = start.press("→×5 H")
  keys = each("", "?", "? Q", "Q", "Shift-Q", "Shift-R", "Shift-N", "Q×2", "Shift-R Z")
  for key in every_key() {
    for mods in [tui.Mods.plain, :ctrl, :alt] {
      if key == :char('c') and mods is :ctrl { continue }
      var player = Player.at(start.state)
      is_asked = message_row(player.press(keys)).ends_with(how_to_answer)
      screen = player.press_key(key, mods)

      game = player.state.game
      is_lost = player.session.has_quit() or game.ruin.seed != 2 or game.seconds < 5
      is_yes = key is :char('y') | :char('Y') and mods is :plain
      expect is_lost == (is_asked and is_yes)
      if is_asked and not is_yes { expect screen == playing }
    }
  }
}

test "no key loses a saved game, but for Y just after Shift-R has asked" {
  set_time_limit(120s)
  var start = Player.new(2)
  _ = start.press("→×5")
  keys = each("", "Shift-R")
  for key in every_key() {
    var player = Player.at(start.state)
    _ = player.press(keys)
    expect player.press_key(key).contains(how_to_answer) == (keys == "" and key == :char('R'))

    saved = player.state.keeper.logbook()?.game(2)
    is_kept = saved is some(game) and game.steps.first_items(5) == start.state.game.steps
    expect is_kept != (keys == "Shift-R" and key is :char('y') | :char('Y'))
  }
}
