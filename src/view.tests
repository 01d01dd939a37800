// What's on the screen as a whole. The tests of each rule that's played through the view are in
// playing/.
import random
import ./handling
import ./keyboard { every_key }
import ./logbook { Change, Logbook }
import ./screen {
  carries_on, how_to_answer, ladder_row, message_row, not_saved, page_rows, warning,
}
import /test/samples { jolt_by_a_drop }
import /test/typing { presses_in }
import ./playing/player { Player }

test "the first screen has the goal, the clock and the keys" {
  var player = Player.new(0)
  screen = player.screen()
  expect screen.contains("Reach the weathervane   Sandbags 3   Time 0:00")
  expect screen.contains("HOME") and screen.contains("L log") and screen.contains("Q quit")
}

test "a swing that's blocked shows the block, and takes no time" {
  var player = Player.new(0)
  screen = player.press("Z Shift-Z")
  expect screen.contains("Clunk!") and screen.contains("><") and screen.contains("Time 0:01")
}

test "at the edge of the pit, she isn't told to lay the ladder where it won't lie" {
  var player = Player.new(0)
  screen = player.press("A×3 →×20 A D")
  expect player.press("Space").contains("it needs a clear floor under each end")
  expect not screen.contains("Space lays it flat")
}

test "only capital R and N throw the game away" {
  var player = Player.new(u64.max_value())
  expect player.press("Z R N").contains("Time 0:01")
  expect player.press("Shift-R Y").contains("Time 0:00")
    and player.state.game.ruin.seed == u64.max_value()
  expect player.press("Shift-N").contains("Tower 0")
}

test "in an unsaved run, Q asks first, and any key but Y plays on" {
  var player = Player.unsaved(2)
  hinted = player.press("→×5 H")
  expect hinted.contains("Time 0:05") and message_row(hinted).starts_with("Hint: press ")
  expect message_row(player.press("Q")) == "Quit, {how_to_answer}"
  expect player.press("→") == hinted
  expect player.press("Q×2 Y") == hinted and not player.session.has_quit()

  _ = player.press("Q Y")
  expect player.session.has_quit()
}

test "resizing the terminal or pasting doesn't answer the question" {
  var player = Player.unsaved(2)
  asking = player.press("→ Q")
  player.session.resize((100, 30))
  expect player.screen().contains(how_to_answer)
  player.session.resize((80, 24))
  player.session.send_event(:paste("y"))
  expect player.screen() == asking and not player.session.has_quit()
}

test "a question leaves the number showing, and the news of a slip still stops a held key" {
  var player = Player.unsaved(15)
  thrown = player.press(jolt_by_a_drop)
  expect ladder_row(player.press("Q")) == ladder_row(thrown)
  expect player.press("← ↑×5") == thrown
}

test "unsaved, starting over and moving on ask first, even when every move has been undone" {
  var player = Player.unsaved(2)
  first = player.screen()
  expect message_row(player.press("→×5 Shift-R")) == "Start over, {how_to_answer}"
  expect player.press("Y") == first

  undone = player.press("→ U")
  expect undone.contains("Time 0:01") and undone.contains("Tower 2")
  expect message_row(player.press("Shift-N")) == "Go to the next tower, {how_to_answer}"
  expect player.press("Shift-N") == undone

  next = player.press("Shift-N Shift-Y")
  expect next.contains("Time 0:00") and next.contains("Tower 3")
}

test "keys do the same whether they come one by one or all at once" {
  set_time_limit(120s)
  var slow = if each(false, true) { Player.new(2) } else { Player.unsaved(2) }
  var quick = Player.at(slow.state)
  keys = each(
    "Shift-N×4",
    "D Shift-N×2",
    "D Shift-N×3",
    "D Shift-N×2 Y D",
    "D Shift-N×3 Y Shift-N D",
    "Shift-N×2 ? Shift-N×2",
    "D Shift-N×2 L Enter",
  )
  for key in presses_in(keys) { _ = slow.press(key) }
  expect quick.press(keys) == slow.screen() and quick.state == slow.state
}

test "with nothing to lose, the three keys act at once" {
  set_time_limit(120s)
  var player = Player.new(2)
  first = player.screen()
  if each(false, true) {
    for move in copy player.state.game.ruin.route { player.state.play(move) }
    expect player.screen().contains("The job is done")
  }

  key = each("Shift-R", "Shift-N", "Q")
  screen = player.press(key)
  expect player.session.has_quit() == (key == "Q")
  if key == "Shift-R" { expect screen == first }
  if key == "Shift-N" {
    expect screen.contains("Time 0:00") and screen.contains("Tower 3")
    _ = player.press("Q")
    expect player.session.has_quit()
  }
}

test "no key loses an unsaved game that's under way, but for Y just after she has been asked" {
  set_time_limit(120s)
  var start = Player.unsaved(2)
  playing = start.press("→×5 H")
  keys = each("", "?", "? Q", "Q", "Shift-Q", "Shift-R", "Shift-N", "Q×2", "Shift-R Z")
  for key in every_key() {
    for mods in [tui.Mods.plain, :ctrl, :alt] {
      if key == :char('c') and mods is :ctrl { continue }
      var player = Player.at(start.state)
      is_asked = message_row(player.press(keys)).ends_with(how_to_answer)
      screen = player.press_key(key, mods)

      game = player.state.game
      is_lost = player.session.has_quit() or game.ruin.seed != 2 or game.seconds < 5
      is_yes = key is :char('y') | :char('Y') and mods is :plain
      expect is_lost == (is_asked and is_yes)
      if is_asked and not is_yes { expect screen == playing }
    }
  }
}

test "no key loses a saved game, but for Y just after Shift-R has asked" {
  set_time_limit(120s)
  var start = Player.new(2)
  _ = start.press("→×5")
  keys = each("", "Shift-R")
  for key in every_key() {
    var player = Player.at(start.state)
    _ = player.press(keys)
    expect player.press_key(key).contains(how_to_answer) == (keys == "" and key == :char('R'))

    saved = player.state.keeper.logbook?.game(2)
    is_kept = saved is some(game) and game.steps.first_items(5) == start.state.game.steps
    expect is_kept != (keys == "Shift-R" and key is :char('y') | :char('Y'))
  }
}

test "an unsaved run says so whenever a tower opens, and for L" {
  var player = Player.unsaved(2)
  expect message_row(player.screen()) == warning
  expect message_row(player.press("→")) != warning
  expect message_row(player.press(each("Shift-N Y", "Shift-R Y", "L", "H L"))) == warning
}

test "whatever the keys and the size, `Not saved` shows just if the run is unsaved" {
  set_time_limit(120s)
  var player = Player.new(2), rng = random.new(each(0..4))
  for turn in 0..300 {
    if turn == 100 { player.state.stop_saving() }
    player.session.resize((rng.between(9, 100), rng.between(1, 30)))
    screen = player.press_key(rng.choice(every_key()) else panic("there are keys"))
    if not player.state.is_showing_help { expect screen.contains(not_saved) == (turn >= 100) }
    if player.session.has_quit() { player = Player.new(2, logbook: player.state.keeper.logbook) }
  }
}

fn is_her_or_ladder(char: Char) -> Bool {
  char is '\u{2801}'..='\u{28ff}' or "▗▖▜▛▞▚▐▌".char_list().has(char)
}

// Expects an unsaved run's screen to differ from this saved one's only by `Not saved`, over the
// scenery. Returns the column that those words begin in.
fn expect_nothing_hidden(state: App) -> Size {
  var player = Player.at(state)
  saved = player.screen().lines().map(row => row.pad_end(80).char_list())
  player.state.stop_saving()
  unsaved = player.screen().lines()
  row = unsaved.find_where(text => text.contains(not_saved)) else panic("it isn't marked")
  first = unsaved[row].cut_text(not_saved).0.char_count()
  expect 1 <= row <= 20 and not saved[row][first..first + not_saved.size].any(is_her_or_ladder)
  for other in 0..24 {
    // The message is the warning, and a finished game's notice has no line for a best.
    may_differ = other == row or other == 22 or (state.game.is_finished() and other is 7 | 8)
    expect may_differ or unsaved[other].pad_end(80).char_list() == saved[other]
  }

  first
}

test "`Not saved` hides neither her, the ladder nor any words, however high she raises it" {
  set_time_limit(120s)
  var state = Player.new(each(u64(2), u64.max_value())).state
  var rng = random.new(0), columns = Set<Size>()
  for planned in copy state.game.ruin.route {
    var wandering = copy state
    for _ in 0..60 {
      move = rng.choice(Move.all) else panic("there are moves")
      for _ in 0..rng.between(1, 6) { wandering.play(move) }
    }

    scene = wandering.game.scene
    if handling.spot_of(scene.ladder.top()).row > scene.spot().row + 8 or rng.chance(0.05) {
      _ = columns.add(expect_nothing_hidden(wandering))
    }

    state.play(planned)
  }

  expect columns.size > 1  // The ladder has come into its corner.
}

test "a saved game that legal moves couldn't reach is damage, and nothing more is written" {
  var forged = Logbook.new()
  forged.apply(Change { tower: 3, event: :played(:move(:climb_up), 1, false) })
  var player = Player.new(2, logbook: forged)
  opened = player.press("Shift-N")
  expect opened.contains("Time 0:00") and message_row(opened) == warning
  expect message_row(player.press("→ Q")) == "Quit, {how_to_answer}"
  expect player.state.take_unwritten() == []
}

test "a tower's number that's cut off doesn't pass for another tower's" {
  var player = Player.new(u64.max_value())
  expect player.screen().lines()[0].ends_with("Tower 1844674407370…")
  player.session.resize((86, 24))
  expect player.screen().lines()[0].ends_with("Tower 18446744073709551615")
}

test "at any width, the heading is whole or has an ellipsis in the last column" {
  var player = Player.new(each(u64(2), u64.max_value()))
  whole = status.heading(player.state.game).map(run => run.text).join("")
  for columns in 1..=90 {
    for rows in [4, 24] {
      player.session.resize((columns, rows))
      expected = if whole.size <= columns { whole } else { "{whole[..columns - 1]}…" }
      expect player.screen().lines()[0] == expected
    }
  }
}

test "a hint's count that's cut off doesn't pass for another count" {
  var player = Player.new(2, (20, 24))
  expect message_row(player.press("H")) == "Hint: press → 13 ti…"
}

test "at any width, the message is whole or has an ellipsis, and the lines around it are just cut" {
  var player = Player.new(2)
  wide = player.press(each("", "H", "→ Shift-R")).lines().map(row => row.char_list())
  for columns in 1..=90 {
    player.session.resize((columns, 24))
    rows = player.screen().lines()
    for row in 21..24 {
      var expected = copy wide[row].first_items(columns)
      if row == 22 and wide[row].size > columns { expected[columns - 1] = '…' }
      expect rows[row] == expected.map(char => "{char}").join("").trim_end()
    }
  }
}

test "a screen of any size can be drawn" {
  var player = Player.new(0)
  _ = player.reach_first_sandbag()
  _ = player.press(each("", "L"))
  for columns in [0, 1, 2, 7, 79, 81, 300] {
    for rows in [0, 1, 4, 5, 25, 100] {
      player.session.resize((columns, rows))
      expect player.screen().lines().size <= rows
    }
  }
}

test "the help fits the screen, and takes the keys until it's closed" {
  var player = Player.new(0)
  screen = player.press("? Z H L")
  expect screen.contains("Reach the weathervane, and then") and screen.contains("Esc closes this.")
  expect screen.contains("After a hint") and screen.contains("two stars at most")
  expect screen.contains("L        the logbook")
  expect screen.contains("F        level it, at a second for each Z or X that it saves")
  expect screen.contains("╭ One Long Ladder") and screen.contains("╯")
  expect not player.press("Q").contains("Esc closes") and not player.session.has_quit()
  expect player.state.game.seconds == 0
}

// Towers 1 to `count` have each been played for a second, in turn.
fn towers_under_way(count: Int) -> Logbook {
  var played = Logbook.new()
  for tower in 1..=count {
    played.apply(Change { tower: u64(tower), event: :played(:move(:walk_right), 1, false) })
  }

  played
}

fn Player.selected(edit self) -> Text { ui.highlighted_text(@render()).trim() }

test "the selection starts at the top, scrolls, and stops at the ends" {
  var player = Player.new(0, logbook: towers_under_way(30))
  _ = player.press("L ↑")
  for tower in reverse 1..=30 {
    expect player.selected() == "Tower {tower}   under way at 0:01"
    _ = player.press("↓")
  }

  expect player.selected().starts_with("Tower 1 ")
  expect page_rows(player.press("L×2"))[0].starts_with("Tower 30 ")
  expect player.selected().starts_with("Tower 30 ")
  opened = player.press("↓×40 ↑ Enter")
  expect opened.contains("Tower 2") and message_row(opened) == carries_on
}

test "on the page no other key acts, and closing it leaves the game and its message" {
  set_time_limit(120s)
  var start = Player.new(2, logbook: towers_under_way(3))
  playing = start.press("→ H")
  listed = start.press("L ↓")
  for key in every_key() {
    for mods in [tui.Mods.plain, :ctrl, :alt] {
      if (key, mods) is (:char('c'), :ctrl) | (:up | :down | :enter, :plain) { continue }
      var player = Player.at(start.state)
      closes = key is :escape | :char('l' | 'L' | 'q' | 'Q') and mods is :plain
      expect player.press_key(key, mods) == if closes { playing } else { listed }
      expect player.state == start.state or closes
      expect not player.session.has_quit()
    }
  }
}

test "a hint, a move that's refused or nothing to undo doesn't count as playing" {
  var player = Player.new(1, logbook: towers_under_way(3))
  _ = player.press("U Shift-N H ↑ L")
  expect player.state.keeper.logbook?.towers() == [1, 3, 2]
  expect player.state.keeper.logbook?.game(2)?.is_hinted == true
  expect page_rows(player.press("↓×2 Enter U L"))[0].starts_with("Tower 2 ")
  _ = player.press("↓ Enter U L")
  expect player.state.keeper.logbook?.towers() == [2, 1, 3]
}

test "a hint at 0:00 is saved with her first move, and not before" {
  var player = Player.new(2)
  expect player.press("H L").contains("Nothing in the logbook yet.")
  _ = player.press("Enter ↓ L → L Enter")
  expect player.state.outcome is :resumed and player.state.game.is_hinted
}

test "the page opens the tower that's just been finished at 0:00" {
  var player = Player.new(4)
  _ = player.finish()
  expect player.press("L Enter").contains("Time 0:00")
}
