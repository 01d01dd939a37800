import random
import /test/samples { between_two_sandbags, jolt_by_a_drop, to_last_safe_rung }
import /test/typing { presses_in }
import ./handling
import ./keyboard { every_key }
import ./logbook { Logbook }
import ./playing/player { Player }
import ./screen {
  carries_on, carrying_level, how_to_answer, ladder_row, message_row, not_saved, page_rows,
  scene_rows, warning,
}

test "the first screen has the goal, the clock and the keys" {
  var player = Player.new(0)
  screen = player.screen()
  expect screen.contains("Reach the weathervane   Sandbags 3   Time 0:00")
  expect screen.contains("HOME") and screen.contains("L log") and screen.contains("Q quit")
}

test "a swing that's blocked shows the block, and takes no time" {
  var player = Player.new(0)
  screen = player.press("Z Shift-Z")
  expect screen.contains("Clunk!") and screen.contains("><") and screen.contains("Time 0:01")
}

// She backs away from tower 2 and presses the keys. Returns the picture and the ladder's line.
fn scene_in_the_open(keys: Str) -> Text {
  var player = Player.new(2)
  scene_rows(player.press("←×2 {keys}"))
}

test "F levels a ladder that's tilted right, and one U takes it back but for its time" {
  var player = Player.new(2)
  tilted = player.press("←×2 D×5 Z×3")
  expect ladder_row(tilted) == "She's carrying the ladder at 37°." and tilted.contains("Time 0:10")

  leveled = player.press("F")
  expect ladder_row(leveled) == carrying_level and leveled.contains("Time 0:13")
  expect scene_rows(leveled) == scene_in_the_open("D×5")

  undone = player.press("U")
  expect scene_rows(undone) == scene_rows(tilted) and undone.contains("Time 0:13")
  again = player.press("Shift-F")
  expect scene_rows(again) == scene_rows(leveled) and again.contains("Time 0:16")
}

test "a ladder that's tilted left comes out on her left, and an upright one on her right" {
  var player = Player.new(2)
  (keys, like) = each(("D×5 Z×10", "A×5"), ("A×5 X×8", "D×5"))
  leveled = player.press("←×2 {keys} F")
  expect ladder_row(leveled) == carrying_level and leveled.contains("Time 0:23")
  expect scene_rows(leveled) == scene_in_the_open(like)
}

test "F is refused if the ladder is level already, or she isn't holding it" {
  var player = Player.new(2)
  screen = player.press("F")
  expect message_row(screen) == "It's level already." and screen.contains("Time 0:00")
  expect message_row(player.press("U")) == "There's nothing to undo."
  laid = player.press("Space F")
  expect message_row(laid) == "She isn't holding the ladder." and laid.contains("Time 0:01")
}

test "an F that's blocked partway shows the block, and changes nothing" {
  var player = Player.new(2)
  _ = player.press("←×2 D×5 Z×8 →×4")
  (game, keeper) = (copy player.state.game, copy player.state.keeper)
  screen = player.press("F")
  expect message_row(screen).starts_with("Clunk!") and screen.contains("><")
  expect player.state.game == game and player.state.keeper == keeper
}

test "she climbs as many rungs as the screen says, slips on the next, and can undo it" {
  var player = Player.new(u64(each(0..4)))
  (_, some(rest)) = player.reach_first_sandbag().cut_text("Holds to rung ") else panic("no number")
  highest = rest[..1].to_int() else panic("no number")
  on_highest = player.press("↑×{highest}")
  expect on_highest.contains("She's on rung {highest}, and the foot is creaking.")

  seconds = player.state.game.seconds
  expect player.press("↑×5").contains("The ladder slips!")
  expect player.state.effect() is :falling(_, _) and player.state.game.seconds == seconds + 60
  for _ in 0..100 {
    player.session.advance(pose_time)
    _ = player.screen()
  }

  expect player.state.effect() is :nothing
  expect scene_rows(player.press("U")) == scene_rows(on_highest)
}

const jolted = "The ladder jolts and throws her off! That cost a minute. Press U to undo."

test "a slip with a wall behind the foot leaves the ladder leaning" {
  var player = Player.new(4)
  thrown = player.press("{to_last_safe_rung} ↑")
  expect thrown.contains("Time 1:47") and player.state.game.slips == 1
  expect ladder_row(thrown).starts_with("Holds to rung 2 of 7") and message_row(thrown) == jolted
  expect player.press("↑×5") == thrown and player.press("↓") == thrown

  weighted = player.press("B")
  expect weighted.contains("Time 1:48") and ladder_row(weighted).starts_with("Holds to rung 3 of 7")
  expect player.press("↑×3").contains("Time 1:51")
  expect player.state.game.scene.stance is :climbing(3, _)

  again = player.press("↑")
  expect again.contains("Time 2:51") and message_row(again) == jolted
  expect player.press("U").contains("Time 2:51")
  expect player.state.game.scene.stance is :climbing(3, _)
}

test "a slip with a drop behind the foot leaves the ladder leaning" {
  var player = Player.new(15)
  thrown = player.press(jolt_by_a_drop)
  expect thrown.contains("Time 1:40")
  expect ladder_row(thrown).starts_with("Holds to rung 1 of 5") and message_row(thrown) == jolted
  expect player.press("← ↑").contains("Time 1:42")
  expect player.state.game.scene.stance is :climbing(1, _)
}

test "a ladder that skids and jams has slipped, but hasn't fallen" {
  var player = Player.new(4)
  skidding = player.press("→×12 X×3 Space ↓")
  expect skidding.contains("Time 1:16")
  expect ladder_row(skidding) == "Its foot skids out from under her."
  expect message_row(skidding) == "The ladder slips! That cost a minute. Press U to undo."
  expect ladder_row(player.press("G"))
    == "The ladder has slipped, and won't hold her until she sets it down again."
  expect message_row(player.press("↑")) == "The ladder isn't leaning on anything."
}

test "the gauge, the advice and the count of sandbags keep up with the number" {
  var player = Player.new(0)
  bare = player.reach_first_sandbag()
  expect bare.contains("Holds to rung 7 of 9 #######xx  48° on stone, with 0 sandbags")
  expect bare.contains("Sandbags 3") and bare.contains("It won't hold all the way.")

  weighted = player.press("B")
  expect weighted.contains("Holds to rung 9 of 9 #########  48° on stone, with 1 sandbag")
  expect weighted.contains("Sandbags 2") and weighted.contains("↑ climbs.")
}

test "at the edge of the pit, she isn't told to lay the ladder where it won't lie" {
  var player = Player.new(0)
  screen = player.press("A×3 →×20 A D")
  expect player.press("Space").contains("it needs a clear floor under each end")
  expect not screen.contains("Space lays it flat")
}

test "the gauge is green for the rungs that hold, and red for the rest" {
  var player = Player.new(0)
  _ = player.reach_first_sandbag()
  colors = status.ladder_line(player.state).first_items(3).map(run => run.style.color)
  expect colors == [picture.danger_color, picture.safe_color, picture.danger_color]
}

test "the number is on the screen before every step onto the ladder, all the way home" {
  set_time_limit(120s)
  var player = Player.new(2, (each(20, 80), 12)), screen = ""
  for move in copy player.state.game.ruin.route {
    if move is :climb_up | :climb_down {
      lean = player.state.game.scene.lean() else panic("it isn't leaning")
      expect screen.contains("Holds to rung {lean.top} of {lean.top}")
    }

    screen = player.make([move])
  }

  expect screen.contains("Home in")
  expect player.press("Z U") == screen
}

test "the number that's previewed is the one that she gets" {
  var player = Player.new(1), screen = ""
  at_foot = player.reach_first_sandbag()
  (_, some(leaning)) = at_foot.cut_text("Holds to") else panic("no number")
  while player.state.game.scene.lean() is not none { screen = player.press("U") }
  expect screen.contains("Would hold to{leaning.lines()[0]}")
}

test "only capital R and N throw the game away" {
  var player = Player.new(u64.max_value())
  expect player.press("Z R N").contains("Time 0:01")
  expect player.press("Shift-R Y").contains("Time 0:00")
    and player.state.game.ruin.seed == u64.max_value()
  expect player.press("Shift-N").contains("Tower 0")
}

test "in an unsaved run, Q asks first, and any key but Y plays on" {
  var player = Player.unsaved(2)
  hinted = player.press("→×5 H")
  expect hinted.contains("Time 0:05") and message_row(hinted).starts_with("Hint: press ")
  expect message_row(player.press("Q")) == "Quit, {how_to_answer}"
  expect player.press("→") == hinted
  expect player.press("Q×2 Y") == hinted and not player.session.has_quit()

  _ = player.press("Q Y")
  expect player.session.has_quit()
}

test "resizing the terminal or pasting doesn't answer the question" {
  var player = Player.unsaved(2)
  asking = player.press("→ Q")
  player.session.resize((100, 30))
  expect player.screen().contains(how_to_answer)
  player.session.resize((80, 24))
  player.session.send_event(:paste("y"))
  expect player.screen() == asking and not player.session.has_quit()
}

test "a question leaves the number showing, and the news of a slip still stops a held key" {
  var player = Player.unsaved(15)
  thrown = player.press(jolt_by_a_drop)
  expect ladder_row(player.press("Q")) == ladder_row(thrown)
  expect player.press("← ↑×5") == thrown
}

test "unsaved, starting over and moving on ask first, even when every move has been undone" {
  var player = Player.unsaved(2)
  first = player.screen()
  expect message_row(player.press("→×5 Shift-R")) == "Start over, {how_to_answer}"
  expect player.press("Y") == first

  undone = player.press("→ U")
  expect undone.contains("Time 0:01") and undone.contains("Tower 2")
  expect message_row(player.press("Shift-N")) == "Go to the next tower, {how_to_answer}"
  expect player.press("Shift-N") == undone

  next = player.press("Shift-N Shift-Y")
  expect next.contains("Time 0:00") and next.contains("Tower 3")
}

test "keys do the same whether they come one by one or all at once" {
  set_time_limit(120s)
  var slow = if each(false, true) { Player.new(2) } else { Player.unsaved(2) }
  var quick = Player.at(slow.state)
  keys = each(
    "Shift-N×4",
    "D Shift-N×2",
    "D Shift-N×3",
    "D Shift-N×2 Y D",
    "D Shift-N×3 Y Shift-N D",
    "Shift-N×2 ? Shift-N×2",
    "D Shift-N×2 L Enter",
  )
  for key in presses_in(keys) { _ = slow.press(key) }
  expect quick.press(keys) == slow.screen() and quick.state == slow.state
}

test "with nothing to lose, the three keys act at once" {
  set_time_limit(120s)
  var player = Player.new(2)
  first = player.screen()
  if each(false, true) {
    for move in copy player.state.game.ruin.route { player.state.play(move) }
    expect player.screen().contains("The job is done")
  }

  key = each("Shift-R", "Shift-N", "Q")
  screen = player.press(key)
  expect player.session.has_quit() == (key == "Q")
  if key == "Shift-R" { expect screen == first }
  if key == "Shift-N" {
    expect screen.contains("Time 0:00") and screen.contains("Tower 3")
    _ = player.press("Q")
    expect player.session.has_quit()
  }
}

test "no key loses an unsaved game that's under way, but for Y just after she has been asked" {
  set_time_limit(120s)
  var start = Player.unsaved(2)
  playing = start.press("→×5 H")
  keys = each("", "?", "? Q", "Q", "Shift-Q", "Shift-R", "Shift-N", "Q×2", "Shift-R Z")
  for key in every_key() {
    for mods in [tui.Mods.plain, :ctrl, :alt] {
      if key == :char('c') and mods is :ctrl { continue }
      var player = Player.at(start.state)
      is_asked = message_row(player.press(keys)).ends_with(how_to_answer)
      screen = player.press_key(key, mods)

      game = player.state.game
      is_lost = player.session.has_quit() or game.ruin.seed != 2 or game.seconds < 5
      is_yes = key is :char('y') | :char('Y') and mods is :plain
      expect is_lost == (is_asked and is_yes)
      if is_asked and not is_yes { expect screen == playing }
    }
  }
}

test "no key loses a saved game, but for Y just after Shift-R has asked" {
  set_time_limit(120s)
  var start = Player.new(2)
  _ = start.press("→×5")
  keys = each("", "Shift-R")
  for key in every_key() {
    var player = Player.at(start.state)
    _ = player.press(keys)
    expect player.press_key(key).contains(how_to_answer) == (keys == "" and key == :char('R'))

    saved = player.state.keeper.logbook?.game(2)
    is_kept = saved is some(game) and game.steps.first_items(5) == start.state.game.steps
    expect is_kept != (keys == "Shift-R" and key is :char('y') | :char('Y'))
  }
}

test "an unsaved run says so whenever a tower opens, and for L" {
  var player = Player.unsaved(2)
  expect message_row(player.screen()) == warning
  expect message_row(player.press("→")) != warning
  expect message_row(player.press(each("Shift-N Y", "Shift-R Y", "L", "H L"))) == warning
}

test "whatever the keys and the size, `Not saved` shows just if the run is unsaved" {
  set_time_limit(120s)
  var player = Player.new(2), rng = random.new(each(0..4))
  for turn in 0..300 {
    if turn == 100 { player.state.stop_saving() }
    player.session.resize((rng.between(9, 100), rng.between(1, 30)))
    screen = player.press_key(rng.choice(every_key()) else panic("there are keys"))
    if not player.state.is_showing_help { expect screen.contains(not_saved) == (turn >= 100) }
    if player.session.has_quit() { player = Player.new(2, logbook: player.state.keeper.logbook) }
  }
}

fn is_her_or_ladder(char: Char) -> Bool {
  char is '\u{2801}'..='\u{28ff}' or "▗▖▜▛▞▚▐▌".char_list().has(char)
}

// Expects an unsaved run's screen to differ from this saved one's only by `Not saved`, over the
// scenery. Returns the column that those words begin in.
fn expect_nothing_hidden(state: App) -> Size {
  var player = Player.at(state)
  saved = player.screen().lines().map(row => row.pad_end(80).char_list())
  player.state.stop_saving()
  unsaved = player.screen().lines()
  row = unsaved.find_where(text => text.contains(not_saved)) else panic("it isn't marked")
  first = unsaved[row].cut_text(not_saved).0.char_count()
  expect 1 <= row <= 20 and not saved[row][first..first + not_saved.size].any(is_her_or_ladder)
  for other in 0..24 {
    // The message is the warning, and a finished game's notice has no line for a best.
    may_differ = other == row or other == 22 or (state.game.is_finished() and other is 7 | 8)
    expect may_differ or unsaved[other].pad_end(80).char_list() == saved[other]
  }

  first
}

test "`Not saved` hides neither her, the ladder nor any words, however high she raises it" {
  set_time_limit(120s)
  var state = Player.new(each(u64(2), u64.max_value())).state
  var rng = random.new(0), columns = Set<Size>()
  for planned in copy state.game.ruin.route {
    var wandering = copy state
    for _ in 0..60 {
      move = rng.choice(Move.all) else panic("there are moves")
      for _ in 0..rng.between(1, 6) { wandering.play(move) }
    }

    scene = wandering.game.scene
    if handling.spot_of(scene.ladder.top()).row > scene.spot().row + 8 or rng.chance(0.05) {
      _ = columns.add(expect_nothing_hidden(wandering))
    }

    state.play(planned)
  }

  expect columns.size > 1  // The ladder has come into its corner.
}

test "a saved game that legal moves couldn't reach is damage, and nothing more is written" {
  var forged = Logbook.new()
  forged.apply(logbook.Change { tower: 3, event: :played(:move(:climb_up), 1, false) })
  var player = Player.new(2, logbook: forged)
  opened = player.press("Shift-N")
  expect opened.contains("Time 0:00") and message_row(opened) == warning
  expect message_row(player.press("→ Q")) == "Quit, {how_to_answer}"
  expect player.state.take_unwritten() == []
}

test "a tower's number that's cut off doesn't pass for another tower's" {
  var player = Player.new(u64.max_value())
  expect player.screen().lines()[0].ends_with("Tower 1844674407370…")
  player.session.resize((86, 24))
  expect player.screen().lines()[0].ends_with("Tower 18446744073709551615")
}

test "at any width, the heading is whole or has an ellipsis in the last column" {
  var player = Player.new(each(u64(2), u64.max_value()))
  whole = status.heading(player.state.game).map(run => run.text).join("")
  for columns in 1..=90 {
    for rows in [4, 24] {
      player.session.resize((columns, rows))
      expected = if whole.size <= columns { whole } else { "{whole[..columns - 1]}…" }
      expect player.screen().lines()[0] == expected
    }
  }
}

test "a hint's count that's cut off doesn't pass for another count" {
  var player = Player.new(2, (20, 24))
  expect message_row(player.press("H")) == "Hint: press → 13 ti…"
}

test "at any width, the message is whole or has an ellipsis, and the lines around it are just cut" {
  var player = Player.new(2)
  wide = player.press(each("", "H", "→ Shift-R")).lines().map(row => row.char_list())
  for columns in 1..=90 {
    player.session.resize((columns, 24))
    rows = player.screen().lines()
    for row in 21..24 {
      var expected = copy wide[row].first_items(columns)
      if row == 22 and wide[row].size > columns { expected[columns - 1] = '…' }
      expect rows[row] == expected.map(char => "{char}").join("").trim_end()
    }
  }
}

test "a screen of any size can be drawn" {
  var player = Player.new(0)
  _ = player.reach_first_sandbag()
  _ = player.press(each("", "L"))
  for columns in [0, 1, 2, 7, 79, 81, 300] {
    for rows in [0, 1, 4, 5, 25, 100] {
      player.session.resize((columns, rows))
      expect player.screen().lines().size <= rows
    }
  }
}

test "a hint lasts while it's followed, and leads home from wherever she has wandered" {
  var player = Player.new(3)
  expect player.press("D×3 Z×3 H").contains("Hint: press ")
  while player.state.outcome is :hinted(moves) and moves.first() is some(move) {
    _ = player.make([move])
  }

  expect player.state.game.is_finished()
}

// A search takes a good part of a second, so one for each repeat would run out of time.
test "holding H down gives the same hint, and doesn't freeze the game" {
  var player = Player.new(2)
  hinted = player.press("H")
  for _ in 0..5000 { player.state.hint() }
  expect hinted.contains("Hint: press ") and player.press("H") == hinted
}

test "a hint ends when she does something else" {
  var player = Player.new(3)
  expect player.press("H").contains("Hint: press →") and not player.press("Z").contains("Hint:")
}

test "a hint doesn't name F, and F ends it" {
  var player = Player.new(2)
  expect player.press("←×2 D×5 Z×3 H").contains("Hint: press ")
  expect player.state.outcome is :hinted(moves) and not moves.has(:level_ladder)
  leveled = player.press("F")
  expect ladder_row(leveled) == carrying_level and not leveled.contains("Hint:")
}

test "F ends a hint even in place of the one X that it names" {
  var player = Player.new(2)
  expect player.press("←×2 D×5 Z H →×15").contains("Hint: press X, then")
  leveled = player.press("F")
  expect ladder_row(leveled) == carrying_level and not leveled.contains("Hint:")
}

test "a hint sends her back for sandbags that she has wasted" {
  var player = Player.new(2)
  _ = player.reach_first_sandbag()
  _ = player.press("B×3 ↑×9 Space")
  expect player.state.game.scene.stance is :carrying(_)

  _ = player.press("H")
  expect player.state.outcome is :hinted(moves) and moves.has(:gather_bag)
}

// Returns the last screen.
fn Player.follow_hint(edit self) -> Text {
  while @state.outcome is :hinted(moves) and moves.first() is some(move) { @state.play(move) }
  @press("")
}

test "a hint fetches two sandbags that lie on either side of her" {
  set_time_limit(120s)
  var player = Player.new(5095)
  expect player.press(between_two_sandbags).contains("Sandbags 1   Time 2:52")
  expect player.press("H").contains("Hint: press ")
  expect player.follow_hint().contains("without a slip!")
}

test "four steps from there, the hint is the one that it always was" {
  set_time_limit(120s)
  var player = Player.new(5095)
  hinted = player.press("{between_two_sandbags} ←×4 H")
  expect message_row(hinted) == "Hint: press ← 12 times, then G, then → 4 times."
  expect player.follow_hint().contains("Home in 10:25, without a slip!")
}

test "the help fits the screen, and takes the keys until it's closed" {
  var player = Player.new(0)
  screen = player.press("? Z H L")
  expect screen.contains("Reach the weathervane, and then") and screen.contains("Esc closes this.")
  expect screen.contains("After a hint") and screen.contains("two stars at most")
  expect screen.contains("L        the logbook")
  expect screen.contains("F        level it, at a second for each Z or X that it saves")
  expect screen.contains("╭ One Long Ladder") and screen.contains("╯")
  expect not player.press("Q").contains("Esc closes") and not player.session.has_quit()
  expect player.state.game.seconds == 0
}

test "a finished game gets fewer stars for a longer time, and two at most after a hint" {
  set_time_limit(120s)
  var player = Player.new(0)
  route = copy player.state.game.ruin.route
  (wasted_pars, stars) = each((0, "★ ★ ★"), (1, "★ ★ ☆"), (3, "★ ☆ ☆"))
  is_hinted = each(false, true)
  if is_hinted { player.state.hint() }
  for _ in 0..wasted_pars * route.size {
    player.state.play(:walk_left)
    player.state.undo()
  }

  for move in route { player.state.play(move) }
  screen = player.screen()
  expect screen.contains("The job is done") and screen.contains("with hints") == is_hinted
  expect screen.contains(if is_hinted and wasted_pars == 0 { "★ ★ ☆" } else { stars })
}

test "undo doesn't clear the mark of a hint, but starting over does" {
  var player = Player.new(2)
  _ = player.press("→ H U×2")
  expect player.state.game.is_hinted
  _ = player.press("Shift-R Y")
  expect not player.state.game.is_hinted
}

test "a finish is the best if it's the first, the first without hints, or quicker" {
  set_time_limit(120s)
  var player = Player.new(4)
  games: List<(Text, Text, Text, List<Text>)> = [
    ("H", "7:27", "★ ★ ☆", ["with hints", "A new best!"]),
    ("→ U", "7:28", "★ ★ ★", ["A new best!"]),
    ("→ U", "7:28", "★ ★ ★", ["Best 7:28"]),
    ("H", "7:27", "★ ★ ☆", ["with hints", "Best 7:28"]),
    ("", "7:27", "★ ★ ★", ["A new best!"]),
  ]

  for (keys, time, stars, news) in games {
    _ = player.press(keys)
    screen = player.finish()
    expect screen.contains("Home in {time}") and screen.contains(stars)
    for line in ["with hints", "A new best!", "Best 7:28"] {
      expect screen.contains(line) == news.has(line)
    }

    expect player.press("Shift-R").contains("Time 0:00")
  }

  expect page_rows(player.press("→×3 L")) == ["Tower 4   best 7:27 ★★★   under way at 0:03"]
  _ = player.press("Esc")
  expect message_row(player.press("Shift-R")) == "Start over, {how_to_answer}"
  expect page_rows(player.press("Y L")) == ["Tower 4   best 7:27 ★★★"]
}

test "in an unsaved run the notice names no best, even if only the last write failed" {
  var player = if each(false, true) { Player.new(4) } else { Player.unsaved(4) }
  _ = player.finish()
  if player.state.keeper.is_saving() {
    player.state.stop_saving()
    expect message_row(player.screen()) == warning
  }

  screen = player.press("U")
  expect screen.contains("★ ★ ★") and not screen.lower_ascii().contains("best")
  expect message_row(screen).starts_with("Home in 7:27")
}

// Towers 1 to `count` have each been played for a second, in turn.
fn towers_under_way(count: Int) -> Logbook {
  var played = Logbook.new()
  for tower in 1..=count {
    played.apply(logbook.Change { tower: u64(tower), event: :played(:move(:walk_right), 1, false) })
  }

  played
}

fn Player.selected(edit self) -> Text { ui.highlighted_text(@render()).trim() }

test "the selection starts at the top, scrolls, and stops at the ends" {
  var player = Player.new(0, logbook: towers_under_way(30))
  _ = player.press("L ↑")
  for tower in reverse 1..=30 {
    expect player.selected() == "Tower {tower}   under way at 0:01"
    _ = player.press("↓")
  }

  expect player.selected().starts_with("Tower 1 ")
  expect page_rows(player.press("L×2"))[0].starts_with("Tower 30 ")
  expect player.selected().starts_with("Tower 30 ")
  opened = player.press("↓×40 ↑ Enter")
  expect opened.contains("Tower 2") and message_row(opened) == carries_on
}

test "on the page no other key acts, and closing it leaves the game and its message" {
  set_time_limit(120s)
  var start = Player.new(2, logbook: towers_under_way(3))
  playing = start.press("→ H")
  listed = start.press("L ↓")
  for key in every_key() {
    for mods in [tui.Mods.plain, :ctrl, :alt] {
      if (key, mods) is (:char('c'), :ctrl) | (:up | :down | :enter, :plain) { continue }
      var player = Player.at(start.state)
      closes = key is :escape | :char('l' | 'L' | 'q' | 'Q') and mods is :plain
      expect player.press_key(key, mods) == if closes { playing } else { listed }
      expect player.state == start.state or closes
      expect not player.session.has_quit()
    }
  }
}

test "a hint, a move that's refused or nothing to undo doesn't count as playing" {
  var player = Player.new(1, logbook: towers_under_way(3))
  _ = player.press("U Shift-N H ↑ L")
  expect player.state.keeper.logbook?.towers() == [1, 3, 2]
  expect player.state.keeper.logbook?.game(2)?.is_hinted == true
  expect page_rows(player.press("↓×2 Enter U L"))[0].starts_with("Tower 2 ")
  _ = player.press("↓ Enter U L")
  expect player.state.keeper.logbook?.towers() == [2, 1, 3]
}

test "a hint at 0:00 is saved with her first move, and not before" {
  var player = Player.new(2)
  expect player.press("H L").contains("Nothing in the logbook yet.")
  _ = player.press("Enter ↓ L → L Enter")
  expect player.state.outcome is :resumed and player.state.game.is_hinted
}

test "the page opens the tower that's just been finished at 0:00" {
  var player = Player.new(4)
  _ = player.finish()
  expect player.press("L Enter").contains("Time 0:00")
}
