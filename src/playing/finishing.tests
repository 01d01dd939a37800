// Finishing a game, and the stars and the bests that it earns.
import /src/screen { message_row, page_rows, start_over_question, warning }
import ./player { Player }

test "a finished game gets fewer stars for a longer time, and two at most after a hint" {
  set_time_limit(120s)
  var player = Player.new(0)
  route = copy player.state.game.ruin.route
  (wasted_pars, stars) = each((0, "★ ★ ★"), (1, "★ ★ ☆"), (3, "★ ☆ ☆"))
  is_hinted = each(false, true)
  if is_hinted { player.state.hint() }
  for _ in 0..wasted_pars * route.size {
    player.state.play(:walk_left)
    player.state.undo()
  }

  for move in route { player.state.play(move) }
  screen = player.screen()
  expect screen.contains("The job is done") and screen.contains("with hints") == is_hinted
  expect screen.contains(if is_hinted and wasted_pars == 0 { "★ ★ ☆" } else { stars })
}

test "undo doesn't clear the mark of a hint, but starting over does" {
  var player = Player.new(2)
  _ = player.press("→ H U×2")
  expect player.state.game.is_hinted
  _ = player.press("Shift-R Y")
  expect not player.state.game.is_hinted
}

test "a finish is the best if it's the first, the first without hints, or quicker" {
  set_time_limit(120s)
  var player = Player.new(4)
  games: List<(Text, Text, Text, List<Text>)> = [
    ("H", "7:27", "★ ★ ☆", ["with hints", "A new best!"]),
    ("→ U", "7:28", "★ ★ ★", ["A new best!"]),
    ("→ U", "7:28", "★ ★ ★", ["Best 7:28"]),
    ("H", "7:27", "★ ★ ☆", ["with hints", "Best 7:28"]),
    ("", "7:27", "★ ★ ★", ["A new best!"]),
  ]

  for (keys, time, stars, news) in games {
    _ = player.press(keys)
    screen = player.finish()
    expect screen.contains("Home in {time}") and screen.contains(stars)
    for line in ["with hints", "A new best!", "Best 7:28"] {
      expect screen.contains(line) == news.has(line)
    }

    expect player.press("Shift-R").contains("Time 0:00")
  }

  expect page_rows(player.press("→×3 L")) == ["Tower 4   best 7:27 ★★★   under way at 0:03"]
  _ = player.press("Esc")
  expect message_row(player.press("Shift-R")) == start_over_question
  expect page_rows(player.press("Y L")) == ["Tower 4   best 7:27 ★★★"]
}

test "in an unsaved run the notice names no best, even if only the last write failed" {
  var player = if each(false, true) { Player.new(4) } else { Player.unsaved(4) }
  _ = player.finish()
  if player.state.keeper.is_saving() {
    player.state.stop_saving(:write_failed)
    expect message_row(player.screen()) == warning
  }

  screen = player.press("U")
  expect screen.contains("★ ★ ★") and not screen.lower_ascii().contains("best")
  expect message_row(screen).starts_with("Home in 7:27")
}

test "one and a half times par is the last second for three stars, and three times par for two" {
  set_time_limit(120s)
  var player = Player.new(2)
  expect player.screen().contains("(par 8:42)")
  (wasted, time, stars) = each(
    (261, "13:03", "★ ★ ★"),
    (262, "13:04", "★ ★ ☆"),
    (1044, "26:06", "★ ★ ☆"),
    (1045, "26:07", "★ ☆ ☆"),
  )
  _ = player.press("→ U ".repeat(wasted))
  finished = player.finish()
  expect finished.contains("Home in {time},") and finished.contains(stars)
  expect page_rows(player.press("L")) == ["Tower 2   best {time} {stars.replace(" ", "")}"]
}

test "the weathervane changes her goal, and she can't go home without the ladder" {
  set_time_limit(120s)
  var player = Player.new(2)
  route = copy player.state.game.ruin.route
  expect player.make(route[..267]).starts_with("Reach the weathervane")
  at_vane = player.make([route[267]])
  expect at_vane.starts_with("Bring the ladder home") and at_vane.contains("Time 4:28")
  expect message_row(at_vane)
    == "She sets the weathervane straight. Now go home, and bring the ladder."

  var rest = copy route[268..]
  rest.remove(rest.find_last_where(move => move is :set_down_or_pick_up) else panic("no Space"))
  at_home = player.make(rest)
  expect at_home.contains("Time 8:41")
  expect message_row(at_home) == "She can't go home without the ladder."
  expect player.press("→×11 Space ←×11").contains("Home in 9:04, without a slip!")
}
