// Screens that are narrow, short or huge.
import /src/screen { message_row }
import /src/status
import ./player { Player }

test "a screen of any size can be drawn" {
  var player = Player.new(0)
  _ = player.reach_first_sandbag()
  _ = player.press(each("", "L"))
  for columns in [0, 1, 2, 7, 79, 81, 300] {
    for rows in [0, 1, 4, 5, 25, 100] {
      player.session.resize((columns, rows))
      expect player.screen().lines().size <= rows
    }
  }
}

test "at any width, the heading is whole or has an ellipsis in the last column" {
  var player = Player.new(each(u64(2), u64.max_value()))
  whole = status.heading(player.state.game).map(run => run.text).join("")
  for columns in 1..=90 {
    for rows in [4, 24] {
      player.session.resize((columns, rows))
      expected = if whole.size <= columns { whole } else { "{whole[..columns - 1]}…" }
      expect player.screen().lines()[0] == expected
    }
  }
}

test "a tower's number that's cut off doesn't pass for another tower's" {
  var player = Player.new(u64.max_value())
  expect player.screen().lines()[0].ends_with("Tower 1844674407370…")
  player.session.resize((86, 24))
  expect player.screen().lines()[0].ends_with("Tower 18446744073709551615")
}

test "at any width, the message is whole or has an ellipsis, and the lines around it are just cut" {
  var player = Player.new(2)
  wide = player.press(each("", "H", "→ Shift-R")).lines().map(row => row.char_list())
  for columns in 1..=90 {
    player.session.resize((columns, 24))
    rows = player.screen().lines()
    for row in 21..24 {
      var expected = copy wide[row].first_items(columns)
      if row == 22 and wide[row].size > columns { expected[columns - 1] = '…' }
      expect rows[row] == expected.map(char => "{char}").join("").trim_end()
    }
  }
}

test "a hint's count that's cut off doesn't pass for another count" {
  var player = Player.new(2, (20, 24))
  expect message_row(player.press("H")) == "Hint: press → 13 ti…"
}
