// The logbook's page, and what it lists.
import extra/term_ui as ui
import extra/tui
import /src/keyboard { every_key }
import /src/logbook { Change, Logbook }
import /src/screen { carries_on, message_row, page_rows }
import ./player { Player }

// Towers 1 to `count` have each been played for a second, in turn.
fn towers_under_way(count: Int) -> Logbook {
  var played = Logbook.new()
  for tower in 1..=count {
    played.apply(Change { tower: u64(tower), event: :played(:move(:walk_right), 1, false) })
  }

  played
}

fn Player.selected(edit self) -> Text { ui.highlighted_text(@render()).trim() }

test "the selection starts at the top, scrolls, and stops at the ends" {
  var player = Player.new(0, logbook: towers_under_way(30))
  _ = player.press("L ↑")
  for tower in reverse 1..=30 {
    expect player.selected() == "Tower {tower}   under way at 0:01"
    _ = player.press("↓")
  }

  expect player.selected().starts_with("Tower 1 ")
  expect page_rows(player.press("L×2"))[0].starts_with("Tower 30 ")
  expect player.selected().starts_with("Tower 30 ")
  opened = player.press("↓×40 ↑ Enter")
  expect opened.contains("Tower 2") and message_row(opened) == carries_on
}

test "on the page no other key acts, and closing it leaves the game and its message" {
  set_time_limit(120s)
  var start = Player.new(2, logbook: towers_under_way(3))
  playing = start.press("→ H")
  listed = start.press("L ↓")
  for key in every_key() {
    for mods in [tui.Mods.plain, :ctrl, :alt] {
      if (key, mods) is (:char('c'), :ctrl) | (:up | :down | :enter, :plain) { continue }
      var player = Player.at(start.state)
      closes = key is :escape | :char('l' | 'L' | 'q' | 'Q') and mods is :plain
      expect player.press_key(key, mods) == if closes { playing } else { listed }
      expect player.state == start.state or closes
      expect not player.session.has_quit()
    }
  }
}

test "a hint, a move that's refused or nothing to undo doesn't count as playing" {
  var player = Player.new(1, logbook: towers_under_way(3))
  _ = player.press("U Shift-N H ↑ L")
  expect player.state.keeper.logbook()?.towers() == [1, 3, 2]
  expect player.state.keeper.logbook()?.game(2)?.is_hinted == true
  expect page_rows(player.press("↓×2 Enter U L"))[0].starts_with("Tower 2 ")
  _ = player.press("↓ Enter U L")
  expect player.state.keeper.logbook()?.towers() == [2, 1, 3]
}

test "a hint at 0:00 is saved with her first move, and not before" {
  var player = Player.new(2)
  expect player.press("H L").contains("Nothing in the logbook yet.")
  _ = player.press("Enter ↓ L → L Enter")
  expect player.state.outcome is :resumed and player.state.game.is_hinted
}

test "the page opens the tower that's just been finished at 0:00" {
  var player = Player.new(4)
  _ = player.finish()
  expect player.press("L Enter").contains("Time 0:00")
}
