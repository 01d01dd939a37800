// Plays the game through its view, with no terminal and no disk.
import extra/term_ui as ui
import extra/tui { Frame, Key, Mods }
import /src/app { App }
import /src/keeper { FileCheck }
import /src/keys
import /src/logbook { Logbook }
import /src/scene { Move }
import /src/view
import /test/typing { typed }

type IntactFile {}

IntactFile is FileCheck {
  fn look(self) -> FileCheck.look { :intact }
}

pub data Player { state: App, session: ui.Session }

pub fn Player.new(
  tower: u64,
  size: (Int, Int) = (80, 24),
  logbook: Logbook? = Logbook.new(),
) -> Player {
  Player { state: App.new(tower, logbook), session: ui.Session.new(size) }
}

pub fn Player.unsaved(tower: u64) -> Player { Player.new(tower, logbook: none) }

// Carries on from this state, on a new screen.
pub fn Player.at(state: App) -> Player { Player { state, session: ui.Session.new((80, 24)) } }

pub fn Player.render(edit self) -> Frame {
  @session.render((edit provider) => with ui.View = edit provider {
    with FileCheck = IntactFile {} { view.show(edit @state) }
  })
}

// Returns the text on the screen, once any presses of Shift-N have been acted on.
pub fn Player.screen(edit self) -> Text {
  frame = @render()
  if @state.next_presses == 0 { return frame.text() }
  @session.advance(view.catch_up_time)
  @render().text()
}

// This and the methods below return the screen that they end on.
pub fn Player.press(edit self, names: Str) -> Text {
  @session.send_keys(typed(names))
  @screen()
}

pub fn Player.press_key(edit self, key: Key, mods: Mods = :plain) -> Text {
  @session.send_event(:key(key, mods))
  @screen()
}

pub fn Player.make(edit self, moves: [Move]) -> Text {
  for move in moves { @session.send_event(:key(keys.key_for(move), :plain)) }
  @screen()
}

// Follows the route until it's about to put down its first sandbag.
pub fn Player.reach_first_sandbag(edit self) -> Text {
  route = copy @state.game.ruin.route
  @make(route[..route.find(:drop_bag) else panic("it needs no sandbag")])
}

// Plays the route from the start, without drawing each move.
pub fn Player.finish(edit self) -> Text {
  for move in copy @state.game.ruin.route { @state.play(move) }
  @screen()
}
