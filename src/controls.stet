// What each key does.
import extra/tui { Event, Key }
import ./app { App }
import ./keys
import ./scene { Move }

// Returns false to pass the event on to the terminal library, which quits at Ctrl-C, suspends at
// Ctrl-Z and scrolls the help.
pub fn take_event(edit state: App, event: Event) -> Bool {
  :key(key, mods) = event else return false
  if (key, mods) is (:char('c'), :ctrl) { return false }

  // Waiting presses of Shift-N come first. They may ask a question, which this key then answers.
  if (key, mods) is not (:char('N'), :plain) { state.catch_up() }

  if state.question is not none {
    state.answer(key is :char('y' | 'Y') and mods is :plain)
    true
  } else if state.selected_row is not none {
    if mods is :plain { take_page_key(edit state, key) }
    true
  } else if state.is_showing_help {
    mods is :plain and take_help_key(edit state, key)
  } else {
    mods is :plain and take_game_key(edit state, key)
  }
}

// The screen names letters in capitals, so those work too.
fn unshifted(key: Key) -> Key {
  if key is :char(letter) { :char(letter.lower_ascii()) } else { key }
}

fn take_page_key(edit state: App, key: Key) {
  match unshifted(key) {
    :up => state.select(-1)
    :down => state.select(1)
    :enter => state.open_selected()
    :escape | :char('l' | 'q') => state.close_page()
    else => {}
  }
}

// Returns false if the key does nothing in the help.
fn take_help_key(edit state: App, key: Key) -> Bool {
  if unshifted(key) is not :escape | :enter | :char(' ' | '?' | 'q') { return false }
  state.is_showing_help = false
  true
}

// Returns false if the key does nothing in the game.
fn take_game_key(edit state: App, key: Key) -> Bool {
  match unshifted(key) {
    :char('u') => state.undo()
    :char('h') => state.hint()
    :char('l') => state.open_page()
    :char('?') => state.is_showing_help = true
    :char('q') => state.ask_to_leave(:quit)

    // These two leave the game, so they take Shift.
    _ if key is :char('R') => state.ask_to_leave(:start_over)
    _ if key is :char('N') => state.press_next()
    other => state.play(Move.all.first_where(move => keys.key_for(move) == other) else return false)
  }

  true
}
