// How the tests and the scripts write keys, as in "→×13 D×3 Space Shift-N".
//
// Keys are named as on the screen, so D is typed with no Shift. D×3 is three presses of it.

// Returns one name for each press.
pub fn presses_in(keys: Str) -> List<Text> {
  keys.words().list().flat_map(word => {
    (name, count) = word.cut_text("×")
    List.filled((count else "1").to_int() else panic("{word} has no count"), "{name}")
  })
}

// Returns what a terminal sends for these keys.
pub fn typed(keys: Str) -> Text { presses_in(keys).map(name => code_for(name)).join("") }

fn code_for(name: Str) -> Text {
  match name {
    "↑" => "\x1b[A"
    "↓" => "\x1b[B"
    "→" => "\x1b[C"
    "←" => "\x1b[D"
    "Space" => " "
    "Enter" => "\r"
    "Esc" => "\x1b"
    "Ctrl-C" => "\x03"
    _ if name.strip_prefix("Shift-") is some(letter) and letter.size == 1 => letter
    _ if name.size == 1 => name.lower_ascii()
    else => panic("no key is called {name}")
  }
}

expect typed("D×3 Space Shift-N ? →") == "ddd N?\x1b[C"
