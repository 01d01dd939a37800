// Reads the parts of a screen of 24 rows, and has the words that several tests look for.

pub const carries_on = "She carries on where she left off."
pub const carrying_level = "She's carrying the ladder level."
pub const warning = "The logbook can't be used, so this game won't be saved."
pub const not_saved = "Not saved"
pub const how_to_answer = "and lose this game? Y for yes, any other key to play on."
pub const quit_question = "Quit, {how_to_answer}"
pub const start_over_question = "Start over, {how_to_answer}"
pub const next_question = "Go to the next tower, {how_to_answer}"

// Returns the picture and the ladder's line.
pub fn scene_rows(screen: Str) -> Text { screen.lines()[1..22].join("\n") }

pub fn ladder_row(screen: Str) -> Text { screen.lines()[21] }
pub fn message_row(screen: Str) -> Text { screen.lines()[22] }

// Returns the towers that the logbook's page lists.
pub fn page_rows(screen: Str) -> List<Text> {
  screen.lines().filter(row => row.starts_with("Tower ")).map(row => "{row}")
}

// Returns the seconds on a clock that's under a minute, or none if nothing has been drawn.
pub fn seconds_on(screen: Str) -> Int? {
  (_, some(rest)) = screen.cut_text("Time 0:") else return none
  rest.first_bytes(2).to_int()
}
