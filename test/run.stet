// Plays a whole tower in the built program, PROGRAM, on a terminal of its own, by reading its hints
// off the screen.
import exec
import tasks
import extra/tui
import ./built { start_tower, wait_for }

table bytes_for(key_name: Str) -> Str {
  "←"     => "\x1b[D"
  "→"     => "\x1b[C"
  "↑"     => "\x1b[A"
  "↓"     => "\x1b[B"
  "Space" => " "
  else    => key_name
}

// Returns the first key that a hint names, and how many times to press it.
fn first_run(screen: Str) -> (Text, Int) {
  (_, some(hint)) = screen.cut_text("Hint: press ") else panic("there's no hint in {screen}")
  words = hint.lines()[0].cut(',').0.trim().trim_suffix(".").words().list()
  (bytes_for(words[0]), if words.size == 1 { 1 } else { words[1].to_int() else panic("no count") })
}

fn main() {
  child = start_tower(2)
  terminal = Exec.stream(child, :input) else panic("it has no terminal")
  var screen = tui.Pane.new(80, 24, 0)
  wait_for(terminal, edit screen, "Time 0:00")
  terminal.add("h".bytes)
  wait_for(terminal, edit screen, "Hint: press ")
  var seconds = 0
  while not screen.frame(0).text().contains("Home in") {
    (key, times) = first_run(screen.frame(0).text())
    terminal.add(key.repeat(times).bytes)
    seconds += times
    wait_for(terminal, edit screen, "Time {seconds / 60}:{(seconds % 60).zero_pad(2)}")
  }

  wait_for(terminal, edit screen, "without a slip")
  terminal.add("q".bytes)

  // Read to the end, since it can't end while the terminal's buffer is full.
  while tasks.limit_waits(10s, () => terminal.next()) is not none {}
  if not exec.wait_for_end(child) is :exited(0) { panic("it didn't end cleanly") }
}
