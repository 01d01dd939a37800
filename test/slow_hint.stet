// Times a hint in the built program, where the first search gives up and the second has to run too.
import exec
import extra/tui
import ./built { start_tower, wait_for }

// In tower 5095, these put a needless sandbag under two leans, and end between them.
const keys = ">>>>>>>>>>>>>ddddd >>>>>>>> >>>>>>>>>>>>>>>>>>>zddddzdzdz>z>z>zzzzzz b^^^^^^^^^< "
  + "z<z<z<<<<z<<<aaaaaaaaaa <<<<<< <<<<<xaaxaxax<x<x<xxxxxx b"
  + " z>>z>z>z>z>z>zz>zzzzdddd >>>>>>>>"

fn main() {
  child = start_tower(5095)
  terminal = Exec.stream(child, :input) else panic("it has no terminal")
  var screen = tui.Pane.new(80, 24, 0)
  wait_for(terminal, edit screen, "Time 0:00")
  terminal.add(keys.replace(">", "\x1b[C").replace("<", "\x1b[D").replace("^", "\x1b[A").bytes)
  wait_for(terminal, edit screen, "Time 2:52")

  began = Clock.monotonic()
  terminal.add("h".bytes)
  wait_for(terminal, edit screen, "Hint: press ")
  if Clock.monotonic() - began > 3s { panic("the hint took more than three seconds") }
  _ = take child  // This kills it.
}
