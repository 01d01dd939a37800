import extra/tui { Key }

// Every letter, digit and sign, and the keys that type nothing.
pub fn every_key() -> List<Key> {
  var found: List<Key> = [:enter, :tab, :backspace, :escape, :up, :down, :left, :right, :home, :end]
  found.extend([:page_up, :page_down, :insert, :delete, :function(1), :char('é')])
  for byte in u8(32)..=126 { found.push(:char(Char(byte))) }
  found
}
