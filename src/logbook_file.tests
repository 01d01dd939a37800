import system { FakeDisk }
import ./logbook { Finish }

with Fs, Disk, FileInfo, FileControl = FakeDisk.new()

const name = "state/logbook"

fn walk(tower: u64, seconds: Size) -> Change {
  Change { tower, event: :played(:move(:walk_right), seconds, false) }
}

fn sample() -> List<Change> {
  [
    walk(2, 1),
    Change { tower: 2, event: :finished(Finish { seconds: 522, is_hinted: false, stars: 3 }) },
    walk(u64.max_value(), 1),
    Change { tower: u64.max_value(), event: :hinted },
    Change { tower: u64.max_value(), event: :played(:undo, 1, true) },
    walk(4, 1),
    Change { tower: 4, event: :dropped },
  ]
}

fn logbook_of(changes: [Change]) -> Logbook {
  var logbook = Logbook.new()
  for change in changes { logbook.apply(change) }
  logbook
}

fn write(changes: [Change]) -> LogbookFile {
  _lock = lock("state")
  var file = open("state").0
  for change in changes { file.add(change) }
  file
}

fn expect_on_disk(changes: [Change]) {
  (found, expected) = (open("state").1, logbook_of(changes))
  expect found == expected and found.towers() == expected.towers()
}

test "what's added is read back, whenever it's compacted" (
  first: List<Change>,
  more: List<Change>,
) {
  var file = write(first)
  expect_on_disk(first)
  file.compact()
  for change in more { file.add(change) }
  expect_on_disk(first + more)
}

test "only one copy has the folder at a time" {
  held = lock("state")
  expect lock("state") fails io.Error { reason: :busy, .. }
  _ = take held
  _ = lock("state")
}

test "a kill partway through a line loses just that change, and more can be added" {
  whole = write(sample()).size
  longer = write([walk(u64.max_value(), 2)]).size
  cut = each(whole..longer)
  Fs.files[name].truncate(cut)
  expect_on_disk(sample())
  _ = write([Change { tower: 2, event: :dropped }, walk(2, 1)])
  expect_on_disk(sample() + [walk(2, 1)])
}

test "a wrong byte in any whole line is damage, and the file is left untouched" {
  var file = write(sample())
  if each(false, true) { file.compact() }
  sound = copy Fs.files[name]
  for at in 0..sound.size - 1 {
    for wrong in [sound[at] ^ 1, sound[at] ^ 0x20, 0, '\n'] {
      if wrong == sound[at] { continue }
      var damaged = copy sound
      damaged[at] = wrong
      Fs.files[name] = damaged
      expect open("state") fails Damaged {}
      expect Fs.files[name] == damaged
    }
  }
}

test "a compacted file that's cut anywhere is damaged" {
  var file = write(sample())
  file.compact()
  cut = each(0..file.size)
  Fs.files[name].truncate(cut)
  expect open("state") fails Damaged {}
}

test "a line with the right checksum is still damage if it holds anything else" {
  empty = line_of(bytes.encode(Logbook.new()))
  change = line_of(bytes.encode(walk(2, 1)))
  Fs.files[name] = each(line_of("rubbish"), change, empty + empty, empty + "\n").into_bytes()
  expect open("state") fails Damaged {}
}

test "damage that's done while it's open isn't written over" {
  var file = write(sample())
  Fs.files[name] = copy "rubbish".bytes
  expect file.add(walk(2, 1)) fails Damaged {}
  expect file.compact() fails Damaged {}
  expect Fs.files[name] == "rubbish".bytes

  io.remove(name)
  expect file.add(walk(2, 1)) fails io.Error { reason: :missing, .. }
}

test "a long run's changes are folded in as it goes" {
  set_time_limit(120s)
  changes = List.filled_by(40_000, turn => walk(u64(turn / 5000), turn))
  file = write(changes)
  expect file.start > 100 and file.end - file.start < max_change_bytes
  expect_on_disk(changes)
}

test "a logbook over 64 MiB can't be used" {
  _ = write(sample())
  Fs.files[name].grow_to(64 * 1024 * 1024, 0)
  expect_on_disk(sample())
  Fs.files[name].push(0)
  expect open("state") fails io.Error { reason: :too_large, .. }
}
