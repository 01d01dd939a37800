import file_details
import system { FakeDisk }
import tasks
import ./logbook { Finish }

with Fs, Disk, FileInfo, FileControl = FakeDisk.new()

const name = "state/logbook"

fn walk(tower: u64, seconds: Size) -> Change {
  Change { tower, event: :played(:move(:walk_right), seconds, false) }
}

fn sample() -> List<Change> {
  [
    walk(2, 1),
    Change { tower: 2, event: :finished(Finish { seconds: 522, is_hinted: false, stars: 3 }) },
    walk(u64.max_value(), 1),
    Change { tower: u64.max_value(), event: :hinted },
    Change { tower: u64.max_value(), event: :played(:undo, 1, true) },
    walk(4, 1),
    Change { tower: 4, event: :dropped },
  ]
}

fn logbook_of(changes: [Change]) -> Logbook {
  var logbook = Logbook.new()
  for change in changes { logbook.apply(change) }
  logbook
}

fn write(changes: [Change]) -> LogbookFile {
  _lock = lock("state")
  var file = open("state").0
  for change in changes { file.add(change) }
  file
}

fn expect_on_disk(changes: [Change]) {
  (found, expected) = (open("state").1, logbook_of(changes))
  expect found == expected and found.towers() == expected.towers()
}

test "what's added is read back, whenever it's compacted" (
  first: List<Change>,
  more: List<Change>,
) {
  var file = write(first)
  expect_on_disk(first)
  file.compact()
  for change in more { file.add(change) }
  expect_on_disk(first + more)
}

test "only one copy has the folder at a time" {
  held = lock("state")
  expect lock("state") fails io.Error { reason: :busy, .. }
  _ = take held
  _ = lock("state")
}

test "a kill partway through a line loses just that change, and more can be added" {
  whole = write(sample()).size
  longer = write([walk(u64.max_value(), 2)]).size
  cut = each(whole..longer)
  Fs.files[name].truncate(cut)
  expect_on_disk(sample())
  _ = write([Change { tower: 2, event: :dropped }, walk(2, 1)])
  expect_on_disk(sample() + [walk(2, 1)])
}

test "a wrong byte is damage if it was there at the last quit, and otherwise ends the changes" {
  var file = write(sample())
  file.compact()
  added = sample().first_items(each(0, 7))
  _ = write(added)
  sound = copy Fs.files[name]
  for at in 0..sound.size {
    for wrong in [sound[at] ^ 1, sound[at] ^ 0x20, 0, '\n'] {
      if wrong == sound[at] { continue }
      var spoiled = copy sound
      spoiled[at] = wrong
      Fs.files[name] = spoiled
      match sound[..at].count(byte => byte == '\n') {
        0 => expect open("state") fails Damaged {}
        lines => expect_on_disk(sample() + added[..lines - 1])
      }

      expect Fs.files[name] == spoiled
    }
  }
}

test "a run of any length adds nothing that has to be sound" {
  set_time_limit(120s)
  changes = List.filled_by(40_000, turn => walk(u64(turn / 5000), turn))
  second_change = write(changes[..1]).size
  _ = write(changes[1..])
  expect_on_disk(changes)
  Fs.files[name][second_change] = 0
  expect_on_disk(changes[..1])
}

// One run of the program, which ends in a power cut. The seed decides what that loses.
data Run { moves: u8, quits_first: Bool, seed: u8 }

test "power cuts leave all that was there at the last quit, and the start of what came after" (
  runs: [Run; 4],
) {
  Fs.garbles_torn_writes = each(false, true)
  var changes = List<Change>(), quit_with = 0
  for number, run in runs {
    // The lines are all of one length, so that an old one could pass for a new one's successor.
    added = List.filled_by(run.moves % 64, turn => walk(u64(number), turn))
    var file = write(added)
    changes.extend(added)
    if run.quits_first {
      file.compact()
      quit_with = changes.size
    }

    Disk.restart(run.seed)
    found = open("state").1
    kept = found.towers().sum(tower => found.game(tower)?.steps.size else 0)
    expect quit_with <= kept <= changes.size
    changes.truncate(kept)
    expect_on_disk(changes)
  }
}

test "changes that were dropped don't come back after another power cut" {
  file = write([walk(2, 1), walk(2, 2), walk(2, 3)])
  io.open_to_write(name).write_at(file.start, [0])
  file.sync()
  _ = write([walk(3, 1)])
  Disk.restart(each(0..32))
  expect open("state").1.towers() is [] | [3]
}

test "a compacted file that's cut anywhere is damaged" {
  var file = write(sample())
  file.compact()
  cut = each(0..file.size)
  Fs.files[name].truncate(cut)
  expect open("state") fails Damaged {}
}

test "a line with the right checksum is still spoiled if it holds anything else" {
  empty = line_of(bytes.encode(Logbook.new()))
  change = line_of(bytes.encode(walk(2, 1)))
  Fs.files[name] = each(line_of("rubbish"), change).into_bytes()
  expect open("state") fails Damaged {}

  Fs.files[name] = (empty + change + each(line_of("rubbish"), empty, "\n") + change).into_bytes()
  expect_on_disk([walk(2, 1)])
}

test "damage that's done while it's open isn't written over" {
  var file = write(sample())
  Fs.files[name] = copy "rubbish".bytes
  expect file.add(walk(2, 1)) fails Damaged {}
  expect file.compact() fails Damaged {}
  expect Fs.files[name] == "rubbish".bytes

  io.remove(name)
  expect file.add(walk(2, 1)) fails io.Error { reason: :missing, .. }
}

type Swap = rename | overwrite | overwrite_keeping_time

test "nothing is written to any other logbook that takes its place" (
  ours: [(u8, u8); 2],
  theirs: [(u8, u8); 2],
  swap: Swap,
) {
  _ = write(theirs.map(((tower, seconds)) => walk(tower, seconds)))
  other = io.read(name)
  io.remove(name)
  var file = write(ours.map(((tower, seconds)) => walk(tower, seconds)))
  modified = io.stat(name)?.modified else panic("it's missing")

  _ = tasks.sleep(1s)
  if swap is :rename {
    io.save(name, other)
  } else {
    io.open_to_write(name).resize(0)
    io.open_to_write(name).write_at(0, other)
  }

  if swap is :overwrite_keeping_time { file_details.set_times(name, modified, modified) }
  if ours == theirs { return file.add(walk(2, 1)) }
  if each(false, true) {
    expect file.add(walk(2, 1)) fails Replaced {}
  } else {
    expect file.compact() fails Replaced {}
  }

  expect io.read(name) == other
}

test "a logbook over 64 MiB can't be used" {
  _ = write(sample())
  Fs.files[name].grow_to(64 * 1024 * 1024, 0)
  expect_on_disk(sample())
  Fs.files[name].push(0)
  expect open("state") fails io.Error { reason: :too_large, .. }
}
