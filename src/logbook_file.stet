// Keeps the logbook on disk, in one file of lines that each have a checksum.
//
// The first line is the whole logbook as it was at the last quit. It's only ever written by
// replacing the file, so anything that's wrong with it is damage. Each line after it is a change,
// which is quick enough to add at every key. A power cut can spoil any of those, so the changes end
// at the first that isn't sound.
import bytes
import codec
import crc
import file_details
import io
import system { FileTime }
import ./logbook { Change, Logbook }

// A larger file is neither read nor written, since one of any size could use up the memory.
const max_file_bytes = 64 << 20

// The file's first line isn't a sound logbook.
pub data Damaged {}

// The file is a sound logbook, but not the one that this run left there.
pub data Replaced {}

// While this is the same, the file needn't be read to know what's in it. Its times move in ticks of
// the disk's clock, so it can miss a change of the same size that's made just after ours.
data Stamp { device: Int, inode: Int, size: Int, modified: FileTime, changed: FileTime }

fn stamp_of(file: io.File) -> Stamp {
  now = file_details.metadata_of(file)
  Stamp {
    device: now.device,
    inode: now.inode,
    size: now.size,
    modified: now.modified,
    changed: now.changed,
  }
}

// Whoever uses this has to hold the folder's lock. The changes lie between `start` and `end`, and
// anything from there to `size` is spoiled. `sum` is the checksum of all that's before `end`. With
// no `stamp`, the next use reads the file again.
pub type LogbookFile { path: Path, start: Size, end: Size, size: Size, sum: u32, stamp: Stamp? }

// Makes the folder if it's missing, and fails at once if another copy of the program has it.
pub fn lock(folder: Path) -> io.Lock {
  io.make_folders(folder)
  io.lock("{folder}/", 0s)
}

// Starts an empty logbook if there's none. Nothing is written to one that's there.
pub fn open(folder: Path) -> (LogbookFile, Logbook) {
  path: Path = "{folder}/logbook"
  if not io.exists(path) { io.save_new(path, line_of(bytes.encode(Logbook.new()))) }
  load(path)
}

fn load(path: Path) -> (LogbookFile, Logbook) {
  // Opening it to write finds out now if that's denied.
  file = io.open_to_write(path, create: false)
  stamp = stamp_of(file)
  contents = file.read_all(max_file_bytes)
  (first, some(rest)) = contents.cut('\n') else fail Damaged {}
  whole = record_in(first) else fail Damaged {}
  var logbook = bytes.try_decode<Logbook>(whole) else fail Damaged {}
  var unread = rest
  while unread.cut('\n') is (line, some(after)) {
    record = record_in(line) else break
    logbook.apply(bytes.try_decode<Change>(record) else break)
    unread = after
  }

  (start, end, size) = (first.size + 1, contents.size - unread.size, contents.size)
  (LogbookFile { path, start, end, size, sum: crc.crc32(0, contents[..end]), stamp }, logbook)
}

// Reads the file again, and fails unless it has just what this run left in it.
fn LogbookFile.reload(edit self) -> Logbook {
  (found, logbook) = load(@path)
  if (found.end, found.size, found.sum) != (@end, @size, @sum) { fail Replaced {} }
  @stamp = found.stamp
  logbook
}

// The file is opened for each use, to notice if it has been removed or replaced.
fn LogbookFile.reopen(edit self) -> io.File {
  file = io.open_to_write(@path, create: false)
  if stamp_of(file) != @stamp { _ = @reload() }
  file
}

// Returns whether the file still has all that has been added to it, and can take more.
pub fn LogbookFile.is_intact(edit self) -> Bool {
  _ = @reopen() catch _ { return false }
  true
}

// Once this returns, the change survives a kill. It isn't synced, as that would make held keys lag.
pub fn LogbookFile.add(edit self, change: Change) {
  file = @reopen()
  line = line_of(bytes.encode(change))
  if line.size > max_file_bytes - @end { fail file.error(:too_large) }

  // Without the sync, another power cut could bring back the dropped changes, after the new ones.
  if @end < @size {
    file.resize(@end)
    file.sync()
  }

  file.write_at(@end, line) catch e {
    @size = file.size()  // Part of the line may be there.
    fail e
  }

  @end += line.size
  (@size, @sum) = (@end, crc.crc32(@sum, line))
  @stamp = stamp_of(file)
}

// Once this returns, the changes survive a power cut too. So does the file's name, which an earlier
// run may have been killed before it synced.
pub fn LogbookFile.sync(self) {
  io.open_to_write(@path, create: false).sync()
  io.sync_parent(@path)
}

// Folds the changes into the first line, when the game is quit. After that, even a file that's been
// cut short shows as damaged. It reads the file again, so that it never writes over damage.
pub fn LogbookFile.compact(edit self) {
  if @start == @size { return }
  line = line_of(bytes.encode(@reload()))
  io.save(@path, line)
  (@start, @end, @size, @sum) = (line.size, line.size, line.size, crc.crc32(0, line))

  // Saving made a new file. Whatever is at the path by now may not be that one, so it can't be
  // stamped.
  @stamp = none
}

fn checksum(text: [u8]) -> Text { crc.crc32(0, text).hex(8) }

fn line_of(record: [u8]) -> Text {
  text = codec.base64(record)
  "{checksum(text)} {text}\n"
}

fn record_in(line: [u8]) -> List<u8>? {
  (sum, some(text)) = line.cut(' ') else return none
  if sum != checksum(text).bytes { return none }
  codec.from_base64(text)
}
