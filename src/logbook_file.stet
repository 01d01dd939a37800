// Keeps the logbook on disk, in one file of lines that each have a checksum.
//
// The first line is a whole logbook, and is only ever written by replacing the file. Each line
// after it is a change, which is quick enough to add at every key. A kill can leave only part of
// the last of those, which has no newline and is ignored. Anything else that's wrong is damage.
import bytes
import codec
import crc
import io
import ./logbook { Change, Logbook }

// Past this, the changes are folded into the first line, so that starting stays quick.
const max_change_bytes = 1 << 20

// A larger file is neither read nor written, since one of any size could use up the memory.
const max_file_bytes = 64 << 20

pub data Damaged {}

// Whoever uses this has to hold the folder's lock. The changes lie between `start` and `end`, and
// anything from there to `size` is part of a line.
pub type LogbookFile { path: Path, start: Size, end: Size, size: Size }

// Makes the folder if it's missing, and fails at once if another copy of the program has it.
pub fn lock(folder: Path) -> io.Lock {
  io.make_folders(folder)
  io.lock("{folder}/", 0s)
}

// Starts an empty logbook if there's none. Nothing is written to one that's there.
pub fn open(folder: Path) -> (LogbookFile, Logbook) {
  path: Path = "{folder}/logbook"
  if not io.exists(path) { io.save_new(path, line_of(bytes.encode(Logbook.new()))) }
  load(path)
}

fn load(path: Path) -> (LogbookFile, Logbook) {
  // Opening it to write finds out now if that's denied.
  contents = io.open_to_write(path, create: false).read_all(max_file_bytes)
  (lines, some(_)) = contents.cut_last('\n') else fail Damaged {}
  (first, rest) = lines.cut('\n')
  var logbook = bytes.try_decode<Logbook>(record_in(first)) else fail Damaged {}
  if rest is some(changes) {
    for line in changes.split('\n') {
      logbook.apply(bytes.try_decode<Change>(record_in(line)) else fail Damaged {})
    }
  }

  (LogbookFile { path, start: first.size + 1, end: lines.size + 1, size: contents.size }, logbook)
}

// Once this returns, the change survives a kill. It isn't synced, as that would make held keys lag.
pub fn LogbookFile.add(edit self, change: Change) {
  if @end - @start > max_change_bytes { @compact() }

  // It's opened each time, to notice if it has been removed or replaced.
  file = io.open_to_write(@path, create: false)
  if file.size() != @size { fail Damaged {} }
  line = line_of(bytes.encode(change))
  if line.size > max_file_bytes - @end { fail file.error(:too_large) }
  if @end < @size { file.resize(@end) }
  file.write_at(@end, line)
  @end += line.size
  @size = @end
}

// Folds the changes into the first line. After that, even a file that's been cut short shows as
// damaged. It reads the file again, so that it never writes over damage.
pub fn LogbookFile.compact(edit self) {
  if @start == @size { return }
  (found, logbook) = load(@path)
  if (found.end, found.size) != (@end, @size) { fail Damaged {} }
  line = line_of(bytes.encode(logbook))
  io.save(@path, line)
  (@start, @end, @size) = (line.size, line.size, line.size)
}

fn checksum(text: [u8]) -> Text { crc.crc32(0, text).hex(8) }

fn line_of(record: [u8]) -> Text {
  text = codec.base64(record)
  "{checksum(text)} {text}\n"
}

fn record_in(line: [u8]) -> List<u8> {
  (sum, some(text)) = line.cut(' ') else fail Damaged {}
  if sum != checksum(text).bytes { fail Damaged {} }
  codec.from_base64(text) else fail Damaged {}
}
