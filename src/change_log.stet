// The write-ahead log. A change is one frame, which holds the new state of each line that it
// touches.
//
// Once a change has been synced, an empty frame called a seal is written after it. A seal shows
// that everything before it reached the disk, which tells two things apart:
// - A bad frame with a seal somewhere after it is damage, and not the torn end of a crash.
// - A log that doesn't end with a seal may have bytes that read back but aren't on the disk, as
//   after a failed sync. Nothing may be added to such a log.
//
// A change counts whether or not it's sealed, so the seal needs no sync of its own.
import bytes
import io
import ./frame
import ./line { Batch, Line }

// `lines` are in the order that they were written, so a later one replaces any with its id.
pub data Replay { lines: List<Line>, is_sealed: Bool }

pub fn append(path: Path, file: Size, change: Batch) {
  // It only succeeds once the change has been written and then synced.
  claim if succeeds { io.File.sync returned _ }
  claim before io.File.sync(_) { io.File.write_at returned _ }

  // The second write, which is the seal, follows that sync.
  claim before io.File.write_at(_, _, _) { not io.File.write_at called or io.File.sync returned _ }

  log = io.open_to_write(path, create: false)
  start = log.size()
  record = frame.encode(bytes.encode(change), file, start)
  log.write_at(start, record)
  log.sync()

  // The change is safe by now. Without its seal, the next command just runs a needless recovery.
  end = start + record.size
  log.write_at(end, frame.encode([], file, end)) catch _ {}
}

// Returns none if the log is damaged.
pub fn replay(contents: [u8], file: Size) -> Replay? {
  var lines = List<Line>(), offset: Size = 0, is_sealed = true
  while frame.decode(contents, file, offset) is some(payload) {
    is_sealed = payload.is_empty()
    if not is_sealed { lines.append((try bytes.try_decode<Batch>(payload)).lines) }
    offset += frame.header_size + payload.size
  }

  for later in offset..contents.size {
    if is_seal_at(contents, file, later) { return none }
  }

  Replay { lines, is_sealed: is_sealed and offset == contents.size }
}

fn is_seal_at(contents: [u8], file: Size, offset: Size) -> Bool {
  contents.le64(offset) == 0 and frame.decode(contents, file, offset) is not none
}
