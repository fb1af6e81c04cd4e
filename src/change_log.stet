// The write-ahead log. A change is one frame, which holds the new state of each line that it
// touches. Appending one takes three steps:
//
// 1. The change is written and synced.
// 2. Where it ends is written to the log's receipt, which is a file of its own, and synced. By
//    itself, a log that has lost its end looks like one that a crash interrupted.
// 3. An empty frame called a seal is written after the change.
//
// A seal shows that everything before it reached the disk, which tells two things apart:
// - A bad frame with a seal somewhere after it is damage, and not the torn end of a crash.
// - A log that doesn't end with a seal may have bytes that read back but aren't on the disk, as
//   after a failed sync. Nothing may be added to such a log.
//
// A change counts whether or not it's sealed, so the seal needs no sync of its own.
import bytes
import io
import ./frame
import ./line { Batch, Line }

const seal_size = frame.header_size
pub const receipt_size = frame.header_size + 8

// `lines` are in the order that they were written, so a later one replaces any with its id.
pub data Replay { lines: List<Line>, is_sealed: Bool }

// Which of the two files is damaged.
pub type Damage = log | receipt

pub fn append(folder: io.Folder, log_path: Str, receipt_path: Str, key: Size, change: Batch) {
  // It only succeeds once the change and its receipt have been written and then synced.
  claim if succeeds { io.File.sync.calls.size == 2 and io.File.sync never failed }
  claim before io.File.sync(synced) {
    last io.File.write_at(written, _, _) returned _ and identical(written, synced)
  }

  // Each write follows the sync of the one before it.
  claim before io.File.write_at(_, _, _) {
    io.File.write_at.calls.size == io.File.sync.calls.size and io.File.sync never failed
  }

  log = folder.open_to_write(log_path, create: false)
  receipt = folder.open_to_write(receipt_path, create: false)
  start = log.size()
  record = frame.encode(bytes.encode(change), key, start)
  log.write_at(start, record) catch e {
    // Recovery would drop the part that fitted, but it needs room, and that part has taken it all.
    if e.reason is :full {
      log.resize(start) catch _ {}
    }

    fail e
  }

  log.sync()

  end = start + record.size
  receipt.write_at(0, receipt_for(end, key))
  receipt.sync()

  // The change is safe by now. Without its seal, the next command just runs a needless recovery.
  log.write_at(end, frame.encode([], key, end)) catch _ {}
}

// `receipt` is none for a log from before receipts, or one from before salts that has lost it. Such
// a log counts as unsealed, so that recovery replaces it.
pub fn replay(contents: [u8], receipt: [u8]?, key: Size) -> Replay {
  var lines = List<Line>(), offset: Size = 0, changes_end: Size = 0, is_sealed = true
  while frame.decode(contents, key, offset) is some(payload) {
    offset += frame.header_size + payload.size
    is_sealed = payload.is_empty()
    if not is_sealed {
      lines.append((bytes.try_decode<Batch>(payload) else fail Damage.log).lines)
      changes_end = offset
    }
  }

  for later in offset..contents.size {
    if is_seal_at(contents, key, later) { fail Damage.log }
  }

  if receipt is some(written) {
    confirmed = confirmed_end(written, key)
    if confirmed is some(end) and end > changes_end { fail Damage.log }

    // A crash can only leave the receipt old or torn between a change and its seal.
    is_awaiting_seal = not is_sealed and offset == contents.size
    if confirmed != changes_end and not is_awaiting_seal { fail Damage.receipt }
  }

  Replay { lines, is_sealed: is_sealed and offset == contents.size and receipt is not none }
}

// Returns the lines of a damaged log's changes, up to the first change that isn't whole.
pub fn salvage(contents: [u8], key: Size) -> List<Line> {
  var lines = List<Line>(), offset: Size = 0
  while frame.decode(contents, key, offset) is some(payload) {
    change = bytes.try_decode<Batch>(payload) else break
    lines.append(change.lines)

    // The change's seal is stepped over unread, since damage to a seal loses nothing.
    offset += frame.header_size + payload.size + seal_size
  }

  lines
}

// Even a new log has one of these, so that an emptied file can't pass for its receipt.
pub fn receipt_for(end: Size, key: Size) -> List<u8> { frame.encode(u64(end).le_bytes(), key, 0) }

// Returns where a receipt says that the log's last change ends.
fn confirmed_end(receipt: [u8], key: Size) -> Size? {
  payload = try frame.decode_file(receipt, key)
  Size.of(try payload.le64(0))
}

fn is_seal_at(contents: [u8], key: Size, offset: Size) -> Bool {
  contents.le64(offset) == 0 and frame.decode(contents, key, offset) is not none
}
