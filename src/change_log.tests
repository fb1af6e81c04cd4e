import system { FakeDisk }
import ./line { Id }
import ./samples { bolt_line }

with Fs, Disk, FileInfo, FileControl = FakeDisk.new()

fn lines_with(ids: [Id]) -> List<Line> { ids.map(id => bolt_line(id)) }

data Files { log: List<u8>, receipt: List<u8> }

fn Files.replay(self) -> Replay { replay(@log, @receipt[..], 1) }
fn read_files() -> Files { Files { log: io.read("log"), receipt: io.read("receipt") } }

fn empty_log() -> Files {
  io.save("log", [])
  io.save("receipt", receipt_for(0, 1))
  read_files()
}

fn append_lines(ids: [Id]) -> Files {
  append(io.Folder.open_to_edit("."), "log", "receipt", 1, Batch { lines: lines_with(ids) })
  read_files()
}

// Returns the files when they're new, after one change and after two.
fn sample_log() -> (Files, Files, Files) { (empty_log(), append_lines([1]), append_lines([2, 3])) }

test "a log that a crash cut anywhere has just the changes that are whole" {
  (empty, first, second) = sample_log()
  for size in 0..=second.log.size {
    var ids = List<Id>(), receipt = empty.receipt[..]
    if size >= first.log.size - frame.header_size { ids.push(1) }
    if size >= second.log.size - frame.header_size { ids.append([2, 3]) }
    if size > first.log.size - frame.header_size { receipt = first.receipt }
    if size > second.log.size - frame.header_size { receipt = second.receipt }
    is_sealed = size == 0 or size == first.log.size or size == second.log.size
    expect replay(second.log[..size], receipt, 1) == Replay { lines: lines_with(ids), is_sealed }
  }
}

test "a changed byte is damage, unless it's in the last seal, where it loses nothing" {
  (_, _, files) = sample_log()
  for at in 0..files.log.size {
    var changed = copy files
    changed.log[at] ^= 0x10
    if at < files.log.size - frame.header_size {
      expect changed.replay() fails Damage.log
    } else {
      expect changed.replay() == Replay { lines: lines_with([1, 2, 3]), is_sealed: false }
    }
  }
}

test "a log that has lost any of its last change is damaged, whatever took its place" {
  (_, _, files) = sample_log()
  filler: u8? = each(none, 0, 0xff)
  for kept in 0..files.log.size - frame.header_size {
    var changed = copy files
    changed.log.truncate(kept)
    if filler is some(byte) { changed.log.grow_to(files.log.size, byte) }

    // The change may end with the same bytes as the filler.
    if changed.log.starts_with(files.log[..files.log.size - frame.header_size]) { continue }
    expect changed.replay() fails Damage.log
  }
}

test "a receipt that's old or torn is damage, unless the last change has no seal yet" {
  (empty, first, second) = sample_log()
  receipt = each([], empty.receipt, first.receipt, second.receipt[..12] + first.receipt[12..])
  unsealed = second.log[..second.log.size - frame.header_size]
  expect replay(unsealed, receipt[..], 1)
    == Replay { lines: lines_with([1, 2, 3]), is_sealed: false }
  expect replay(second.log, receipt[..], 1) fails Damage.receipt
}

test "zeros in both files are damage" {
  (_, _, files) = sample_log()
  zeroed = Files { log: files.log.map(_ => 0), receipt: files.receipt.map(_ => 0) }
  expect zeroed.replay() fails Damage.receipt
}

test "a log with no receipt keeps its changes, and needs recovery" {
  (_, _, files) = sample_log()
  expect replay(files.log, none, 1) == Replay { lines: lines_with([1, 2, 3]), is_sealed: false }
}

test "a change isn't acknowledged or sealed if either sync fails" {
  _ = empty_log()
  Fs.syncs_before_failure = each(0, 1)
  expect append_lines([1]) fails io.Error { .. }
  expect not read_files().replay().is_sealed
}

test "salvage keeps the changes before a changed byte, and all of them if it's in a seal" {
  (_, first, second) = sample_log()
  third = append_lines([4])
  for at in 0..third.log.size {
    var changed = copy third.log
    changed[at] ^= 0x10
    is_in_seal =
      [first, second, third].any(files => files.log.size - seal_size <= at < files.log.size)
    ids: List<Id> = if is_in_seal {
      [1, 2, 3, 4]
    } else if at < first.log.size {
      []
    } else if at < second.log.size {
      [1]
    } else {
      [1, 2, 3]
    }

    expect salvage(changed, 1) == lines_with(ids)
  }
}

test "salvage keeps the changes that a cut leaves whole" {
  (_, first, second) = sample_log()
  for size in 0..=second.log.size {
    var ids = List<Id>()
    if size >= first.log.size - seal_size { ids.push(1) }
    if size >= second.log.size - seal_size { ids.append([2, 3]) }
    expect salvage(second.log[..size], 1) == lines_with(ids)
  }
}
