import system { FakeDisk }
import ./line { Id, Pick }

with Fs, Disk, FileInfo, FileControl = FakeDisk.new()

fn lines_with(ids: [Id]) -> List<Line> {
  pick = Pick { item: "bolt", shelf: "A-1", quantity: 5, priority: :high, status: :open }
  ids.map(id => Line { id, pick })
}

// Returns the contents of a log with two changes, and the offset of the second.
fn sample_log() -> (List<u8>, Size) {
  io.save("log", [])
  append("log", 1, Batch { lines: lines_with([1]) })
  second = io.read("log").size
  append("log", 1, Batch { lines: lines_with([2, 3]) })
  (io.read("log"), second)
}

test "a log that's cut anywhere has just the changes that are whole" {
  (contents, second) = sample_log()
  for size in 0..=contents.size {
    var ids = List<Id>()
    if size >= second - frame.header_size { ids.push(1) }
    if size >= contents.size - frame.header_size { ids.append([2, 3]) }
    is_sealed = size == 0 or size == second or size == contents.size
    expect replay(contents[..size], 1) == Replay { lines: lines_with(ids), is_sealed }
  }
}

test "a changed byte is damage, unless it's in the last seal, where it loses nothing" {
  (contents, _) = sample_log()
  for at in 0..contents.size {
    var changed = copy contents
    changed[at] ^= 0x10
    if at < contents.size - frame.header_size {
      expect replay(changed, 1) is none
    } else {
      expect replay(changed, 1) == Replay { lines: lines_with([1, 2, 3]), is_sealed: false }
    }
  }
}

test "a change whose sync fails isn't acknowledged or sealed" {
  io.save("log", [])
  Fs.failing_syncs = 1
  expect append("log", 1, Batch { lines: lines_with([1]) }) fails io.Error { .. }
  expect replay(io.read("log"), 1)?.is_sealed == false
}
