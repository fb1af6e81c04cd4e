// A query pins the pages that it may read, so that no other command removes them.
//
// Page file N is pinned by a shared lock on byte N of the data folder. A lock takes no room on the
// disk, and ends with its process, however that ends.
import io
import system { Disk }

// The system compares each new lock with all the others, which takes seconds for 20,000 of them.
const max_locks = 1000

pub unique type Pin { _folder: io.Folder }

// Pins the `wanted` ones of the page files that are `present`, until the result is dropped. A run
// of them takes one lock, which also covers the numbers of files that are gone for good.
pub fn Pin.new(take folder: io.Folder, wanted: Set<Size>, present: [Size]) -> Pin {
  numbers = present.sorted()
  var spans = numbers
    .chunks_by(number => wanted.has(number))
    .filter(run => wanted.has(run[0]))
    .map(run => (run[0], run[run.size - 1]))

  // That keeps other files too, but only some that are here already.
  if spans.size > max_locks { spans = [(spans[0].0, spans[spans.size - 1].1)] }

  for (first, last) in spans {
    if Disk.lock(folder.handle, first, last - first + 1, :shared) is :failed(reason) {
      fail folder.error("", reason)
    }
  }

  Pin { _folder: folder }
}

pub fn is_pinned(folder: io.Folder, number: Size) -> Bool {
  match Disk.is_locked(folder.handle, number, 1) {
    :locked => true
    :unlocked => false
    :failed(reason) => fail folder.error("", reason)
  }
}
