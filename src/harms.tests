// The ways that drawn tests damage a file of the store in db. `swap` takes the file of that name
// from a store in the folder other.
import random { Rng }
import server/scenarios { remove_file, write_file }
import ./frame
import ./helpers { contents_of }

pub type Harm = spare | swap | empty | cut | grow | zero | flip | remove

// Whether it changes a file's bytes, and leaves its length.
pub fn Harm.garbles(self) -> Bool { self is :swap | :zero | :flip }

pub fn Harm.apply(self, edit rng: Rng, name: Str, may_cut_at_seal: Bool) {
  path = "db/{name}"
  var contents = contents_of(path)
  seals = if name.ends_with(".log") { seals_in(contents) } else { [] }
  at = if rng.below(2) == 0 and rng.choice(seals) is some(seal) {
    seal
  } else {
    rng.below(contents.size + 1)
  }

  match self {
    :spare => return
    :swap => contents = contents_of("other/{name}")
    :empty => contents.clear()
    :cut => contents.truncate(if seals.has(at) and not may_cut_at_seal { at - 1 } else { at })
    :grow => contents.grow_by(1 + rng.below(20), 0)
    :zero => for edit byte in contents[at..] { byte = 0 }
    :flip => if at < contents.size { contents[at] ^= 1 }
    :remove => return remove_file(path)
  }

  write_file(path, contents)
}

// Returns where each of a whole log's seals begins.
fn seals_in(log: [u8]) -> List<Int> {
  var seals = List<Int>(), offset = 0
  while log.le64(offset) is some(size) {
    if size == 0 { seals.push(offset) }
    offset += frame.header_size + Int(size)
  }

  seals
}
