// Reads every page of a store, and compares each index with the history.
import ./contents { Contents, agrees, is_on_disk, is_page, is_sound, stored }
import ./damage { Damaged }
import ./index { entries }
import ./line { Line }
import ./manifest { Manifest, count_lines }
import ./snapshot { Snapshot }

// The log needn't be compared, since the history and the indexes share it.
pub fn verify(snapshot: Snapshot) {
  // It only accepts a store that's as the claims about queries and checkpoints assume.
  claim every disk: Contents {
    if succeeds and is_on_disk(disk) { is_sound(snapshot.manifest, disk) }
  }

  manifest = snapshot.manifest
  last_id = count_lines(manifest.history)
  numbers = page_numbers(manifest)
  for done, number in numbers {
    invariant every disk: Contents {
      if is_on_disk(disk) {
        every checked in numbers[..done] { is_sound_at(checked, manifest, disk) }
      }
    }

    verify_page(snapshot, number, last_id)
  }
}

fn page_numbers(manifest: Manifest) -> List<Int> {
  claim every number, _ in manifest.history { result.has(number) }
  claim every index in manifest.indexes {
    every number, _ in index.pages { result.has(number) }
  }

  var numbers = Set.of(manifest.history.keys())
  for index in manifest.indexes { numbers.extend(index.pages.keys()) }
  numbers.keys()
}

spec fn is_sound_at(number: Int, manifest: Manifest, disk: Contents) -> Bool {
  lines = stored(disk, manifest.history, number)
  is_page(manifest, number, lines)
    and every index in manifest.indexes { agrees(index, number, lines, disk) }
}

fn verify_page(snapshot: Snapshot, number: Int, last_id: Size) {
  claim every disk: Contents {
    if succeeds and is_on_disk(disk) { is_sound_at(number, snapshot.manifest, disk) }
  }

  manifest = snapshot.manifest
  lines = snapshot.stored_page(manifest.history, number)
  if not has_its_ids(manifest, number, lines, last_id) { fail Damaged.wrong_ids }
  for done, index in manifest.indexes {
    invariant every disk: Contents {
      if is_on_disk(disk) {
        every checked in manifest.indexes[..done] { agrees(checked, number, lines, disk) }
      }
    }

    if index.is_outdated() { continue }  // No command reads its pages.
    if snapshot.stored_page(index.pages, number) != entries(lines, index.predicate.condition) {
      fail Damaged.wrong_entries(index.name)
    }
  }
}

// New ids follow the manifest's count of lines. If each page has as many as it's said to, and none
// is repeated or above that count, then there's no gap and no id will be given out again.
fn has_its_ids(manifest: Manifest, number: Int, lines: [Line], last_id: Size) -> Bool {
  claim if result { is_page(manifest, number, lines) }

  for at, line in lines {
    if manifest.page_of(line.id) != number or line.id > last_id { return false }
    if at > 0 and line.id <= lines[at - 1].id { return false }
  }

  lines.size == (manifest.history.get(number)?.line_count else 0)
}
