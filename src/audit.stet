// Reads every page of a store, and compares each index with the history.
import ./index { entries }
import ./layout { Damaged }
import ./snapshot { Snapshot }

// The log needn't be compared, since the history and the indexes share it.
pub fn verify(snapshot: Snapshot) {
  manifest = snapshot.manifest
  var numbers = Set.of(manifest.history.keys())
  for index in manifest.indexes { numbers.extend(index.pages.keys()) }

  for number in numbers {
    lines = snapshot.stored_page(manifest.history, number)
    for index in manifest.indexes {
      if snapshot.stored_page(index.pages, number) != entries(lines, index.predicate.condition) {
        fail Damaged.index(index.name)
      }
    }
  }
}
