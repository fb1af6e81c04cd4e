import system { FakeDisk }
import ./index { Predicate }
import ./line { Batch, Id }
import ./location { Location }
import ./samples { bolt, bolt_line }
import ./store { Store, View }

with Fs, Disk, FileInfo, FileControl = FakeDisk.new()

test "an index with a line too many or too few is found" {
  db = Location.create("db")
  store.create(db, 1)
  _ = Store.open(db).add([bolt, bolt, bolt])
  Store.open(db).create_index("early", Predicate("id <= 2"))
  view = View.open(db)
  verify(view.snapshot)

  var wrong = copy view.snapshot.manifest
  wrong.indexes[0].predicate = Predicate(each("id <= 1", "id <= 3"))
  expect verify(view.snapshot.with_manifest(wrong)) fails Damaged.wrong_entries("early")
}

test "a history with an id that's missing, repeated or out of place is found" {
  db = Location.create("db")
  store.create(db, 3)
  _ = Store.open(db).add(List.filled(5, bolt))
  view = View.open(db)
  verify(view.snapshot)

  // The second page should have lines 4 and 5.
  ids: List<Id> = each([4], [5, 4], [4, 4], [4, 6], [3, 4], [4, 5, 6])
  page = Batch { lines: ids.map(id => bolt_line(id)) }
  var wrong = copy view.snapshot.manifest
  edit file = wrong.history[1]
  file.checksum = view.snapshot.layout.write_page(file.number, page).checksum
  expect verify(view.snapshot.with_manifest(wrong)) fails Damaged.wrong_ids
}
