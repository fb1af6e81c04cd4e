import system { FakeDisk }
import ./index { Predicate }
import ./line { Pick }
import ./store { Store, View }

with Fs, Disk, FileInfo, FileControl = FakeDisk.new()

test "an index with a line too many or too few is found" {
  store.create("db", 1)
  pick = Pick { item: "bolt", shelf: "A-1", quantity: 5, priority: :high, status: :open }
  _ = Store.open("db").add([pick, pick, pick])
  Store.open("db").create_index("early", Predicate("id <= 2"))
  view = View.open("db")
  verify(view.snapshot)

  var wrong = copy view.snapshot.manifest
  wrong.indexes[0].predicate = Predicate(each("id <= 1", "id <= 3"))
  expect verify(view.snapshot.with_manifest(wrong)) fails Damaged.index("early")
}
