import system { FakeDisk }
import ./samples { bolt }
import ./syntax { parse }

with Fs, Disk, FileInfo, FileControl = FakeDisk.new()

fn add_open(count: Size) -> Id {
  db = Location.find("db")
  Store.open(db).add(List.filled(count, bolt))
}

fn mark_picked(ids: [Id]) {
  db = Location.find("db")
  Store.open(db).set_status(Set.of(ids), :picked)
}

fn View.open_ids(self) -> List<Int> {
  var ids = List<Int>()
  _ = @snapshot.query(parse("status = open"), may_use_index: true, line => ids.push(line.id))
  ids
}

test "changes survive a power cut, in the log or in pages" {
  create(Location.create("db"), each(1, 2, 3, 100))
  expect add_open(3) == 1 and add_open(2) == 4
  mark_picked([5, 1])
  Disk.restart(each(0..5))
  db = Location.find("db")
  expect View.open(db).open_ids() == [2, 3, 4]
  expect add_open(1) == 6
}

test "one unknown id refuses the whole change" {
  db = Location.create("db")
  create(db, 2)
  _ = add_open(3)
  expect mark_picked([1, 4]) fails Refusal.no_line(4)
  expect View.open(db).open_ids() == [1, 2, 3]
}

test "a view keeps its lines and its files while the store changes" {
  db = Location.create("db")
  create(db, 2)
  _ = add_open(2)
  view = View.open(db)
  mark_picked([1, 2])
  expect view.open_ids() == [1, 2]
  expect View.open(db).open_ids().is_empty()

  _ = take view
  mark_picked([1, 2])
  expect io.list_names("db/data") == ["6.page", "7.log", "7.receipt"]
}

test "a query that uses an index reads none of the history" {
  db = Location.create("db")
  create(db, 2)
  Store.open(db).create_index("open", Predicate("status = open"))
  _ = add_open(4)
  mark_picked([1, 2, 3])

  view = View.open(db)
  for _, file in view.snapshot.manifest.history {
    view.snapshot.layout.folder.remove(layout.page_path(file))
  }

  expect view.open_ids() == [4]
}

test "take and release read none of the history if an index covers their lines" {
  db = Location.create("db")
  create(db, 10)
  Store.open(db).create_index("open", Predicate("status = open"))
  Store.open(db).create_index("held", Predicate(each("status = taken", "picker != ''")))
  _ = add_open(10)

  view = View.open(db)
  for _, file in view.snapshot.manifest.history {
    view.snapshot.layout.folder.remove(layout.page_path(file))
  }

  (lines, _) = Store.open(db).take_lines("ann", Condition.anything(), 2, may_use_index: true)
  expect lines.map(line => line.id) == [1, 2]
  expect Store.open(db).release("ann") == 2
}

test "a full disk refuses changes, but can be read even before recovery" {
  db = Location.create("db")
  create(db, 10)
  _ = add_open(2)
  io.open_to_write("db/data/1.log").add("torn")
  Fs.free_bytes = 0
  expect add_open(1) fails io.Error { reason: :full, .. }
  expect View.open(db).open_ids() == [1, 2]

  Fs.free_bytes = 1_000_000
  expect add_open(1) == 3
}

test "a store isn't created over another, even one that has lost its manifest" {
  db = Location.create("db")
  create(db, 10)
  expect create(db, 10) fails Refusal.store_exists
  _ = add_open(1)
  io.remove("db/manifest")
  expect create(db, 10) fails Refusal.store_exists
}

test "a store that has lost its receipt takes no changes" {
  db = Location.create("db")
  create(db, 10)
  _ = add_open(2)
  io.remove("db/data/1.receipt")
  expect add_open(1) fails Damaged.missing("db/data/1.receipt")
  expect io.list_names("db/data") == ["1.log"]
}

test "a checkpoint keeps every one of many indexes in step" {
  db = Location.create("db")
  create(db, 25)
  for id in 1..=70 {
    Store.open(db).create_index("only-{id}", Predicate("id = {id}"))
  }

  _ = add_open(70)

  view = View.open(db)
  expect view.snapshot.logged_lines == 0
  for id in 1..=70 {
    var ids = List<Int>()
    used = view.snapshot.query(parse("id = {id}"), true, line => ids.push(line.id))
    expect ids == [id] and used?.name == "only-{id}"
  }
}
