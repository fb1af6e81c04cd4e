import system { FakeDisk }
import ./index { Predicate }
import ./layout { page_path }
import ./line { GivenStatus, Line }
import ./location { Location }
import ./samples { bolt }
import ./store { Store, View }
import ./syntax { parse }

with Fs, Disk, FileInfo, FileControl = FakeDisk.new()

type Step = open_view | close_view(u8) | add | set_status(u8, GivenStatus) | toggle_index

// Its open lines by any index, and then every line by a scan.
fn answers(view: View) -> List<Line> {
  var lines = List<Line>()
  for filter in ["status = open", "id > 0"] {
    _ = view.snapshot.query(parse(filter), may_use_index: true, line => lines.push(line))
  }

  lines
}

fn pages_of(view: View) -> List<Text> { view.snapshot.manifest.page_files().map(page_path) }

// Opens and closes views among drawn changes. Each keeps its answer, and keeps no other file.
// With one line to a page, every change is followed by a checkpoint.
test "after a checkpoint, the only old files are the open views' pages" (steps: List<Step>) {
  set_time_limit(120s)
  db = Location.create("db")
  store.create(db, 1)
  _ = Store.open(db).add(List.filled(4, bolt))

  var views = List<(View, List<Line>)>(), has_index = false
  for step in steps {
    match step {
      :open_view => {
        view = View.open(db)
        answer = answers(view)
        views.push((view, answer))
        continue
      }
      :close_view(choice) => {
        if views.size > 0 { _ = views.remove(Int(choice) % views.size) }
        continue
      }
      :add => _ = Store.open(db).add([bolt])
      :set_status(choice, given) => Store.open(db).set_status(Set.of([Int(choice) % 4 + 1]), given)
      :toggle_index => {
        if has_index {
          Store.open(db).drop_index("open")
        } else {
          Store.open(db).create_index("open", Predicate("status = open"))
        }

        has_index = not has_index
      }
    }

    now = View.open(db)
    log = now.snapshot.manifest.log_file
    var needed = Set.of(pages_of(now) + [layout.log_path(log), layout.receipt_path(log)])
    for (view, answer) in views {
      expect answers(view) == answer
      needed.extend(pages_of(view))
    }

    expect Set.of(io.list_names("db/data").map(name => "data/{name}")) == needed
  }
}

test "a view whose pages alternate with older ones keeps no later page, however many there are" {
  set_time_limit(120s)
  data = io.Folder.open_or_create("data")
  count = each(10, 1000, 1001)
  held = Pin(
    io.Folder.open_to_edit("data"),
    Set.of(List.filled_by(count, at => 2 * at + 1)),
    List.filled_by(2 * count + 1, at => at),
  )
  for at in 0..count { expect is_pinned(data, 2 * at + 1) }
  expect is_pinned(data, 2) == (count > 1000) and not is_pinned(data, 2 * count)

  _ = take held
  expect not is_pinned(data, 1)
}

test "nothing is removed while a query from before pins is running" {
  db = Location.create("db")
  store.create(db, 1)
  query = io.lock("db/data/", shared: true)
  _ = Store.open(db).add([bolt])
  expect io.list_names("db/data") == ["1.log", "1.receipt", "2.page", "3.log", "3.receipt"]

  _ = take query
  Store.open(db).set_status(Set.of([1]), :picked)
  expect io.list_names("db/data") == ["4.page", "5.log", "5.receipt"]
}

test "only the store's own unused files are removed" {
  db = Location.create("db")
  store.create(db, 1)
  _ = Store.open(db).add([bolt])
  for name in ["7.page", "8.log", "8.receipt", "notes.log", "2.page.bak"] {
    io.save("db/data/{name}", "x")
  }

  files = db.layout else panic("there's no store")
  remove_unused(files, files.read_manifest())
  expect io.list_names("db/data") == ["2.page", "2.page.bak", "3.log", "3.receipt", "notes.log"]
}
