// Opens and closes views among drawn changes. Each keeps its answer, and keeps no other file.
import io
import system { FakeDisk }
import ./index { Predicate }
import ./layout { page_path }
import ./line { GivenStatus, Line, Pick }
import ./location { Location }
import ./store { Store, View }
import ./syntax { parse }

with Fs, Disk, FileInfo, FileControl = FakeDisk.new()

type Step = open_view | close_view(u8) | add | set_status(u8, GivenStatus) | toggle_index

// Its open lines by any index, and then every line by a scan.
fn answers(view: View) -> List<Line> {
  var lines = List<Line>()
  for filter in ["status = open", "id > 0"] {
    _ = view.snapshot.query(parse(filter), may_use_index: true, line => lines.push(line))
  }

  lines
}

fn pages_of(view: View) -> List<Text> { view.snapshot.manifest.page_files().map(page_path) }

// With one line to a page, every change is followed by a checkpoint.
test "after a checkpoint, the only old files are the open views' pages" (steps: List<Step>) {
  set_time_limit(120s)
  db = Location.create("db")
  store.create(db, 1)
  pick = Pick { item: "bolt", shelf: "A-1", quantity: 5, priority: :high, status: :open }
  _ = Store.open(db).add(List.filled(4, pick))

  var views = List<(View, List<Line>)>(), has_index = false
  for step in steps {
    match step {
      :open_view => {
        view = View.open(db)
        answer = answers(view)
        views.push((view, answer))
        continue
      }
      :close_view(choice) => {
        if views.size > 0 { _ = views.remove(Int(choice) % views.size) }
        continue
      }
      :add => _ = Store.open(db).add([pick])
      :set_status(choice, given) => Store.open(db).set_status(Set.of([Int(choice) % 4 + 1]), given)
      :toggle_index => {
        if has_index {
          Store.open(db).drop_index("open")
        } else {
          Store.open(db).create_index("open", Predicate("status = open"))
        }

        has_index = not has_index
      }
    }

    now = View.open(db)
    log = now.snapshot.manifest.log_file
    var needed = Set.of(pages_of(now) + [layout.log_path(log), layout.receipt_path(log)])
    for (view, answer) in views {
      expect answers(view) == answer
      needed.extend(pages_of(view))
    }

    expect Set.of(io.list_names("db/data").map(name => "data/{name}")) == needed
  }
}
