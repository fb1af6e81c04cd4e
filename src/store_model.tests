// Calls Store and View directly, and compares them with a plain list of lines, over generated
// histories with power cuts and torn writes. command_line_model.tests goes through main instead.
//
// Each condition is written twice: as text for the store, and as code for the model.
import io
import system { FakeDisk }
import ./audit
import ./index { Predicate }
import ./line { GivenStatus, Id, Line, Pick, Priority }
import ./location { Location }
import ./samples { bolt }
import ./store { Refusal, Store, View }
import ./syntax

with Fs, Disk, FileInfo, FileControl = FakeDisk.new()

table Filter | source: Str {
  open       | "status = open"
  rush       | "priority >= high and status = open"
  unfinished | "status = open or status = short"
  picked     | "status = picked"
}

fn Filter.accepts(self, pick: Pick) -> Bool {
  match self {
    :open => pick.status is :open
    :rush => pick.status is :open and pick.priority is :high | :urgent
    :unfinished => pick.status is :open | :short
    :picked => pick.status is :picked
  }
}

table is_narrower(filter: Filter, predicate: Filter) -> Bool {
  :rush | :open or :unfinished => true
  :open | :unfinished          => true
  _     | _                    => false
}

type Step =
  | add(List<(Priority, GivenStatus)>)
  | set_status(List<u8>, GivenStatus)
  | toggle_index(Filter)
  | power_cut(u8)
  | torn_write

data Model { lines: List<Line> = [], indexes: List<Filter> = [] }

fn Model.take_step(edit self, step: Step) {
  db = Location.find("db")
  match step {
    :add(kinds) => {
      picks = kinds.map(((priority, given)) => Pick { ..bolt, priority, status: given.status })
      expect Store.open(db).add(picks) == @lines.size + 1
      for pick in picks { @lines.push(Line { id: @lines.size + 1, pick }) }
    }
    :set_status(choices, given) => {
      unknown = @lines.size + 1
      ids: List<Id> = choices.map(choice => Int(choice) % unknown + 1)
      if ids.has(unknown) {
        expect Store.open(db).set_status(Set.of(ids), given) fails Refusal.no_line(_)
      } else {
        Store.open(db).set_status(Set.of(ids), given)
        for id in ids { @lines[id - 1].pick.status = given.status }
      }
    }
    :toggle_index(filter) => if @indexes.has(filter) {
      Store.open(db).drop_index(filter.name)
      @indexes.retain(other => other != filter)
    } else {
      Store.open(db).create_index(filter.name, Predicate(filter.source))
      @indexes.push(filter)
    }
    :power_cut(seed) => Disk.restart(seed)
    :torn_write => {
      log_file = View.open(db).snapshot.manifest.log_file
      io.open_to_write("db/data/{log_file}.log").add("part of a change")
    }
  }
}

fn Model.matching(self, filter: Filter) -> List<Line> {
  @lines.filter(line => filter.accepts(line.pick))
}

fn Model.compare(self) {
  db = Location.find("db")
  view = View.open(db)
  for filter in Filter.all {
    var found = List<Line>()
    used = view.snapshot.query(syntax.parse(filter.source), true, line => found.push(line))
    expect found == @matching(filter)

    usable = @indexes.filter(predicate => predicate == filter or is_narrower(filter, predicate))
    expect if used is some(index) {
      usable.any(other => other.name == index.name)
    } else {
      usable.is_empty()
    }
  }

  expect view.snapshot.manifest.indexes.size == @indexes.size
  for position, index in view.snapshot.manifest.indexes {
    var held = List<Line>()
    view.snapshot.each_match(index.pages, index.predicate.condition, line => held.push(line))
    expect held == @matching(@indexes[position])
  }

  audit.verify(view.snapshot)
}

type SmallPage = Int where 1 <= it <= 12

test "a store agrees with a plain list" (page_lines: SmallPage, steps: List<Step>) {
  set_time_limit(120s)
  store.create(Location.create("db"), page_lines)
  var model = Model {}
  for step in steps {
    model.take_step(step)
    model.compare()
  }
}
