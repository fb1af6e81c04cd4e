// picks STORE COMMAND …
//
// The command line: reads the arguments, calls the store, and prints what happened.
import cli
import io
import printf
import scan
import system { Disk, unquoted_line }
import ./audit
import ./change_log
import ./condition { Condition }
import ./damage { Damaged }
import ./index { Index, Predicate }
import ./layout { Layout }
import ./line { Fetched, GivenLabel, GivenStatus, Id, Label, Pick, Priority, Quantity }
import ./location { Location }
import ./manifest { PageLines }
import ./old_files
import ./pick_list { BadRow }
import ./picking { Count, Mismatch }
import ./snapshot { Snapshot }
import ./store { Confirmation, Refusal, Store, View }
import ./syntax

part file_rules

const exit_refused: u8 = 1
const exit_bad_input: u8 = 2
const exit_io_failed: u8 = 3
const exit_damaged: u8 = 4

// Keeps a warehouse's pick lines in the folder STORE.
data Options { store: cli.File, command: Command }

type Command =
  | init(InitOptions)  // create an empty store
  | add(item: GivenLabel, shelf: GivenLabel, quantity: Quantity, AddOptions)  // add a line
  | add_all  // add a line for each row of standard input
  | set_status(status: GivenStatus, ids: Ids)  // change the status of some lines
  // give a picker the most urgent open lines
  | take_lines(picker: Label, filter: Text?, TakeOptions)
  | confirm(picker: Label, id: Id, count: Fetched, ConfirmOptions)  // record how many were fetched
  | release(picker: Label)  // make a picker's taken lines open again
  | query(filter: Text?, QueryOptions)  // print the lines that match a condition
  | create_index(name: Label, predicate: Text)  // index the lines that match a condition
  | drop_index(name: Label)  // remove an index
  | indexes  // list each index's name, size and predicate
  | verify  // check every file, and compare each index with the history
  | salvage  // give up a damaged log's changes, from the first that isn't whole

data InitOptions {
  page_lines: PageLines = 4096,  // lines in a page, and in the log before a checkpoint
}

data AddOptions { priority: Priority = :normal, status: GivenStatus = :open }

data TakeOptions {
  count: Count = 1,  // take up to this many
  scan: Bool,        // don't use an index
}

data ConfirmOptions {
  rest: GivenLabel?,  // if it's short, add a line for the rest on this shelf
}

data QueryOptions {
  scan: Bool,  // don't use an index
  long: Bool,  // add the picker and the fetched count
}

type Ids = List<Id> where it.size > 0

Options is cli.Cli { store as "STORE", command as "COMMAND" }
Command is cli.Cli { take_lines as "take" }
AddOptions is cli.Cli { priority as "--priority", status as "--status" }
ConfirmOptions is cli.Cli { rest as "--rest SHELF" }

fn run(location: Location, command: Command) {
  // Nothing is acknowledged until a change has been committed or a manifest published.
  claim before acknowledge(_) { Store.commit returned _ or Layout.publish returned _ }

  // No other command replaces a log, or adds to one, that it hasn't found to be sound.
  claim before Layout.publish(_, _, _) {
    command is :init(_) | :salvage or Layout.read_log returned _
  }

  claim before change_log.append(_, _, _, _, _) { Layout.read_log returned _ }
  claim before change_log.salvage(_, _) { command is :salvage }

  match command {
    :init(options) => {
      store.create(location, options.page_lines)
      acknowledge("created an empty store")
    }
    :add(item, shelf, quantity, AddOptions { priority, status: given }) => {
      id = Store.open(location)
        .add([Pick { item, shelf, quantity, priority, status: given.status }])
      acknowledge("added line {id}")
    }
    :add_all => add_all(location)
    :set_status(status, ids) => {
      distinct_ids = Set.of(ids)
      Store.open(location).set_status(distinct_ids, status)
      acknowledge("set {distinct_ids.size.with_noun("line", "lines")} to {status.name}")
    }
    :take_lines(picker, filter, options) => take_lines(location, picker, filter, options)
    :confirm(picker, id, count, options) => {
      confirmation = Store.open(location).confirm(picker, id, count, options.rest)
      acknowledge("line {id} {describe(confirmation)}")
    }
    :release(picker) => {
      count = Store.open(location).release(picker)
      acknowledge("released {count.with_noun("line", "lines")}")
    }
    :query(filter, options) => query(location, filter, options)
    :create_index(name, source) => {
      predicate = Predicate(source)
      Store.open(location).create_index(name, predicate)
      acknowledge("created index {name}")
    }
    :drop_index(name) => {
      Store.open(location).drop_index(name)
      acknowledge("dropped index {name}")
    }
    :indexes => list_indexes(location)
    :verify => verify(location)
    :salvage => if store.salvage(location) is some(kept) {
      acknowledge("salvaged: {kept.with_noun("line", "lines")} kept")
    } else {
      io.write_stdout("the log is sound\n")
    }
  }
}

fn acknowledge(message: Str) { io.write_stdout("{message}\n") }

// Reads all of the input first, so that a slow writer doesn't hold up other commands.
fn add_all(location: Location) {
  picks = pick_list.read(() => io.read_stdin_chunk())
  count = picks.size
  first = Store.open(location).add(picks)
  acknowledge(
    if count == 0 { "added no lines" } else { "added lines {first} to {first + count - 1}" }
  )
}

fn take_lines(location: Location, picker: Label, filter_text: Text?, options: TakeOptions) {
  filter = parse_filter(filter_text)
  (lines, used) = Store.open(location).take_lines(picker, filter, options.count, not options.scan)
  var answer = ""
  for line in lines { answer.add("{line.row()}\n") }
  answer.add("# {lines.size} taken, {search_method(used)}")
  acknowledge(answer)
}

fn describe(confirmation: Confirmation) -> Text {
  if confirmation.missing == 0 { return "picked" }
  added = if confirmation.rest_id is some(id) { ", added line {id}" } else { "" }
  "short by {confirmation.missing}{added}"
}

fn parse_filter(filter_text: Text?) -> Condition {
  if filter_text is some(text) { syntax.parse(text) } else { Condition.anything() }
}

fn search_method(used: Index?) -> Text {
  if used is some(index) { "used index {index.name}" } else { "scanned everything" }
}

fn query(location: Location, filter_text: Text?, options: QueryOptions) {
  // It asks once, of the store that it opened, with the filter and the option that it was given.
  claim if succeeds { Snapshot.query returned _ }
  claim before Snapshot.query(snapshot, asked, may_use_index, _) {
    not Snapshot.query called
      and may_use_index == not options.scan
      and (any View.open(opened) returned view {
        identical(opened, location) and identical(view.snapshot, snapshot)
      })
      and if filter_text is some(text) {
        any syntax.parse(source) returned parsed { source == text and identical(parsed, asked) }
      } else {
        asked == Condition.anything()
      }
  }

  filter = parse_filter(filter_text)
  view = View.open(location)
  io.with_stdout(print => {
    var matched = 0
    used = view.snapshot.query(filter, not options.scan, line => {
      print("{if options.long { line.long_row() } else { line.row() }}\n")
      matched += 1
    })

    // This comes last, so that a reader can tell a whole answer from one that was cut short.
    print("# {matched} matched, {search_method(used)}\n")
  })
}

data DamagedIndexes { reports: List<Damaged> }

// Lists every index, even if some are damaged.
fn list_indexes(location: Location) {
  view = View.open(location)
  var reports = List<Damaged>()
  for index in view.snapshot.manifest.indexes {
    size = "{view.snapshot.count_entries(index)}" catch Damaged(damage) {
      if damage is not :in_index(_, _) { fail damage }
      reports.push(damage)
      "damaged"
    }

    predicate = printf.replace_control_chars(index.predicate.text())
    io.write_stdout("{index.name}\t{size}\t{predicate}\n")
  }

  if not reports.is_empty() { fail DamagedIndexes { reports } }
}

fn verify(location: Location) {
  view = View.open(location)
  audit.verify(view.snapshot)
  lines = view.snapshot.last_id.with_noun("line", "lines")
  indexes = view.snapshot.manifest.indexes.size.with_noun("index", "indexes")
  io.write_stdout("ok: {lines}, {indexes}\n")
}

data Moved {}

// A store that was removed looks damaged or absent, and a report would name its replacement's
// files.
fn fail_if_moved(location: Location) {
  if location.has_moved() { fail Moved {} }
}

// A command that found damage ends with its last report, or else by saying that the folder moved.
fn report_damage(location: Location, reports: [Damaged]) -> u8 {
  for at, damage in reports {
    if at == reports.size - 1 { fail_if_moved(location) }
    Log.line("picks: {damage}")
  }

  exit_damaged
}

// Runs a command, and returns its exit code.
fn run_at(path: Path, command: Command) -> u8 {
  location = if command is :init(_) { Location.create(path) } else { Location.find(path) }
  run(location, command) catch failure {
    return match failure {
      Refusal(refusal) => {
        if refusal is :no_store { fail_if_moved(location) }
        io.report(exit_refused, "picks: {refusal}")
      }
      Mismatch(mismatch) => io.report(exit_refused, "picks: {mismatch}")
      scan.ParseError(e) => io.report(
        exit_bad_input,
        "picks: column {e.column} of the condition: {unquoted_line(e.message)}",
      )
      BadRow(row) => io.report(exit_bad_input, "picks: row {row.number}: {row.problem.message}")
      Damaged(damage) => report_damage(location, [damage])
      DamagedIndexes(found) => report_damage(location, found.reports)
      io.Error(e) => {
        if e.reason is :full {
          store.clean_up(location) catch _ {}
        }

        fail e
      }
    }
  }

  0
}

fn main() -> u8 {
  // The path is opened once, so all of a command's work is in one folder.
  claim Location.find.calls.size + Location.create.calls.size <= 1

  options = cli.read<Options>("picks") catch e { return cli.report(e) }
  run_at(options.store.path(), options.command) catch failure {
    match failure {
      io.Error(e) => io.report(exit_io_failed, "picks: {e}")
      Moved(_) => io.report(exit_io_failed, "picks: the store's folder was moved or replaced")
    }
  }
}
