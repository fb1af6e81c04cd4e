// picks STORE COMMAND …
//
// The command line: reads the arguments, calls the store, and prints what happened.
import cli
import io
import scan
import system { unquoted_line }
import ./condition { Condition }
import ./frame { Damaged }
import ./line { Id, Label, Pick, Priority, Quantity, Status }
import ./manifest { PageLines }
import ./store { Refusal, Store, View }
import ./syntax

const exit_refused: u8 = 1
const exit_bad_input: u8 = 2
const exit_io_failed: u8 = 3
const exit_damaged: u8 = 4

// Keeps a warehouse's pick lines in the folder STORE.
data Options { store: cli.File, command: Command }

type Command =
  | init(InitOptions)  // create an empty store
  | add(item: Label, shelf: Label, quantity: Quantity, AddOptions)  // add a line
  | set_status(status: Status, ids: Ids)  // change the status of some lines
  | query(filter: Text?)  // print the lines that match a condition

data InitOptions {
  page_lines: PageLines = 4096,  // lines in a page, and in the log before a checkpoint
}

data AddOptions { priority: Priority = :normal, status: Status = :open }
type Ids = List<Id> where it.size > 0

Options is cli.Cli { store as "STORE", command as "COMMAND" }
AddOptions is cli.Cli { priority as "--priority", status as "--status" }

fn run(folder: Path, command: Command) {
  match command {
    :init(options) => {
      store.create(folder, options.page_lines)
      acknowledge("created an empty store")
    }
    :add(item, shelf, quantity, AddOptions { priority, status }) => {
      id = Store.open(folder).add([Pick { item, shelf, quantity, priority, status }])
      acknowledge("added line {id}")
    }
    :set_status(status, ids) => {
      distinct_ids = Set.of(ids)
      Store.open(folder).set_status(distinct_ids, status)
      acknowledge("set {distinct_ids.size.with_noun("line", "lines")} to {status.name}")
    }
    :query(filter) => query(folder, filter)
  }
}

fn acknowledge(message: Str) { io.write_stdout("{message}\n") }

fn query(folder: Path, filter_text: Text?) {
  filter = if filter_text is some(text) { syntax.parse(text) } else { Condition.anything() }
  view = View.open(folder)
  io.with_stdout(print => {
    var matched = 0
    view.snapshot.each_match(view.snapshot.manifest.history, filter, line => {
      print("{line.row()}\n")
      matched += 1
    })

    print("# {matched} matched, scanned everything\n")
  })
}

fn main() -> u8 {
  options = cli.read<Options>("picks") catch e { return cli.report(e) }
  run(options.store.path(), options.command) catch failure {
    return match failure {
      Refusal(refusal) => io.report(exit_refused, "picks: {refusal}")
      scan.ParseError(e) => io.report(
        exit_bad_input,
        "picks: column {e.column} of the condition: {unquoted_line(e.message)}",
      )
      io.Error(e) => io.report(exit_io_failed, "picks: {e}")
      Damaged(e) => io.report(exit_damaged, "picks: {e}")
    }
  }

  0
}
