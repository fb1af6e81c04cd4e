// Damages any of a store's data files at once. Whatever a command then prints has to be true.
import io
import random { Rng }
import server/scenarios { CommandResult, read_file_bytes, remove_file, run_command, write_file }
import ./frame
import ./helpers { advice, contents_of, log_name, on_machine, picks, store_files }
import ./layout { page_path }
import ./location { Location }

const reads: List<Text> = ["query", "query 'status = open'", "indexes", "verify"]

const writes: List<Text> = [
  "add pin D-1 2",
  "add-all",
  "set-status short 1",
  "take ann",
  "confirm ann 1 2 --rest D-9",
  "release ann",
  "create-index first 'id = 1'",
  "drop-index open",
]

// Stores from one seed have files of the same names and sizes, and differ only in their items.
fn build_store(folder: Str, item: Str, seed: u64) {
  var rng = random.new(seed)
  page_lines = 2 + rng.below(3)
  var commands: List<Text> = ["init --page-lines {page_lines}", "create-index open 'status = open'"]
  for id in 1..=rng.below(5) {
    commands.push("add {item} A-1 5")
    commands.push(
      "set-status {if rng.below(2) == 0 { "open" } else { "picked" }} {1 + rng.below(id)}"
    )
  }

  commands.push("add {item} B-2 7")
  for command in commands { expect run_command("{folder} {command}").exit_code == 0 }
}

type Harm = spare | swap | empty | cut | grow | zero | flip | remove

// Whether it changes a file's bytes, and leaves its length.
fn Harm.garbles(self) -> Bool { self is :swap | :zero | :flip }

fn Harm.apply(self, edit rng: Rng, name: Str, may_cut_at_seal: Bool) {
  path = "db/{name}"
  var contents = contents_of(path)
  seals = if name.ends_with(".log") { seals_in(contents) } else { [] }
  at = if rng.below(2) == 0 and rng.choice(seals) is some(seal) {
    seal
  } else {
    rng.below(contents.size + 1)
  }

  match self {
    :spare => return
    :swap => contents = contents_of("other/{name}")
    :empty => contents.clear()
    :cut => contents.truncate(if seals.has(at) and not may_cut_at_seal { at - 1 } else { at })
    :grow => contents.grow_by(1 + rng.below(20), 0)
    :zero => for edit byte in contents[at..] { byte = 0 }
    :flip => if at < contents.size { contents[at] ^= 1 }
    :remove => return remove_file(path)
  }

  write_file(path, contents)
}

// Returns where each of a whole log's seals begins.
fn seals_in(log: [u8]) -> List<Int> {
  var seals = List<Int>(), offset = 0
  while log.le64(offset) is some(size) {
    if size == 0 { seals.push(offset) }
    offset += frame.header_size + Int(size)
  }

  seals
}

fn index_pages() -> List<Text> {
  db = Location.find("db")
  layout = db.layout else panic("there's no store")
  layout.read_manifest().indexes[0].pages.values().map(page_path)
}

fn check_reads(answers: [Text], reports: [Text]) {
  for at, command in reads {
    outcome = run_command("db {command}")
    if outcome.exit_code == 0 {
      expect outcome.stdout == answers[at]
    } else {
      expect outcome.exit_code == 4
      expect reports.any(report => outcome.stderr.ends_with("picks: {report}\n"))
      if command == "indexes" and outcome.stderr.contains(advice("open")) {
        expect outcome.stdout == "open\tdamaged\tstatus = open\n"
      } else {
        expect answers[at].starts_with(outcome.stdout)
      }
    }
  }
}

fn check_refused(path: Str) {
  before = store_files()
  for command in reads + writes {
    outcome = run_command("db {command}")
    expect outcome.exit_code == 4 and outcome.stdout == "" and outcome.stderr.contains(path)
  }

  expect store_files() == before
}

// The log and its receipt vouch for each other, so each store has every pair of harms to them.
test "a command gives the right answer or reports damage" (seed: u64) with scenarios {
  set_time_limit(300s)
  on_machine(() => {
    build_store("db", "bolt", seed)
    build_store("other", "nail", seed)
    answers = reads.map(command => picks(command))
    in_index = index_pages()
    files = store_files()
    log = log_name()
    receipt = log.replace(".log", ".receipt")

    var rng = random.new(seed +% 1)
    for to_log in Harm.all {
      for to_receipt in Harm.all {
        var reports = List<Text>()
        for name, contents in files {
          write_file("db/{name}", contents)
          if name == "manifest" { continue }
          harm = if name == log {
            to_log
          } else if name == receipt {
            to_receipt
          } else {
            Harm.all.get(rng.below(3 * Harm.all.size)) else Harm.spare
          }

          // A log that's cut at a seal, beside a bad receipt of the right length, is what a crash
          // leaves.
          harm.apply(edit rng, name, may_cut_at_seal: not to_receipt.garbles())
          problem: Str = if harm is :remove { "missing" } else { "damaged" }
          ending = if in_index.has(name) { advice("open") } else { "" }
          reports.push("\"db/{name}\" is {problem}{ending}")
        }

        if read_file_bytes("db/{receipt}")?.size != files[receipt].size {
          check_refused(if to_log is :remove { log } else { receipt })
        }

        check_reads(answers, reports)
      }
    }
  })
}

// The rows that a query printed when the log had this size.
data Stage { log_size: Size, rows: List<Text> }

fn Stage.now() -> Stage {
  rows = picks("query --long").lines().filter(row => not row.starts_with("#")).map(row => "{row}\n")
  Stage { log_size: contents_of("db/{log_name()}").size, rows }
}

fn make_change(edit rng: Rng, rows: [Text]) {
  taken = rows.find_where(row => row.contains("\ttaken\t"))
  _ = if rows.is_empty() or rng.below(3) == 0 {
    picks("add-all", "bolt\tA-{rng.below(99)}\t5\n".repeat(1 + rng.below(2)))
  } else if taken is some(at) and rng.below(3) > 0 {
    picks(if rng.below(3) == 0 { "release ann" } else { "confirm ann {at + 1} 1 --rest D-9" })
  } else if rows.any(row => row.contains("\topen\t")) and rng.below(2) == 0 {
    picks("take ann --count 2")
  } else {
    status: Str = if rng.below(3) == 0 { "open" } else { "picked" }
    picks("set-status {status} {1 + rng.below(rows.size)} {1 + rng.below(rows.size)}")
  }
}

// Makes drawn changes, and returns the last checkpoint's stage and then each logged change's.
fn make_history(edit rng: Rng) -> List<Stage> {
  _ = picks("init --page-lines {3 + rng.below(8)}")
  _ = picks("create-index open 'status = open'")
  var stages: List<Stage> = [Stage.now()]
  for _ in 0..=rng.below(14) {
    make_change(edit rng, stages[stages.size - 1].rows)
    stage = Stage.now()
    if stage.log_size == 0 { stages.clear() }
    stages.push(stage)
  }

  // This index is newer than any change that's lost.
  _ = picks("create-index picked 'status = picked'")
  stages
}

// Returns the stage before the first change that has a byte missing or altered.
fn last_whole_stage(stages: [Stage], was: [u8], now: [u8]) -> Stage {
  for at in 1..stages.size {
    (start, end) = (stages[at - 1].log_size, stages[at].log_size - frame.header_size)
    if now.slice(start, end) != was[start..end] { return stages[at - 1] }
  }

  stages[stages.size - 1]
}

fn check_rows(rows: [Text]) {
  expect picks("query --long") == "{rows.join("")}# {rows.size} matched, scanned everything\n"
  for status in ["open", "picked"] {
    held = rows.filter(row => row.contains("\t{status}\t"))
    expect picks("query 'status = {status}' --long")
      == "{held.join("")}# {held.size} matched, used index {status}\n"
  }

  expect picks("verify") == "ok: {rows.size.with_noun("line", "lines")}, 2 indexes\n"
  expect picks("add pin D-1 2") == "added line {rows.size + 1}\n"
}

test "salvage keeps just the changes before the first that's harmed" (seed: u64) with scenarios {
  set_time_limit(300s)
  on_machine(() => {
    var rng = random.new(seed)
    stages = make_history(edit rng)
    files = store_files()
    log = log_name()
    receipt = log.replace(".log", ".receipt")
    harms = Harm.all.filter(harm => harm is not :swap)
    for to_log in harms {
      for to_receipt in [Harm.spare, harms[1 + rng.below(harms.size - 1)]] {
        for name, contents in files { write_file("db/{name}", contents) }
        to_log.apply(edit rng, log, may_cut_at_seal: not to_receipt.garbles())
        to_receipt.apply(edit rng, receipt, may_cut_at_seal: true)

        // Harm to the last seal, or after it, is what a crash leaves.
        harmed = read_file_bytes("db/{log}")
        changes = files[log].first_items(max(files[log].size - frame.header_size, 0))
        is_sound = read_file_bytes("db/{receipt}") == files[receipt]
          and harmed is some(contents)
          and contents.starts_with(changes)

        rows = last_whole_stage(stages, files[log], harmed else []).rows
        expect picks("salvage")
          == if is_sound {
            "the log is sound\n"
          } else {
            "salvaged: {rows.size.with_noun("line", "lines")} kept\n"
          }

        check_rows(rows)
      }
    }
  })
}

// Whatever files a folder has lost, the advice to run init is given just when init would work.
test "with no manifest, a folder is damaged unless init accepts it" (seed: u64) with scenarios {
  set_time_limit(120s)
  on_machine(() => {
    var rng = random.new(seed)
    if rng.below(3) == 0 { _ = picks("init") } else { build_store("db", "bolt", seed) }
    remove_file("db/manifest")
    for name in io.list_names("db/data") {
      if rng.below(2) == 0 { remove_file("db/data/{name}") }
    }

    if rng.below(8) == 0 { io.remove_tree("db/data") }

    outcomes = (reads + writes).map(command => run_command("db {command}"))
    expected = if run_command("db init").exit_code == 0 {
      CommandResult {
        exit_code: 1,
        stderr: "picks: there's no store in that folder (init creates one)\n",
      }
    } else {
      CommandResult { exit_code: 4, stderr: "picks: \"db/manifest\" is missing\n" }
    }

    for outcome in outcomes { expect outcome == expected }
  })
}
