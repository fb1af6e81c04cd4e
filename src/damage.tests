// Damages any of a store's data files at once. Whatever a command then prints has to be true.
import io
import random { Rng }
import server/scenarios { CommandResult, read_file_bytes, remove_file, run_command, write_file }
import ./frame
import ./helpers { picks }
import ./main

const reads: List<Text> = ["query", "query 'status = open'", "indexes", "verify"]

const writes: List<Text> = [
  "add pin D-1 2",
  "add-all",
  "set-status short 1",
  "create-index first 'id = 1'",
  "drop-index open",
]

// Stores from one seed have files of the same names and sizes, and differ only in their items.
fn build_store(folder: Str, item: Str, seed: u64) {
  var rng = random.new(seed)
  page_lines = 2 + rng.below(3)
  var commands: List<Text> = ["init --page-lines {page_lines}", "create-index open 'status = open'"]
  for id in 1..=rng.below(5) {
    commands.push("add {item} A-1 5")
    commands.push(
      "set-status {if rng.below(2) == 0 { "open" } else { "picked" }} {1 + rng.below(id)}"
    )
  }

  commands.push("add {item} B-2 7")
  for command in commands { expect run_command("{folder} {command}").exit_code == 0 }
}

fn contents_of(path: Str) -> List<u8> { read_file_bytes(path) else panic("there's no {path}") }

type Harm = spare | swap | empty | cut | zero | flip | remove

fn Harm.apply(self, edit rng: Rng, name: Str) {
  path = "db/data/{name}"
  var contents = contents_of(path)
  at = rng.below(contents.size + 1)
  match self {
    :spare => return
    :swap => contents = contents_of("other/data/{name}")
    :empty => contents.clear()
    :cut => contents.truncate(if is_at_seal(name, contents, at) { at - 1 } else { at })
    :zero => for edit byte in contents[at..] { byte = 0 }
    :flip => if at < contents.size { contents[at] ^= 1 }
    :remove => return remove_file(path)
  }

  write_file(path, contents)
}

// A log that's cut just here, beside a bad receipt, is what a crash leaves. The log's own tests try
// this cut with a good receipt.
fn is_at_seal(name: Str, contents: [u8], at: Int) -> Bool {
  name.ends_with(".log") and at + frame.header_size <= contents.size and contents.le64(at) == 0
}

// Only removing a damaged log's receipt may give up on changes, and the user has to be told first.
fn check_reads(answers: [Text], reports: [Text], may_give_up: Bool) {
  for at, command in reads {
    outcome = run_command("db {command}")
    if may_give_up and outcome.stderr.contains(".receipt is missing") { return }
    if outcome.exit_code == 0 {
      expect outcome.stdout == answers[at]
    } else {
      expect outcome.exit_code == 4
      expect reports.any(report => outcome.stderr.ends_with("picks: {report}\n"))
      expect answers[at].starts_with(outcome.stdout)
    }
  }
}

// The log and its receipt vouch for each other, so each store has every pair of harms to them.
test "a command gives the right answer or reports damage" (seed: u64) with scenarios {
  set_time_limit(300s)
  scenarios.run(main.main, autostart: false, () => {
    build_store("db", "bolt", seed)
    build_store("other", "nail", seed)
    answers = reads.map(command => picks(command))
    manifest = contents_of("db/manifest")
    files = Map.of(io.list_names("db/data"), name => (name, contents_of("db/data/{name}")))

    var rng = random.new(seed +% 1)
    for to_log in Harm.all {
      for to_receipt in Harm.all {
        var reports = List<Text>()
        write_file("db/manifest", manifest)
        for name, contents in files {
          write_file("db/data/{name}", contents)
          harm = if name.ends_with(".log") {
            to_log
          } else if name.ends_with(".receipt") {
            to_receipt
          } else {
            Harm.all.get(rng.below(3 * Harm.all.size)) else Harm.spare
          }

          harm.apply(edit rng, name)
          reports.push(
            "\"db/data/{name}\" is {if harm is :remove { "missing" } else { "damaged" }}"
          )
        }

        check_reads(answers, reports, may_give_up: to_receipt is :remove and to_log is not :spare)
      }
    }
  })
}

// Whatever files a folder has lost, the advice to run init is given just when init would work.
test "with no manifest, a folder is damaged unless init accepts it" (seed: u64) with scenarios {
  set_time_limit(120s)
  scenarios.run(main.main, autostart: false, () => {
    var rng = random.new(seed)
    if rng.below(3) == 0 { _ = picks("init") } else { build_store("db", "bolt", seed) }
    remove_file("db/manifest")
    for name in io.list_names("db/data") {
      if rng.below(2) == 0 { remove_file("db/data/{name}") }
    }

    if rng.below(8) == 0 { io.remove_tree("db/data") }

    outcomes = (reads + writes).map(command => run_command("db {command}"))
    expected = if run_command("db init").exit_code == 0 {
      CommandResult {
        exit_code: 1,
        stderr: "picks: there's no store in that folder (init creates one)\n",
      }
    } else {
      CommandResult { exit_code: 4, stderr: "picks: \"db/manifest\" is missing\n" }
    }

    for outcome in outcomes { expect outcome == expected }
  })
}
