// Damages any of a store's data files at once. Whatever a command then prints has to be true.
import io
import random { Rng }
import server/scenarios { CommandResult, read_file_bytes, remove_file, run_command, write_file }
import ./frame
import ./helpers { contents_of, picks, store_files }
import ./main

const reads: List<Text> = ["query", "query 'status = open'", "indexes", "verify"]

const writes: List<Text> = [
  "add pin D-1 2",
  "add-all",
  "set-status short 1",
  "create-index first 'id = 1'",
  "drop-index open",
]

// Stores from one seed have files of the same names and sizes, and differ only in their items.
fn build_store(folder: Str, item: Str, seed: u64) {
  var rng = random.new(seed)
  page_lines = 2 + rng.below(3)
  var commands: List<Text> = ["init --page-lines {page_lines}", "create-index open 'status = open'"]
  for id in 1..=rng.below(5) {
    commands.push("add {item} A-1 5")
    commands.push(
      "set-status {if rng.below(2) == 0 { "open" } else { "picked" }} {1 + rng.below(id)}"
    )
  }

  commands.push("add {item} B-2 7")
  for command in commands { expect run_command("{folder} {command}").exit_code == 0 }
}

type Harm = spare | swap | empty | cut | grow | zero | flip | remove

fn Harm.apply(self, edit rng: Rng, name: Str, may_cut_at_seal: Bool) {
  path = "db/{name}"
  var contents = contents_of(path)
  seals = List.filled_by(contents.size, at => at).filter(at => is_at_seal(name, contents, at))
  at = if rng.below(2) == 0 and rng.choice(seals) is some(seal) {
    seal
  } else {
    rng.below(contents.size + 1)
  }

  match self {
    :spare => return
    :swap => contents = contents_of("other/{name}")
    :empty => contents.clear()
    :cut => contents.truncate(if seals.has(at) and not may_cut_at_seal { at - 1 } else { at })
    :grow => contents.grow_by(1 + rng.below(20), 0)
    :zero => for edit byte in contents[at..] { byte = 0 }
    :flip => if at < contents.size { contents[at] ^= 1 }
    :remove => return remove_file(path)
  }

  write_file(path, contents)
}

fn is_at_seal(name: Str, contents: [u8], at: Int) -> Bool {
  name.ends_with(".log") and at + frame.header_size <= contents.size and contents.le64(at) == 0
}

fn check_reads(answers: [Text], reports: [Text]) {
  for at, command in reads {
    outcome = run_command("db {command}")
    if outcome.exit_code == 0 {
      expect outcome.stdout == answers[at]
    } else {
      expect outcome.exit_code == 4
      expect reports.any(report => outcome.stderr.ends_with("picks: {report}\n"))
      expect answers[at].starts_with(outcome.stdout)
    }
  }
}

fn check_refused(path: Str) {
  before = store_files()
  for command in reads + writes {
    outcome = run_command("db {command}")
    expect outcome.exit_code == 4 and outcome.stdout == "" and outcome.stderr.contains(path)
  }

  expect store_files() == before
}

// The log and its receipt vouch for each other, so each store has every pair of harms to them.
test "a command gives the right answer or reports damage" (seed: u64) with scenarios {
  set_time_limit(300s)
  scenarios.run(main.main, autostart: false, () => {
    build_store("db", "bolt", seed)
    build_store("other", "nail", seed)
    answers = reads.map(command => picks(command))
    files = store_files()
    log = files.keys().first_where(name => name.ends_with(".log")) else panic("there's no log")
    receipt = log.replace(".log", ".receipt")

    var rng = random.new(seed +% 1)
    for to_log in Harm.all {
      for to_receipt in Harm.all {
        var reports = List<Text>()
        for name, contents in files {
          write_file("db/{name}", contents)
          if name == "manifest" { continue }
          harm = if name == log {
            to_log
          } else if name == receipt {
            to_receipt
          } else {
            Harm.all.get(rng.below(3 * Harm.all.size)) else Harm.spare
          }

          // A log that's cut at a seal, beside a bad receipt of the right length, is what a crash
          // leaves.
          harm.apply(edit rng, name, may_cut_at_seal: to_receipt is not :swap | :zero | :flip)
          reports.push("\"db/{name}\" is {if harm is :remove { "missing" } else { "damaged" }}")
        }

        if read_file_bytes("db/{receipt}")?.size != files[receipt].size {
          check_refused(if to_log is :remove { log } else { receipt })
        }

        check_reads(answers, reports)
      }
    }
  })
}

// Whatever files a folder has lost, the advice to run init is given just when init would work.
test "with no manifest, a folder is damaged unless init accepts it" (seed: u64) with scenarios {
  set_time_limit(120s)
  scenarios.run(main.main, autostart: false, () => {
    var rng = random.new(seed)
    if rng.below(3) == 0 { _ = picks("init") } else { build_store("db", "bolt", seed) }
    remove_file("db/manifest")
    for name in io.list_names("db/data") {
      if rng.below(2) == 0 { remove_file("db/data/{name}") }
    }

    if rng.below(8) == 0 { io.remove_tree("db/data") }

    outcomes = (reads + writes).map(command => run_command("db {command}"))
    expected = if run_command("db init").exit_code == 0 {
      CommandResult {
        exit_code: 1,
        stderr: "picks: there's no store in that folder (init creates one)\n",
      }
    } else {
      CommandResult { exit_code: 4, stderr: "picks: \"db/manifest\" is missing\n" }
    }

    for outcome in outcomes { expect outcome == expected }
  })
}
