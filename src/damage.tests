// Damages a store's files, first in chosen ways and then in drawn ones. Whatever a command then
// prints has to be true.
import io
import random { Rng }
import server/scenarios {
  CommandResult, power_loss, read_file_bytes, remove_file, run_command, write_file,
}
import ./frame
import ./harms { Harm }
import ./helpers { advice, failure, log_name, on_machine, picks, store_files, with_store }
import ./layout { page_path }
import ./location { Location }
import ./samples { four_indexed_lines, four_lines, reads, writes }

test "a changed or missing file is reported, and never gives a wrong answer" with scenarios {
  name: Str = each("manifest", "data/2.page", "data/3.log", "data/3.receipt", "data/4.page")
  with_store(four_indexed_lines, () => {
    expect picks("verify") == "ok: 4 lines, 2 indexes\n"
    path = "db/{name}"
    query = "db query 'status = open' {if name == "data/2.page" { "--scan" } else { "" }}"
    contents = read_file_bytes(path) else panic("the store has no {name}")
    ending = if name == "data/4.page" { advice("open") } else { "" }

    // A log's last seal holds no data. The log's own tests cover it.
    end = contents.size - if name.ends_with(".log") { frame.header_size } else { 0 }
    for at in 0..end {
      var changed = copy contents
      changed[at] ^= 1
      write_file(path, changed)
      expect run_command(query) == failure(4, "\"{path}\" is damaged{ending}")
    }

    expect run_command("db verify") == failure(4, "\"{path}\" is damaged{ending}")
    remove_file(path)
    expect run_command(query) == failure(4, "\"{path}\" is missing{ending}")
  })
}

test "a missing page, log or manifest is named as damage" with scenarios {
  path = "db/{each("data/2.page", "data/3.log", "manifest")}"
  with_store(four_lines, () => {
    remove_file(path)
    for command in ["query", "verify", "set-status picked 1"] {
      expect run_command("db {command}") == failure(4, "\"{path}\" is missing")
    }
  })
}

test "a folder with only a page has lost its manifest" with scenarios {
  on_machine(() => {
    write_file("db/data/2.page", "x")
    expect run_command("db query") == failure(4, "\"db/manifest\" is missing")
  })
}

test "a log whose end is zeroed or cut off is reported, and left as it is" with scenarios {
  on_machine(() => {
    path = "db/data/1.log"
    _ = picks("init")
    _ = picks("add bolt A-1 5")
    var damaged = read_file_bytes(path) else panic("the log has another number")
    for _ in 0..2 { _ = picks("add nut B-2 40") }
    if each(false, true) { power_loss() }

    whole = read_file_bytes(path) else panic("the log has another number")
    if each(false, true) { damaged.clear() }
    if each(false, true) { damaged.grow_to(whole.size, 0) }
    write_file(path, damaged)
    for command in ["verify", "query", "add pin D-1 2"] {
      expect run_command("db {command}") == failure(4, "\"{path}\" is damaged")
    }

    expect read_file_bytes(path) == damaged
    write_file(path, whole)
    expect picks("add pin D-1 2") == "added line 4\n"
  })
}

test "a log that's emptied along with its receipt is reported" with scenarios {
  with_store(four_lines, () => {
    for name in ["3.log", "3.receipt"] { write_file("db/data/{name}", []) }
    for command in ["verify", "query", "add pin D-1 2"] {
      expect run_command("db {command}") == failure(4, "\"db/data/3.receipt\" is damaged")
    }
  })
}

test "a log that's cut back is reported if its receipt is gone or empty" with scenarios {
  on_machine(() => {
    _ = picks("init")
    _ = picks("add bolt A-1 5")
    log = read_file_bytes("db/data/1.log") else panic("the log has another number")
    for _ in 0..2 { _ = picks("add nut B-2 40") }

    problem: Str = each("missing", "damaged")
    if problem == "missing" {
      write_file("db/data/1.log", log)
      remove_file("db/data/1.receipt")
    } else {
      write_file("db/data/1.log", log[..log.size - frame.header_size])
      write_file("db/data/1.receipt", [])
    }

    for command in ["query", "verify", "add pin D-1 2", "query"] {
      expect run_command("db {command}") == failure(4, "\"db/data/1.receipt\" is {problem}")
    }
  })
}

test "a page or a manifest of another length is reported" with scenarios {
  path = "db/{each("manifest", "data/2.page")}"
  with_store(four_lines, () => {
    contents = read_file_bytes(path) else panic("the store has no {path}")
    longer = contents + [0]
    for size in 0..=longer.size {
      if size == contents.size { continue }
      write_file(path, longer[..size])
      expect run_command("db query") == failure(4, "\"{path}\" is damaged")
    }
  })
}

test "a page from another store is reported" with scenarios {
  on_machine(() => {
    for (folder, item) in [("db", "bolt"), ("other", "nut")] {
      for arguments in ["init --page-lines 1", "add {item} A-1 5"] {
        expect run_command("{folder} {arguments}").exit_code == 0
      }
    }

    page = read_file_bytes("other/data/2.page") else panic("the page has another number")
    write_file("db/data/2.page", page)
    for command in ["query", "verify"] {
      expect run_command("db {command}") == failure(4, "\"db/data/2.page\" is damaged")
    }
  })
}

// Stores from one seed have files of the same names and sizes, and differ only in their items.
fn build_store(folder: Str, item: Str, seed: u64) {
  var rng = random.new(seed)
  page_lines = 2 + rng.below(3)
  var commands: List<Text> = ["init --page-lines {page_lines}", "create-index open 'status = open'"]
  for id in 1..=rng.below(5) {
    commands.push("add {item} A-1 5")
    commands.push(
      "set-status {if rng.below(2) == 0 { "open" } else { "picked" }} {1 + rng.below(id)}"
    )
  }

  commands.push("add {item} B-2 7")
  for command in commands { expect run_command("{folder} {command}").exit_code == 0 }
}

fn index_pages() -> List<Text> {
  db = Location.find("db")
  layout = db.layout else panic("there's no store")
  layout.read_manifest().indexes[0].pages.values().map(page_path)
}

fn check_reads(answers: [Text], reports: [Text]) {
  for at, command in reads {
    outcome = run_command("db {command}")
    if outcome.exit_code == 0 {
      expect outcome.stdout == answers[at]
    } else {
      expect outcome.exit_code == 4
      expect reports.any(report => outcome.stderr.ends_with("picks: {report}\n"))
      if command == "indexes" and outcome.stderr.contains(advice("open")) {
        expect outcome.stdout == "open\tdamaged\tstatus = open\n"
      } else {
        expect answers[at].starts_with(outcome.stdout)
      }
    }
  }
}

fn check_refused(path: Str) {
  before = store_files()
  for command in reads + writes() {
    outcome = run_command("db {command}")
    expect outcome.exit_code == 4 and outcome.stdout == "" and outcome.stderr.contains(path)
  }

  expect store_files() == before
}

// The log and its receipt vouch for each other, so each store has every pair of harms to them.
test "a command gives the right answer or reports damage" (seed: u64) with scenarios {
  set_time_limit(300s)
  on_machine(() => {
    build_store("db", "bolt", seed)
    build_store("other", "nail", seed)
    answers = reads.map(command => picks(command))
    in_index = index_pages()
    files = store_files()
    log = log_name()
    receipt = log.replace(".log", ".receipt")

    var rng = random.new(seed +% 1)
    for to_log in Harm.all {
      for to_receipt in Harm.all {
        var reports = List<Text>()
        for name, contents in files {
          write_file("db/{name}", contents)
          if name == "manifest" { continue }
          harm = if name == log {
            to_log
          } else if name == receipt {
            to_receipt
          } else {
            Harm.all.get(rng.below(3 * Harm.all.size)) else Harm.spare
          }

          // A log that's cut at a seal, beside a bad receipt of the right length, is what a crash
          // leaves.
          harm.apply(edit rng, name, may_cut_at_seal: not to_receipt.garbles())
          problem: Str = if harm is :remove { "missing" } else { "damaged" }
          ending = if in_index.has(name) { advice("open") } else { "" }
          reports.push("\"db/{name}\" is {problem}{ending}")
        }

        if read_file_bytes("db/{receipt}")?.size != files[receipt].size {
          check_refused(if to_log is :remove { log } else { receipt })
        }

        check_reads(answers, reports)
      }
    }
  })
}

// Whatever files a folder has lost, the advice to run init is given just when init would work.
test "with no manifest, a folder is damaged unless init accepts it" (seed: u64) with scenarios {
  set_time_limit(120s)
  on_machine(() => {
    var rng = random.new(seed)
    if rng.below(3) == 0 { _ = picks("init") } else { build_store("db", "bolt", seed) }
    remove_file("db/manifest")
    for name in io.list_names("db/data") {
      if rng.below(2) == 0 { remove_file("db/data/{name}") }
    }

    if rng.below(8) == 0 { io.remove_tree("db/data") }

    outcomes = (reads + writes()).map(command => run_command("db {command}"))
    expected = if run_command("db init").exit_code == 0 {
      CommandResult {
        exit_code: 1,
        stderr: "picks: there's no store in that folder (init creates one)\n",
      }
    } else {
      CommandResult { exit_code: 4, stderr: "picks: \"db/manifest\" is missing\n" }
    }

    for outcome in outcomes { expect outcome == expected }
  })
}
