// A damaged page of an index is told from one of the history, since only the second loses lines.
import io
import sim
import server/scenarios { CommandResult, remove_file, run_command, write_file }
import ./helpers { Sample, advice, failure, picks, with_store }

// The history is 2.page. The indexes `bolts`, `big` and `all` are 4.page, 5.page and 6.page. The
// last has the same lines as the history.
const sample = Sample {
  commands: [
    "init --page-lines 2",
    "add-all",
    "create-index bolts 'item = bolt'",
    "create-index big 'quantity > 20'",
    "create-index all 'id > 0'",
  ],
  rows: "bolt\tA-1\t5\nbolt\tA-2\t40\n",
}

// Returns the report of that file.
fn harm(name: Str) -> Text {
  problem: Str = each("damaged", "missing")
  path = "db/data/{name}"
  if problem == "missing" { remove_file(path) } else { write_file(path, "x") }
  "\"{path}\" is {problem}"
}

test "a report names the index that has the page, and dropping that loses nothing" with scenarios {
  (page, index, command) = each(
    ("4.page", "bolts", "take ann 'item = bolt'"),
    ("5.page", "big", "query 'quantity > 30'"),
    ("6.page", "all", "release ann"),
  )

  with_store(sample, () => {
    lines = picks("query --long --scan")
    report = failure(4, "{harm(page)}{advice(index)}")
    expect run_command("db {command}") == report and run_command("db verify") == report

    _ = picks("drop-index {index}")
    expect picks("verify") == "ok: 2 lines, 2 indexes\n" and picks("query --long --scan") == lines
    _ = picks(command)
  })
}

test "a page of the history never gets that advice" with scenarios {
  with_store(sample, () => {
    report = failure(4, harm("2.page"))
    for command in [
      "verify",
      "query --scan",
      "take ann --scan",
      "set-status short 1",
      "create-index one 'id = 1'",
    ] {
      expect run_command("db {command}") == report
    }
  })
}

test "indexes lists every index, and reports each that's damaged" with scenarios {
  with_store(sample, () => {
    var stdout = "", stderr = ""
    for (page, index, size, predicate) in [
      ("4.page", "bolts", "2", "item = bolt"),
      ("5.page", "big", "1", "quantity > 20"),
      ("6.page", "all", "2", "id > 0"),
    ] {
      is_harmed = each(false, true)
      stdout.add("{index}\t{if is_harmed { "damaged" } else { size }}\t{predicate}\n")
      if is_harmed { stderr.add("picks: {harm(page)}{advice(index)}\n") }
    }

    exit_code = if stderr.is_empty() { 0 } else { 4 }
    expect run_command("db indexes") == CommandResult { exit_code, stdout, stderr }
  })
}

test "if the folder has moved, indexes says so in place of its last report" with scenarios {
  with_store(sample, () => {
    (first, _) = (harm("4.page"), harm("6.page"))
    (outcome, _) = sim.pause_at_file_operation(
      2,
      1m,
      () => run_command("db indexes"),
      _ => io.rename("db", "moved"),
    )

    expect outcome.exit_code == 3 and outcome.stdout.lines().size == 3
    expect outcome.stderr
      == "picks: {first}{advice("bolts")}\npicks: the store's folder was moved or replaced\n"
  })
}
