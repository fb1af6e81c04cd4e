// Runs commands at the same time, and under kills, power cuts and a failing disk.
import tasks
import server/scenarios {
  check_all_or_nothing, check_concurrent, count_files_containing, power_loss, run_command,
}
import ./helpers { Sample, cut_last_seal, on_machine, picks, with_store }
import ./samples { four_indexed_lines, four_lines, reads, writes }

// Lines 1 to 5 are in two pages. Line 6 is in the log, and so is Ann's take of line 1. One more
// logged line fits before a checkpoint, so some writes are followed by one and some aren't.
const sample = Sample {
  commands: [
    "init --page-lines 4",
    "add-all",
    "add 'wood screw' C-4 1 --priority urgent",
    "take ann 'id = 1'",
    "create-index open 'status = open'",
    "create-index rush 'status = open and priority >= high'",
  ],
  rows: "bolt\tA-1\t5\nnut\tB-2\t40\tnormal\tpicked\nwasher\tA-3\t8\thigh\n"
    + "hook\tA-4\t9\nrivet\tA-5\t7\n",
}

// On that store, `set-status` changes both pages, and `add-all` begins a third.
const db_writes = writes(ids: "3 6", count: 2).map(arguments => "db {arguments}")
const input = "pin\tD-1\t2\nclip\tD-2\t3\thigh\ntack\tD-3\t4\n"
const db_reads = reads.map(arguments => "db {arguments}")

test "each write happens in full or not at all, whatever fails" with scenarios {
  set_time_limit(300s)
  write = each(db_writes)

  // A fault may leave files that the manifest doesn't name, until the next checkpoint. Those that
  // it does name are all checked by the reads.
  data_files = ["page", "log", "receipt"].flat_map(
    kind => List.filled_by(40, number => "db/data/{number}.{kind}")
  )
  with_store(sample, () => check_all_or_nothing(write, input, db_reads, ignored_files: data_files))
}

test "the next checkpoint removes any old pages and logs that a fault left" with scenarios {
  with_store(four_lines, () => {
    _ = simulate(() => run_command("db set-status picked 1 4"))
    _ = picks("set-status short 1 2 4")
    expect count_files_containing("bolt") == 1 and count_files_containing("wood screw") == 1
  })
}

test "nothing is lost when recovery itself is interrupted" with scenarios {
  set_time_limit(120s)
  with_store(four_indexed_lines, () => {
    before = db_reads.map(command => run_command(command))
    cut_last_seal()
    simulate(() => for _ in 0..2 { _ = run_command("db query") })
    power_loss()
    expect db_reads.map(command => run_command(command)) == before
  })
}

test "an interrupted init can be run again" with scenarios {
  on_machine(() => {
    first = simulate(() => run_command("db init"))
    if first.exit_code != 0 { _ = run_command("db init") }
    expect picks("add bolt A-1 5 --priority high") == "added line 1\n"
    power_loss()
    expect picks("query") == "1\tbolt\tA-1\t5\thigh\topen\n# 1 matched, scanned everything\n"
  })
}

// Returns the row that the line should have, if it was acknowledged.
fn try_add(item: Str) -> Text? {
  id = try run_command("db add {item} D-1 2").stdout.strip_prefix("added line ")
  "{id.trim()}\t{item}\tD-1\t2\tnormal\topen"
}

test "among several writers and any fault, what was acknowledged or shown survives" with scenarios {
  set_time_limit(120s)
  with_store(four_indexed_lines, () => {
    var acknowledged = simulate(() => tasks.map_index(3, writer => try_add("part-{writer}")))
    if each(false, true) {
      acknowledged.push(try_add("last") else panic("the store doesn't work after the fault"))
    }

    shown = picks("query")
    power_loss()
    expect picks("query") == shown
    for row in acknowledged.filter_map(row => row) { expect shown.lines().has(row) }
    _ = picks("verify")
  })
}

test "two writes at once act as if one ran after the other" with scenarios {
  set_time_limit(300s)
  (first, second) = (each(db_writes), each(db_writes))
  with_store(
    sample,
    () => check_concurrent(first, second, db_reads, first_input: input, second_input: input),
  )
}

test "a query beside a write sees all of it or none" with scenarios {
  set_time_limit(120s)
  write = each(db_writes)
  query: Str = each("db query", "db query 'status = open'")
  with_store(sample, () => if each(true, false) {
    check_concurrent(query, write, db_reads, second_input: input)
  } else {
    check_concurrent(write, query, db_reads, first_input: input)
  })
}

test "among several pickers and any fault, no line is given out twice" with scenarios {
  set_time_limit(120s)
  with_store(sample, () => {
    var answers = simulate(() => tasks.map_index(3, picker => run_command("db take p{picker}")))
    answers.push(run_command("db take p3 --count 9"))
    power_loss()

    // Each line that a picker was shown is theirs, and every line has just one picker.
    for picker, answer in answers {
      held = picks("query 'status = taken and picker = p{picker}'").lines()
      for row in answer.stdout.lines() { expect row.starts_with("#") or held.has(row) }
    }

    expect picks("query 'picker = ann'").starts_with("1\t")
    expect picks("query 'status = open'") == "# 0 matched, used index open\n"
    _ = picks("verify")
  })
}

test "a short pick that's sent again after any fault has just one rest" with scenarios {
  set_time_limit(120s)
  short_pick = "db confirm ann 1 2 --rest D-9"
  with_store(sample, () => {
    _ = simulate(() => tasks.map_index(2, _ => run_command(short_pick)))
    _ = run_command(short_pick)
    power_loss()
    expect picks("query 'id = 1 or id > 6' --long")
      == "1\tbolt\tA-1\t5\tnormal\tshort\tann\t2\n7\tbolt\tD-9\t3\tnormal\topen\t\t\n"
        + "# 2 matched, scanned everything\n"
  })
}
