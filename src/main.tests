// These tests run the real main on a simulated machine.
import tasks
import server/scenarios {
  check_all_or_nothing, check_concurrent, count_files_containing, power_loss, run_command,
}
import ./helpers { cut_last_seal, failure, on_machine, picks, with_store }
import ./samples { four_indexed_lines, four_lines }

const bolts = "1\tbolt\tA-1\t5\thigh\topen\n"
const nuts = "2\tnut\tB-2\t40\tnormal\tpicked\n"
const washers = "3\twasher\tA-3\t8\tnormal\topen\n"
const screws = "4\twood screw\tC-4\t1\turgent\topen\n"

test "init, add and create-index each say what they did" with scenarios {
  on_machine(() => {
    expect four_indexed_lines.commands.map(command => picks(command)).join("")
      == "created an empty store\nadded line 1\nadded line 2\nadded line 3\nadded line 4\n"
        + "created index open\ncreated index rush\n"
  })
}

test "lines are added, changed and queried" with scenarios {
  with_store(four_lines, () => {
    expect picks("query") == "{bolts}{nuts}{washers}{screws}# 4 matched, scanned everything\n"
    expect picks("set-status short 4 1 4") == "set 2 lines to short\n"
    expect picks("query 'status = open'") == "{washers}# 1 matched, scanned everything\n"
    expect picks("query 'id > 4'") == "# 0 matched, scanned everything\n"
  })
}

test "a bad request changes nothing" with scenarios {
  with_store(four_lines, () => {
    before = picks("query")
    expect run_command("db set-status picked 1 5") == failure(1, "there's no line 5")
    expect run_command("db init") == failure(1, "that folder already has a store's files")
    expect run_command("other query")
      == failure(1, "there's no store in that folder (init creates one)")
    expect run_command("db query 'status = done'")
      == failure(2, "column 10 of the condition: expected open, picked, short, canceled or taken")
    for arguments in [
      "add a b 0", "add '' b 1", "add a 'b\tc' 1", "set-status open", "set-status open 0",
    ] {
      expect run_command("db {arguments}").exit_code == 2
    }

    expect picks("query") == before
  })
}

test "no line is added as taken, or set to it" with scenarios {
  with_store(four_lines, () => {
    before = picks("query --long")
    command: Str = each("add a b 1 --status taken", "add-all", "set-status taken 1")
    expect run_command("db {command}", input: "a\tb\t1\na\tb\t1\tlow\ttaken\n").exit_code == 2
    expect picks("query --long") == before
  })
}

test "a new line has no picker and no fetched count" with scenarios {
  with_store(four_lines, () => {
    expect picks("query \"picker = '' and id = 2\" --long")
      == "2\tnut\tB-2\t40\tnormal\tpicked\t\t\n# 1 matched, scanned everything\n"
    expect picks("query 'picker = ann or status = taken'") == "# 0 matched, scanned everything\n"
  })
}

test "a query uses an index only when its filter implies the predicate" with scenarios {
  with_store(four_indexed_lines, () => {
    expect picks("query 'status = open'")
      == "{bolts}{washers}{screws}# 3 matched, used index open\n"
    expect picks("query 'priority > normal and status = open'")
      == "{bolts}{screws}# 2 matched, used index rush\n"
    expect picks("query 'status = open' --scan")
      == "{bolts}{washers}{screws}# 3 matched, scanned everything\n"

    // Every line that matches happens to be in an index, but the next one might not be.
    expect picks("query 'priority >= high'") == "{bolts}{screws}# 2 matched, scanned everything\n"
  })
}

test "lines leave and join an index as their status changes" with scenarios {
  with_store(four_indexed_lines, () => {
    _ = picks("set-status picked 1")
    expect picks("indexes")
      == "open\t2\tstatus = open\nrush\t1\tstatus = open and priority >= high\n"
    _ = picks("set-status canceled 3 4")
    expect picks("query 'status = open'") == "# 0 matched, used index open\n"
    _ = picks("set-status open 1")
    expect picks("query 'status = open'") == "{bolts}# 1 matched, used index open\n"
  })
}

test "an index's name is free once it's dropped" with scenarios {
  with_store(four_indexed_lines, () => {
    expect run_command("db create-index open 'id = 1'")
      == failure(1, "there's already an index named open")
    expect picks("drop-index open") == "dropped index open\n"
    expect run_command("db drop-index open") == failure(1, "there's no index named open")
    expect picks("query 'status = open'").ends_with("# 3 matched, scanned everything\n")
    _ = picks("create-index open 'id = 2'")
    expect picks("query 'id = 2'") == "{nuts}# 1 matched, used index open\n"
  })
}

test "a reopened line joins an index, and a refused change leaves it there" with scenarios {
  on_machine(() => {
    row = "1\twood screw\tC-4\t12\turgent\topen\n"
    expect picks("init --page-lines 2") == "created an empty store\n"
    expect picks("create-index rush 'status = open and priority >= high'") == "created index rush\n"
    expect picks("add 'wood screw' C-4 12 --priority urgent --status short") == "added line 1\n"
    expect picks("set-status open 1 1") == "set 1 line to open\n"
    expect run_command("db set-status canceled 1 2") == failure(1, "there's no line 2")
    expect picks(`query "priority > normal and item = 'wood screw' and status = open"`)
      == "{row}# 1 matched, used index rush\n"
    expect picks("query 'status = open'") == "{row}# 1 matched, scanned everything\n"
    expect picks("verify") == "ok: 1 line, 1 index\n"
  })
}

test "a predicate that spans lines is listed on one" with scenarios {
  with_store(four_lines, () => {
    _ = picks("create-index two 'id = 1\nor id = 2'")
    expect picks("indexes").lines().size == 1
  })
}

// Each kind of write, on the store `four_indexed_lines`.
table Write  | arguments: Str                         | input: Str {
  log_only   | "db add pin D-1 2 --priority high"     | ""
  new_pages  | "db add-all"                           | "pin\tD-1\t2\nclip\tD-2\t3\thigh\ntack\tD-3\t4\n"
  old_pages  | "db set-status picked 1 4"             | ""
  new_index  | "db create-index small 'quantity < 9'" | ""
  drop_index | "db drop-index open"                   | ""
}

const reads: List<Text> = ["db query", "db query 'status = open'", "db indexes", "db verify"]

test "each write happens in full or not at all, whatever fails" with scenarios {
  set_time_limit(300s)
  write = each(Write.all)

  // A fault may leave files that the manifest doesn't name, until the next checkpoint. Those that
  // it does name are all checked by `reads`.
  data_files = ["page", "log", "receipt"].flat_map(
    kind => List.filled_by(40, number => "db/data/{number}.{kind}")
  )
  with_store(
    four_indexed_lines,
    () => check_all_or_nothing(write.arguments, write.input, reads, ignored_files: data_files),
  )
}

test "the next checkpoint removes any old pages and logs that a fault left" with scenarios {
  with_store(four_lines, () => {
    _ = simulate(() => run_command("db set-status picked 1 4"))
    _ = picks("set-status short 1 2 4")
    expect count_files_containing("bolt") == 1 and count_files_containing("wood screw") == 1
  })
}

test "nothing is lost when recovery itself is interrupted" with scenarios {
  set_time_limit(120s)
  with_store(four_indexed_lines, () => {
    before = reads.map(command => run_command(command))
    cut_last_seal()
    simulate(() => for _ in 0..2 { _ = run_command("db query") })
    power_loss()
    expect reads.map(command => run_command(command)) == before
  })
}

test "an interrupted init can be run again" with scenarios {
  on_machine(() => {
    first = simulate(() => run_command("db init"))
    if first.exit_code != 0 { _ = run_command("db init") }
    expect picks("add bolt A-1 5 --priority high") == "added line 1\n"
    power_loss()
    expect picks("query") == "{bolts}# 1 matched, scanned everything\n"
  })
}

// Returns the row that the line should have, if it was acknowledged.
fn try_add(item: Str) -> Text? {
  id = try run_command("db add {item} D-1 2").stdout.strip_prefix("added line ")
  "{id.trim()}\t{item}\tD-1\t2\tnormal\topen"
}

test "among several writers and any fault, what was acknowledged or shown survives" with scenarios {
  set_time_limit(120s)
  with_store(four_indexed_lines, () => {
    var acknowledged = simulate(() => tasks.map_index(3, writer => try_add("part-{writer}")))
    if each(false, true) {
      acknowledged.push(try_add("last") else panic("the store doesn't work after the fault"))
    }

    shown = picks("query")
    power_loss()
    expect picks("query") == shown
    for row in acknowledged.filter_map(row => row) { expect shown.lines().has(row) }
    _ = picks("verify")
  })
}

test "two writes at once act as if one ran after the other" with scenarios {
  set_time_limit(300s)
  (first, second) = (each(Write.all), each(Write.all))
  with_store(
    four_indexed_lines,
    () => check_concurrent(
      first.arguments,
      second.arguments,
      reads,
      first_input: first.input,
      second_input: second.input,
    ),
  )
}

test "a query beside a write sees all of it or none" with scenarios {
  set_time_limit(120s)
  write = each(Write.all)
  query: Str = each("db query", "db query 'status = open'")
  with_store(four_indexed_lines, () => if each(true, false) {
    check_concurrent(query, write.arguments, reads, second_input: write.input)
  } else {
    check_concurrent(write.arguments, query, reads, first_input: write.input)
  })
}
