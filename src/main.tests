// These tests run the real main on a simulated machine.
import tasks
import server/scenarios {
  check_all_or_nothing, check_concurrent, count_files_containing, power_loss, read_file_bytes,
  remove_file, run_command, write_file,
}
import ./frame
import ./helpers { Sample, advice, cut_last_seal, failure, on_machine, picks, with_store }

const bolts = "1\tbolt\tA-1\t5\thigh\topen\n"
const nuts = "2\tnut\tB-2\t40\tnormal\tpicked\n"
const washers = "3\twasher\tA-3\t8\tnormal\topen\n"
const screws = "4\twood screw\tC-4\t1\turgent\topen\n"

// Its first three lines are in 2.page, and the fourth is in 3.log.
const four_lines = Sample {
  commands: [
    "init --page-lines 3",
    "add bolt A-1 5 --priority high",
    "add nut B-2 40 --status picked",
    "add washer A-3 8",
    "add 'wood screw' C-4 1 --priority urgent",
  ],
}

// The same, with the indexes `open` in 4.page and `rush` in 5.page.
const four_indexed_lines = Sample {
  commands: four_lines.commands + [
    "create-index open 'status = open'",
    "create-index rush 'status = open and priority >= high'",
  ],
}

test "init, add and create-index each say what they did" with scenarios {
  on_machine(() => {
    expect four_indexed_lines.commands.map(command => picks(command)).join("")
      == "created an empty store\nadded line 1\nadded line 2\nadded line 3\nadded line 4\n"
        + "created index open\ncreated index rush\n"
  })
}

test "lines are added, changed and queried" with scenarios {
  with_store(four_lines, () => {
    expect picks("query") == "{bolts}{nuts}{washers}{screws}# 4 matched, scanned everything\n"
    expect picks("set-status short 4 1 4") == "set 2 lines to short\n"
    expect picks("query 'status = open'") == "{washers}# 1 matched, scanned everything\n"
    expect picks("query 'id > 4'") == "# 0 matched, scanned everything\n"
  })
}

test "a bad request changes nothing" with scenarios {
  with_store(four_lines, () => {
    before = picks("query")
    expect run_command("db set-status picked 1 5") == failure(1, "there's no line 5")
    expect run_command("db init") == failure(1, "that folder already has a store's files")
    expect run_command("other query")
      == failure(1, "there's no store in that folder (init creates one)")
    expect run_command("db query 'status = done'")
      == failure(2, "column 10 of the condition: expected open, picked, short, canceled or taken")
    for arguments in [
      "add a b 0", "add '' b 1", "add a 'b\tc' 1", "set-status open", "set-status open 0",
    ] {
      expect run_command("db {arguments}").exit_code == 2
    }

    expect picks("query") == before
  })
}

test "no line is added as taken, or set to it" with scenarios {
  with_store(four_lines, () => {
    before = picks("query --long")
    command: Str = each("add a b 1 --status taken", "add-all", "set-status taken 1")
    expect run_command("db {command}", input: "a\tb\t1\na\tb\t1\tlow\ttaken\n").exit_code == 2
    expect picks("query --long") == before
  })
}

test "a new line has no picker and no fetched count" with scenarios {
  with_store(four_lines, () => {
    expect picks("query \"picker = '' and id = 2\" --long")
      == "2\tnut\tB-2\t40\tnormal\tpicked\t\t\n# 1 matched, scanned everything\n"
    expect picks("query 'picker = ann or status = taken'") == "# 0 matched, scanned everything\n"
  })
}

test "a query uses an index only when its filter implies the predicate" with scenarios {
  with_store(four_indexed_lines, () => {
    expect picks("query 'status = open'")
      == "{bolts}{washers}{screws}# 3 matched, used index open\n"
    expect picks("query 'priority > normal and status = open'")
      == "{bolts}{screws}# 2 matched, used index rush\n"
    expect picks("query 'status = open' --scan")
      == "{bolts}{washers}{screws}# 3 matched, scanned everything\n"

    // Every line that matches happens to be in an index, but the next one might not be.
    expect picks("query 'priority >= high'") == "{bolts}{screws}# 2 matched, scanned everything\n"
  })
}

test "lines leave and join an index as their status changes" with scenarios {
  with_store(four_indexed_lines, () => {
    _ = picks("set-status picked 1")
    expect picks("indexes")
      == "open\t2\tstatus = open\nrush\t1\tstatus = open and priority >= high\n"
    _ = picks("set-status canceled 3 4")
    expect picks("query 'status = open'") == "# 0 matched, used index open\n"
    _ = picks("set-status open 1")
    expect picks("query 'status = open'") == "{bolts}# 1 matched, used index open\n"
  })
}

test "an index's name is free once it's dropped" with scenarios {
  with_store(four_indexed_lines, () => {
    expect run_command("db create-index open 'id = 1'")
      == failure(1, "there's already an index named open")
    expect picks("drop-index open") == "dropped index open\n"
    expect run_command("db drop-index open") == failure(1, "there's no index named open")
    expect picks("query 'status = open'").ends_with("# 3 matched, scanned everything\n")
    _ = picks("create-index open 'id = 2'")
    expect picks("query 'id = 2'") == "{nuts}# 1 matched, used index open\n"
  })
}

test "a reopened line joins an index, and a refused change leaves it there" with scenarios {
  on_machine(() => {
    row = "1\twood screw\tC-4\t12\turgent\topen\n"
    expect picks("init --page-lines 2") == "created an empty store\n"
    expect picks("create-index rush 'status = open and priority >= high'") == "created index rush\n"
    expect picks("add 'wood screw' C-4 12 --priority urgent --status short") == "added line 1\n"
    expect picks("set-status open 1 1") == "set 1 line to open\n"
    expect run_command("db set-status canceled 1 2") == failure(1, "there's no line 2")
    expect picks(`query "priority > normal and item = 'wood screw' and status = open"`)
      == "{row}# 1 matched, used index rush\n"
    expect picks("query 'status = open'") == "{row}# 1 matched, scanned everything\n"
    expect picks("verify") == "ok: 1 line, 1 index\n"
  })
}

test "a predicate that spans lines is listed on one" with scenarios {
  with_store(four_lines, () => {
    _ = picks("create-index two 'id = 1\nor id = 2'")
    expect picks("indexes").lines().size == 1
  })
}

test "add-all adds every row or none" with scenarios {
  with_store(four_lines, () => {
    expect run_command("db add-all", input: "pin\tD-1\t2\nclip D-2 3\n")
      == failure(2, "row 2: expected 3 to 5 columns, with tabs between them")
    expect picks("add-all") == "added no lines\n"
    expect picks("add-all", "pin\tD-1\t2\r\nclip\tD-2\t3\tlow\tshort\n") == "added lines 5 to 6\n"
    expect picks("query 'id > 4'")
      == "5\tpin\tD-1\t2\tnormal\topen\n6\tclip\tD-2\t3\tlow\tshort\n# 2 matched, scanned everything\n"
  })
}

test "add-all refuses input whose last row has no line break" with scenarios {
  on_machine(() => {
    _ = picks("init")
    expect run_command("db add-all", input: "bolt\tA-1\t5\nnut\tB-2\t4")
      == failure(2, "row 2: it doesn't end with a line break, so the input may have been cut short")
    expect picks("add-all", "bolt\tA-1\t5\nnut\tB-2\t40\r\n") == "added lines 1 to 2\n"
  })
}

test "a changed or missing file is reported, and never gives a wrong answer" with scenarios {
  name: Str = each("manifest", "data/2.page", "data/3.log", "data/3.receipt", "data/4.page")
  with_store(four_indexed_lines, () => {
    expect picks("verify") == "ok: 4 lines, 2 indexes\n"
    path = "db/{name}"
    query = "db query 'status = open' {if name == "data/2.page" { "--scan" } else { "" }}"
    contents = read_file_bytes(path) else panic("the store has no {name}")
    ending = if name == "data/4.page" { advice("open") } else { "" }

    // A log's last seal holds no data. The log's own tests cover it.
    end = contents.size - if name.ends_with(".log") { frame.header_size } else { 0 }
    for at in 0..end {
      var changed = copy contents
      changed[at] ^= 1
      write_file(path, changed)
      expect run_command(query) == failure(4, "\"{path}\" is damaged{ending}")
    }

    expect run_command("db verify") == failure(4, "\"{path}\" is damaged{ending}")
    remove_file(path)
    expect run_command(query) == failure(4, "\"{path}\" is missing{ending}")
  })
}

test "a missing page, log or manifest is named as damage" with scenarios {
  path = "db/{each("data/2.page", "data/3.log", "manifest")}"
  with_store(four_lines, () => {
    remove_file(path)
    for command in ["query", "verify", "set-status picked 1"] {
      expect run_command("db {command}") == failure(4, "\"{path}\" is missing")
    }
  })
}

test "a folder with only a page has lost its manifest" with scenarios {
  on_machine(() => {
    write_file("db/data/2.page", "x")
    expect run_command("db query") == failure(4, "\"db/manifest\" is missing")
  })
}

test "a log whose end is zeroed or cut off is reported, and left as it is" with scenarios {
  on_machine(() => {
    path = "db/data/1.log"
    _ = picks("init")
    _ = picks("add bolt A-1 5")
    var damaged = read_file_bytes(path) else panic("the log has another number")
    for _ in 0..2 { _ = picks("add nut B-2 40") }
    if each(false, true) { power_loss() }

    whole = read_file_bytes(path) else panic("the log has another number")
    if each(false, true) { damaged.clear() }
    if each(false, true) { damaged.grow_to(whole.size, 0) }
    write_file(path, damaged)
    for command in ["verify", "query", "add pin D-1 2"] {
      expect run_command("db {command}") == failure(4, "\"{path}\" is damaged")
    }

    expect read_file_bytes(path) == damaged
    write_file(path, whole)
    expect picks("add pin D-1 2") == "added line 4\n"
  })
}

test "a log that's emptied along with its receipt is reported" with scenarios {
  with_store(four_lines, () => {
    for name in ["3.log", "3.receipt"] { write_file("db/data/{name}", []) }
    for command in ["verify", "query", "add pin D-1 2"] {
      expect run_command("db {command}") == failure(4, "\"db/data/3.receipt\" is damaged")
    }
  })
}

test "a log that's cut back is reported if its receipt is gone or empty" with scenarios {
  on_machine(() => {
    _ = picks("init")
    _ = picks("add bolt A-1 5")
    log = read_file_bytes("db/data/1.log") else panic("the log has another number")
    for _ in 0..2 { _ = picks("add nut B-2 40") }

    problem: Str = each("missing", "damaged")
    if problem == "missing" {
      write_file("db/data/1.log", log)
      remove_file("db/data/1.receipt")
    } else {
      write_file("db/data/1.log", log[..log.size - frame.header_size])
      write_file("db/data/1.receipt", [])
    }

    for command in ["query", "verify", "add pin D-1 2", "query"] {
      expect run_command("db {command}") == failure(4, "\"db/data/1.receipt\" is {problem}")
    }
  })
}

test "a page or a manifest of another length is reported" with scenarios {
  path = "db/{each("manifest", "data/2.page")}"
  with_store(four_lines, () => {
    contents = read_file_bytes(path) else panic("the store has no {path}")
    longer = contents + [0]
    for size in 0..=longer.size {
      if size == contents.size { continue }
      write_file(path, longer[..size])
      expect run_command("db query") == failure(4, "\"{path}\" is damaged")
    }
  })
}

test "a page from another store is reported" with scenarios {
  on_machine(() => {
    for (folder, item) in [("db", "bolt"), ("other", "nut")] {
      for arguments in ["init --page-lines 1", "add {item} A-1 5"] {
        expect run_command("{folder} {arguments}").exit_code == 0
      }
    }

    page = read_file_bytes("other/data/2.page") else panic("the page has another number")
    write_file("db/data/2.page", page)
    for command in ["query", "verify"] {
      expect run_command("db {command}") == failure(4, "\"db/data/2.page\" is damaged")
    }
  })
}

// Each kind of write, on the store `four_indexed_lines`.
table Write  | arguments: Str                         | input: Str {
  log_only   | "db add pin D-1 2 --priority high"     | ""
  new_pages  | "db add-all"                           | "pin\tD-1\t2\nclip\tD-2\t3\thigh\ntack\tD-3\t4\n"
  old_pages  | "db set-status picked 1 4"             | ""
  new_index  | "db create-index small 'quantity < 9'" | ""
  drop_index | "db drop-index open"                   | ""
}

const reads: List<Text> = ["db query", "db query 'status = open'", "db indexes", "db verify"]

test "each write happens in full or not at all, whatever fails" with scenarios {
  set_time_limit(300s)
  write = each(Write.all)

  // A fault may leave files that the manifest doesn't name, until the next checkpoint. Those that
  // it does name are all checked by `reads`.
  data_files = ["page", "log", "receipt"].flat_map(
    kind => List.filled_by(40, number => "db/data/{number}.{kind}")
  )
  with_store(
    four_indexed_lines,
    () => check_all_or_nothing(write.arguments, write.input, reads, ignored_files: data_files),
  )
}

test "the next checkpoint removes any old pages and logs that a fault left" with scenarios {
  with_store(four_lines, () => {
    _ = simulate(() => run_command("db set-status picked 1 4"))
    _ = picks("set-status short 1 2 4")
    expect count_files_containing("bolt") == 1 and count_files_containing("wood screw") == 1
  })
}

test "nothing is lost when recovery itself is interrupted" with scenarios {
  set_time_limit(120s)
  with_store(four_indexed_lines, () => {
    before = reads.map(command => run_command(command))
    cut_last_seal()
    simulate(() => for _ in 0..2 { _ = run_command("db query") })
    power_loss()
    expect reads.map(command => run_command(command)) == before
  })
}

test "an interrupted init can be run again" with scenarios {
  on_machine(() => {
    first = simulate(() => run_command("db init"))
    if first.exit_code != 0 { _ = run_command("db init") }
    expect picks("add bolt A-1 5 --priority high") == "added line 1\n"
    power_loss()
    expect picks("query") == "{bolts}# 1 matched, scanned everything\n"
  })
}

// Returns the row that the line should have, if it was acknowledged.
fn try_add(item: Str) -> Text? {
  id = try run_command("db add {item} D-1 2").stdout.strip_prefix("added line ")
  "{id.trim()}\t{item}\tD-1\t2\tnormal\topen"
}

test "among several writers and any fault, what was acknowledged or shown survives" with scenarios {
  set_time_limit(120s)
  with_store(four_indexed_lines, () => {
    var acknowledged = simulate(() => tasks.map_index(3, writer => try_add("part-{writer}")))
    if each(false, true) {
      acknowledged.push(try_add("last") else panic("the store doesn't work after the fault"))
    }

    shown = picks("query")
    power_loss()
    expect picks("query") == shown
    for row in acknowledged.filter_map(row => row) { expect shown.lines().has(row) }
    _ = picks("verify")
  })
}

test "two writes at once act as if one ran after the other" with scenarios {
  set_time_limit(300s)
  (first, second) = (each(Write.all), each(Write.all))
  with_store(
    four_indexed_lines,
    () => check_concurrent(
      first.arguments,
      second.arguments,
      reads,
      first_input: first.input,
      second_input: second.input,
    ),
  )
}

test "a query beside a write sees all of it or none" with scenarios {
  set_time_limit(120s)
  write = each(Write.all)
  query: Str = each("db query", "db query 'status = open'")
  with_store(four_indexed_lines, () => if each(true, false) {
    check_concurrent(query, write.arguments, reads, second_input: write.input)
  } else {
    check_concurrent(write.arguments, query, reads, first_input: write.input)
  })
}
