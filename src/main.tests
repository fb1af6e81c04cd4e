// Runs the everyday commands through the real main, on a simulated machine.
import server/scenarios { run_command }
import ./helpers { failure, on_machine, picks, with_store }
import ./samples { four_indexed_lines, four_lines, reads, writes }

const bolts = "1\tbolt\tA-1\t5\thigh\topen\n"
const nuts = "2\tnut\tB-2\t40\tnormal\tpicked\n"
const washers = "3\twasher\tA-3\t8\tnormal\topen\n"
const screws = "4\twood screw\tC-4\t1\turgent\topen\n"

test "init, add and create-index each say what they did" with scenarios {
  on_machine(() => {
    expect four_indexed_lines.commands.map(command => picks(command)).join("")
      == "created an empty store\nadded line 1\nadded line 2\nadded line 3\nadded line 4\n"
        + "created index open\ncreated index rush\n"
  })
}

test "lines are added, changed and queried" with scenarios {
  with_store(four_lines, () => {
    expect picks("query") == "{bolts}{nuts}{washers}{screws}# 4 matched, scanned everything\n"
    expect picks("set-status short 4 1 4") == "set 2 lines to short\n"
    expect picks("query 'status = open'") == "{washers}# 1 matched, scanned everything\n"
    expect picks("query 'id > 4'") == "# 0 matched, scanned everything\n"
  })
}

test "a bad request changes nothing" with scenarios {
  with_store(four_lines, () => {
    before = picks("query")
    expect run_command("db set-status picked 1 5") == failure(1, "there's no line 5")
    expect run_command("db init") == failure(1, "that folder already has a store's files")
    expect run_command("other query")
      == failure(1, "there's no store in that folder (init creates one)")
    expect run_command("db query 'status = done'")
      == failure(2, "column 10 of the condition: expected open, picked, short, canceled or taken")
    for arguments in [
      "add a b 0", "add '' b 1", "add a 'b\tc' 1", "set-status open", "set-status open 0",
    ] {
      expect run_command("db {arguments}").exit_code == 2
    }

    expect picks("query") == before
  })
}

test "no line is added as taken, or set to it" with scenarios {
  with_store(four_lines, () => {
    before = picks("query --long")
    command: Str = each("add a b 1 --status taken", "add-all", "set-status taken 1")
    expect run_command("db {command}", input: "a\tb\t1\na\tb\t1\tlow\ttaken\n").exit_code == 2
    expect picks("query --long") == before
  })
}

test "a new line has no picker and no fetched count" with scenarios {
  with_store(four_lines, () => {
    expect picks("query \"picker = '' and id = 2\" --long")
      == "2\tnut\tB-2\t40\tnormal\tpicked\t\t\n# 1 matched, scanned everything\n"
    expect picks("query 'picker = ann or status = taken'") == "# 0 matched, scanned everything\n"
  })
}

test "a query uses an index only when its filter implies the predicate" with scenarios {
  with_store(four_indexed_lines, () => {
    expect picks("query 'status = open'")
      == "{bolts}{washers}{screws}# 3 matched, used index open\n"
    expect picks("query 'priority > normal and status = open'")
      == "{bolts}{screws}# 2 matched, used index rush\n"
    expect picks("query 'status = open' --scan")
      == "{bolts}{washers}{screws}# 3 matched, scanned everything\n"

    // Every line that matches happens to be in an index, but the next one might not be.
    expect picks("query 'priority >= high'") == "{bolts}{screws}# 2 matched, scanned everything\n"
  })
}

test "lines leave and join an index as their status changes" with scenarios {
  with_store(four_indexed_lines, () => {
    _ = picks("set-status picked 1")
    expect picks("indexes")
      == "open\t2\tstatus = open\nrush\t1\tstatus = open and priority >= high\n"
    _ = picks("set-status canceled 3 4")
    expect picks("query 'status = open'") == "# 0 matched, used index open\n"
    _ = picks("set-status open 1")
    expect picks("query 'status = open'") == "{bolts}# 1 matched, used index open\n"
  })
}

test "an index's name is free once it's dropped" with scenarios {
  with_store(four_indexed_lines, () => {
    expect run_command("db create-index open 'id = 1'")
      == failure(1, "there's already an index named open")
    expect picks("drop-index open") == "dropped index open\n"
    expect run_command("db drop-index open") == failure(1, "there's no index named open")
    expect picks("query 'status = open'").ends_with("# 3 matched, scanned everything\n")
    _ = picks("create-index open 'id = 2'")
    expect picks("query 'id = 2'") == "{nuts}# 1 matched, used index open\n"
  })
}

test "a reopened line joins an index, and a refused change leaves it there" with scenarios {
  on_machine(() => {
    row = "1\twood screw\tC-4\t12\turgent\topen\n"
    expect picks("init --page-lines 2") == "created an empty store\n"
    expect picks("create-index rush 'status = open and priority >= high'") == "created index rush\n"
    expect picks("add 'wood screw' C-4 12 --priority urgent --status short") == "added line 1\n"
    expect picks("set-status open 1 1") == "set 1 line to open\n"
    expect run_command("db set-status canceled 1 2") == failure(1, "there's no line 2")
    expect picks(`query "priority > normal and item = 'wood screw' and status = open"`)
      == "{row}# 1 matched, used index rush\n"
    expect picks("query 'status = open'") == "{row}# 1 matched, scanned everything\n"
    expect picks("verify") == "ok: 1 line, 1 index\n"
  })
}

test "a predicate that spans lines is listed on one" with scenarios {
  with_store(four_lines, () => {
    _ = picks("create-index two 'id = 1\nor id = 2'")
    expect picks("indexes").lines().size == 1
  })
}

// The tests of faults, a full disk, damage and a moved folder go through these lists. `init` and
// `salvage` need a store that's missing or damaged, so they have cases of their own.
test "every command but init and salvage is among the sample writes or reads" with scenarios {
  on_machine(() => {
    help = run_command("--help").stdout.lines().filter(line => line.starts_with("  "))
    commands = help.map(line => line.trim().cut(' ').0).filter(word => not word.starts_with("-"))
    listed = (writes() + reads + ["init", "salvage"]).map(command => "{command.cut(' ').0}")
    expect Set.of(commands.map(command => "{command}")) == Set.of(listed)
  })
}
