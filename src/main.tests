// These tests run the real main on a simulated machine.
import server/scenarios { CommandResult, read_file_bytes, remove_file, run_command, write_file }
import ./frame

// Runs a command that has to succeed with no warning, and returns what it prints.
fn picks(arguments: Str, input: Str = "") -> Text {
  outcome = run_command("db {arguments}", input: input)
  expect outcome.exit_code == 0 and outcome.stderr == ""
  outcome.stdout
}

fn failure(exit_code: Int, message: Str) -> CommandResult {
  CommandResult { exit_code, stderr: "picks: {message}\n" }
}

const bolts = "1\tbolt\tA-1\t5\thigh\topen\n"
const nuts = "2\tnut\tB-2\t40\tnormal\tpicked\n"
const washers = "3\twasher\tA-3\t8\tnormal\topen\n"
const screws = "4\twood screw\tC-4\t1\turgent\topen\n"

// The store has its first three lines in a page, and the fourth in the log.
fn with_store(scene: fn()) {
  scenarios.run(main, autostart: false, () => {
    expect picks("init --page-lines 3") == "created an empty store\n"
    expect picks("add bolt A-1 5 --priority high") == "added line 1\n"
    expect picks("add nut B-2 40 --status picked") == "added line 2\n"
    expect picks("add washer A-3 8") == "added line 3\n"
    expect picks("add 'wood screw' C-4 1 --priority urgent") == "added line 4\n"
    scene()
  })
}

test "lines are added, changed and queried" with scenarios {
  with_store(() => {
    expect picks("query") == "{bolts}{nuts}{washers}{screws}# 4 matched, scanned everything\n"
    expect picks("set-status short 4 1 4") == "set 2 lines to short\n"
    expect picks("query 'status = open'") == "{washers}# 1 matched, scanned everything\n"
    expect picks("query 'id > 4'") == "# 0 matched, scanned everything\n"
  })
}

test "a bad request changes nothing" with scenarios {
  with_store(() => {
    before = picks("query")
    expect run_command("db set-status picked 1 5") == failure(1, "there's no line 5")
    expect run_command("db init") == failure(1, "that folder already has a store's files")
    expect run_command("other query")
      == failure(1, "there's no store in that folder (init creates one)")
    expect run_command("db query 'status = done'")
      == failure(2, "column 10 of the condition: expected open, picked, short or canceled")
    for arguments in [
      "add a b 0", "add '' b 1", "add a 'b\tc' 1", "set-status open", "set-status open 0",
    ] {
      expect run_command("db {arguments}").exit_code == 2
    }

    expect picks("query") == before
  })
}

fn with_indexed_store(scene: fn()) {
  with_store(() => {
    expect picks("create-index open 'status = open'") == "created index open\n"
    expect picks("create-index rush 'status = open and priority >= high'") == "created index rush\n"
    scene()
  })
}

test "a query uses an index only when its filter implies the predicate" with scenarios {
  with_indexed_store(() => {
    expect picks("query 'status = open'")
      == "{bolts}{washers}{screws}# 3 matched, used index open\n"
    expect picks("query 'priority > normal and status = open'")
      == "{bolts}{screws}# 2 matched, used index rush\n"
    expect picks("query 'status = open' --scan")
      == "{bolts}{washers}{screws}# 3 matched, scanned everything\n"

    // Every line that matches happens to be in an index, but the next one might not be.
    expect picks("query 'priority >= high'") == "{bolts}{screws}# 2 matched, scanned everything\n"
  })
}

test "lines leave and join an index as their status changes" with scenarios {
  with_indexed_store(() => {
    _ = picks("set-status picked 1")
    expect picks("indexes")
      == "open\t2\tstatus = open\nrush\t1\tstatus = open and priority >= high\n"
    _ = picks("set-status canceled 3 4")
    expect picks("query 'status = open'") == "# 0 matched, used index open\n"
    _ = picks("set-status open 1")
    expect picks("query 'status = open'") == "{bolts}# 1 matched, used index open\n"
  })
}

test "an index's name is free once it's dropped" with scenarios {
  with_indexed_store(() => {
    expect run_command("db create-index open 'id = 1'")
      == failure(1, "there's already an index named open")
    expect picks("drop-index open") == "dropped index open\n"
    expect run_command("db drop-index open") == failure(1, "there's no index named open")
    expect picks("query 'status = open'").ends_with("# 3 matched, scanned everything\n")
    _ = picks("create-index open 'id = 2'")
    expect picks("query 'id = 2'") == "{nuts}# 1 matched, used index open\n"
  })
}

test "a predicate that spans lines is listed on one" with scenarios {
  with_store(() => {
    _ = picks("create-index two 'id = 1\nor id = 2'")
    expect picks("indexes").lines().size == 1
  })
}

test "add-all adds every row or none" with scenarios {
  with_store(() => {
    expect run_command("db add-all", input: "pin\tD-1\t2\nclip D-2 3\n")
      == failure(2, "row 2: expected 3 to 5 columns, with tabs between them")
    expect picks("add-all") == "added no lines\n"
    expect picks("add-all", "pin\tD-1\t2\r\nclip\tD-2\t3\tlow\tshort") == "added lines 5 to 6\n"
    expect picks("query 'id > 4'")
      == "5\tpin\tD-1\t2\tnormal\topen\n6\tclip\tD-2\t3\tlow\tshort\n# 2 matched, scanned everything\n"
  })
}

test "a changed or missing file is reported, and never gives a wrong answer" with scenarios {
  name: Str = each("manifest", "data/2.page", "data/3.log", "data/4.page")
  with_indexed_store(() => {
    expect picks("verify") == "ok: 4 lines, 2 indexes\n"
    path = "db/{name}"
    query = "db query 'status = open' {if name == "data/2.page" { "--scan" } else { "" }}"
    contents = read_file_bytes(path) else panic("the store has no {name}")

    // A log's last seal holds no data. The log's own tests cover it.
    end = contents.size - if name.ends_with(".log") { frame.header_size } else { 0 }
    for at in 0..end {
      var changed = copy contents
      changed[at] ^= 1
      write_file(path, changed)
      expect run_command(query) == failure(4, "\"{path}\" is damaged")
    }

    expect run_command("db verify") == failure(4, "\"{path}\" is damaged")
    remove_file(path)
    expect run_command(query).exit_code == if name == "manifest" { 1 } else { 3 }
  })
}
