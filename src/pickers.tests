// Runs the pickers' commands on a simulated machine.
import server/scenarios { run_command }
import ./helpers { Sample, failure, on_machine, picks, with_store }

const rows = "bolt\tA-1\t5\nscrew\tA-4\t12\thigh\nwasher\tA-3\t8\turgent\tcanceled\n"
  + "nut\tB-2\t40\turgent\nclip\tA-5\t3\thigh\npin\tC-1\t2\turgent\n"

const bolts = "1\tbolt\tA-1\t5\tnormal"
const screws = "2\tscrew\tA-4\t12\thigh"
const nuts = "4\tnut\tB-2\t40\turgent"
const clips = "5\tclip\tA-5\t3\thigh"
const pins = "6\tpin\tC-1\t2\turgent"

// The store has its lines in the log, or else in pages.
fn sample() -> Sample {
  Sample {
    commands: ["init --page-lines {each(4096, 2)}", "add-all", "create-index open 'status = open'"],
    rows,
  }
}

fn long_row(id: Int) -> Text { picks("query 'id = {id}' --long").lines()[0] }

test "take gives out the most urgent open lines that match, by index or by scan" with scenarios {
  (option, method) = each(("", "used index open"), ("--scan", "scanned everything"))
  with_store(sample(), () => {
    expect picks("take ann 'item = nut or shelf < B' --count 2 {option}")
      == "{nuts}\ttaken\n{screws}\ttaken\n# 2 taken, {method}\n"
    expect picks("take bob {option}") == "{pins}\ttaken\n# 1 taken, {method}\n"
    expect picks("take bob --count {Int.max_value()} {option}")
      == "{clips}\ttaken\n{bolts}\ttaken\n# 2 taken, {method}\n"
    expect picks("take ann {option}") == "# 0 taken, {method}\n"
    expect long_row(4) == "{nuts}\ttaken\tann\t" and long_row(6) == "{pins}\ttaken\tbob\t"
  })
}

test "no filter makes take give out a line that isn't open" with scenarios {
  with_store(sample(), () => {
    _ = picks("take ann")
    filter: Str = each("status = taken", "id = 3 or id = 4", "picker = ann or status = canceled")
    expect picks("take bob '{filter}'") == "# 0 taken, used index open\n"
  })
}

test "take uses an index only if it covers the open lines that match" with scenarios {
  with_store(sample(), () => {
    _ = picks("drop-index open")
    _ = picks("create-index rush 'status = open and priority >= high'")
    expect picks("take ann 'priority = urgent'") == "{nuts}\ttaken\n# 1 taken, used index rush\n"
    expect picks("take ann") == "{pins}\ttaken\n# 1 taken, scanned everything\n"
  })
}

test "taken lines can be queried and indexed by their picker" with scenarios {
  with_store(sample(), () => {
    _ = picks("create-index held \"picker != ''\"")
    for picker in ["ann", "bob"] { _ = picks("take {picker}") }
    expect picks("query 'status = taken and picker = bob'")
      == "{pins}\ttaken\n# 1 matched, used index held\n"
    expect picks("query 'status != picked and status != short and status != canceled'")
      .ends_with("# 5 matched, scanned everything\n")
  })
}

test "set-status takes a line away from its picker" with scenarios {
  status: Str = each("open", "picked", "short", "canceled")
  with_store(sample(), () => {
    _ = picks("take ann")
    _ = picks("set-status {status} 4")
    expect long_row(4) == "{nuts}\t{status}\t\t"
  })
}

test "a full pick adds no rest" with scenarios {
  with_store(sample(), () => {
    _ = picks("take ann")
    expect picks("confirm ann 4 40 {each("", "--rest D-9")}") == "line 4 picked\n"
    expect picks("query 'id = 4 or id > 6' --long")
      == "{nuts}\tpicked\tann\t40\n# 1 matched, scanned everything\n"
  })
}

test "a short pick adds no rest unless it's asked to" with scenarios {
  fetched = each(0, 39)
  with_store(sample(), () => {
    _ = picks("take ann")
    expect picks("confirm ann 4 {fetched}") == "line 4 short by {40 - fetched}\n"
    expect picks("query 'id = 4 or id > 6' --long")
      == "{nuts}\tshort\tann\t{fetched}\n# 1 matched, scanned everything\n"
  })
}

test "a short pick adds its rest once, however often it's sent" with scenarios {
  with_store(sample(), () => {
    _ = picks("take ann 'item = nut or shelf < B' --count 2")
    expect picks("confirm ann 4 25 --rest D-9") == "line 4 short by 15, added line 7\n"
    expect run_command("db confirm ann 4 25 --rest D-9") == failure(1, "line 4 is short, not taken")
    expect picks("query 'picker = ann or id >= 7' --long")
      == "{screws}\ttaken\tann\t\n{nuts}\tshort\tann\t25\n7\tnut\tD-9\t15\turgent\topen\t\t\n"
        + "# 3 matched, scanned everything\n"
  })
}

test "counts as large as a quantity are kept, and printed in plain digits" with scenarios {
  most = Int.max_value()
  fetched = each(0, most - 1000)
  with_store(sample(), () => {
    _ = picks("add sand E-1 {most}")
    _ = picks("take ann 'id = 7'")
    expect picks("confirm ann 7 {fetched} --rest E-2")
      == "line 7 short by {most - fetched}, added line 8\n"
    expect long_row(7) == "7\tsand\tE-1\t{most}\tnormal\tshort\tann\t{fetched}"
    expect long_row(8) == "8\tsand\tE-2\t{most - fetched}\tnormal\topen\t\t"
  })
}

test "confirm is refused unless the line is that picker's, and has that many" with scenarios {
  with_store(sample(), () => {
    _ = picks("take ann")
    before = picks("query --long")
    for (arguments, reason) in [
      ("ann 7 1", "there's no line 7"),
      ("ann {Int.max_value()} 1", "there's no line {Int.max_value()}"),
      ("ann 1 1", "line 1 is open, not taken"),
      ("ann 3 1", "line 3 is canceled, not taken"),
      ("bob 4 40", "line 4 is taken by ann"),
      ("Ann 4 41", "line 4 is taken by ann"),
      ("ann 4 41", "line 4 has a quantity of only 40"),
    ] {
      expect run_command("db confirm {arguments} --rest D-9") == failure(1, reason)
    }

    expect picks("query --long") == before
  })
}

test "set-status keeps a confirmed line's picker and count only if its status stays"
    with scenarios {
  with_store(sample(), () => {
    _ = picks("take ann --count 2")
    for arguments in ["4 25", "6 2"] { _ = picks("confirm ann {arguments}") }
    expect picks("set-status short 4 6") == "set 2 lines to short\n"
    expect long_row(4) == "{nuts}\tshort\tann\t25" and long_row(6) == "{pins}\tshort\t\t"
  })
}

test "release gives back just the lines that one picker still has" with scenarios {
  with_store(sample(), () => {
    _ = picks("take ann --count 3")
    _ = picks("take \"ann' or picker = 'ann\"")
    _ = picks("confirm ann 4 25")
    expect picks("release \"ann' or picker = 'ann\"") == "released 1 line\n"
    _ = picks("take bob")

    expect picks("release ann") == "released 2 lines\n"
    expect picks("release ann") == "released 0 lines\n"
    expect picks("query 'priority >= high and status != canceled' --long")
      == "{screws}\topen\t\t\n{nuts}\tshort\tann\t25\n{clips}\ttaken\tbob\t\n{pins}\topen\t\t\n"
        + "# 4 matched, scanned everything\n"
    expect run_command("db confirm ann 6 2") == failure(1, "line 6 is open, not taken")
  })
}

test "take counts in plain digits, and release as set-status does" with scenarios {
  on_machine(() => {
    _ = picks("init")
    _ = picks("add-all", "bolt\tA-1\t5\n".repeat(1000))
    expect picks("take ann --count 1000").ends_with("\n# 1000 taken, scanned everything\n")
    expect picks("release ann") == "released 1,000 lines\n"
  })
}

test "a mistake in the arguments exits with 2, and changes nothing" with scenarios {
  with_store(sample(), () => {
    _ = picks("take ann")
    before = picks("query --long")
    for arguments in [
      "take",
      "take ''",
      "take 'a\tb'",
      "take ann ''",
      "take ann 'fetched = 1'",
      "take ann 'id = 1) or (id = 4'",
      "take ann --count 0",
      "take ann --count x",
      "confirm ann 4",
      "confirm '' 4 1",
      "confirm ann 0 1",
      "confirm ann 4 -1",
      "confirm ann 4 1.5",
      "confirm ann 4 1 --rest ''",
      "confirm ann 4 40 --rest",
      "release",
      "release ''",
    ] {
      expect run_command("db {arguments}").exit_code == 2
    }

    expect picks("query --long") == before
  })
}
