// Gives add-all whole, cut and joined lists. A line that's added has to be a row as it was sent.
import random { Rng }
import server/scenarios { run_command }
import ./helpers { failure, on_machine, picks, picks_in, store_files, with_store }
import ./samples { four_lines }

// `sent` has the row's line break, and `shown` is what a query prints after the id.
data Row { sent: Text, shown: Text }

fn Row.draw(edit rng: Rng) -> Row {
  item: Str = if rng.below(2) == 0 { "nut" } else { "écrou" }
  given = [item, "B-2", "{1 + rng.below(999)}", "high", "short"]
  defaults = ["", "", "", "normal", "open"]
  count = 3 + rng.below(3)
  ending: Str = if rng.below(2) == 0 { "\n" } else { "\r\n" }
  Row {
    sent: "{given[..count].join("\t")}{ending}",
    shown: (given[..count] + defaults[count..]).join("\t"),
  }
}

test "input that's cut inside a row adds nothing, and names the row" (seed: u64) with scenarios {
  set_time_limit(120s)
  on_machine(() => {
    var rng = random.new(seed), added = List<Text>()
    rows = List.filled_by(1 + rng.below(3), _ => Row.draw(edit rng))
    _ = picks("init")

    var whole_rows: Text = if rng.below(2) == 0 { "" } else { "\u{feff}" }
    for done, row in rows {
      for kept in 1..row.sent.size {
        outcome = run_command("db add-all", input: concat([whole_rows, row.sent.bytes[..kept]]))
        expect outcome.exit_code == 2 and outcome.stdout == ""
        expect outcome.stderr.starts_with("picks: row {done + 1}: ")
      }

      whole_rows.add(row.sent)
      _ = picks("add-all", whole_rows)
      for whole in rows[..=done] { added.push("{added.size + 1}\t{whole.shown}\n") }
      expect picks("query") == "{added.join("")}# {added.size} matched, scanned everything\n"
    }
  })
}

const mark = "\u{feff}"

test "joined exports that each begin with a mark have the same item" with scenarios {
  on_machine(() => {
    _ = picks("init")
    expect picks("add-all", "{mark}bolt\tA-1\t5\r\n{mark}{mark}bolt\tA-2\t40\r\n")
      == "added lines 1 to 2\n"
    expect picks("query 'item = bolt'")
      == "1\tbolt\tA-1\t5\tnormal\topen\n2\tbolt\tA-2\t40\tnormal\topen\n"
        + "# 2 matched, scanned everything\n"
  })
}

test "a mark anywhere else in a new item or shelf is refused" with scenarios {
  on_machine(() => {
    for command in ["init", "add bolt A-1 5", "take ann"] { _ = picks(command) }
    before = store_files()
    expect run_command("db add-all", input: "bolt\tA-3\t1\nbolt\t{mark}A-4\t1\n")
      == failure(2, "row 2: an item or a shelf can't have a byte-order mark (U+FEFF)")
    for label in ["{mark}A", "A{mark}1", "A{mark}", "{mark}"] {
      for command in ["add {label} A-1 5", "add bolt {label} 5", "confirm ann 1 2 --rest {label}"] {
        outcome = run_command("db {command}")
        expect outcome.exit_code == 2 and outcome.stderr.contains("byte-order mark")
      }
    }

    expect store_files() == before
  })
}

test "marks with no line break after them are a cut row" with scenarios {
  on_machine(() => {
    _ = picks("init")
    expect run_command("db add-all", input: "bolt\tA-1\t5\n{mark.repeat(each(1, 2))}")
      == failure(2, "row 2: it doesn't end with a line break, so the input may have been cut short")
    expect run_command("db add-all", input: mark).exit_code == 2
  })
}

// A list with marks at the start of some rows, and now and then one anywhere else.
fn draw_list(edit rng: Rng) -> Text {
  rows = List.filled_by(rng.below(4), _ => "{mark.repeat(rng.below(3))}{Row.draw(edit rng).sent}")
  var list = rows.join("")
  at = rng.below(list.size + 1)
  if rng.below(4) == 0 { list.insert(list.first_bytes(at).size, mark) }
  list
}

test "lists that are accepted one at a time add the same lines when they're joined" (seed: u64)
    with scenarios {
  on_machine(() => {
    var rng = random.new(seed), joined = ""
    for folder in ["db", "apart"] { _ = picks_in(folder, "init") }
    for _ in 0..5 {
      list = draw_list(edit rng)
      if run_command("apart add-all", input: list).exit_code == 0 { joined.add(list) }
    }

    _ = picks("add-all", joined)
    expect picks("query") == picks_in("apart", "query")
    expect not picks("query").contains(mark)
  })
}

test "add-all adds every row or none" with scenarios {
  with_store(four_lines, () => {
    expect run_command("db add-all", input: "pin\tD-1\t2\nclip D-2 3\n")
      == failure(2, "row 2: expected 3 to 5 columns, with tabs between them")
    expect picks("add-all") == "added no lines\n"
    expect picks("add-all", "pin\tD-1\t2\r\nclip\tD-2\t3\tlow\tshort\n") == "added lines 5 to 6\n"
    expect picks("query 'id > 4'")
      == "5\tpin\tD-1\t2\tnormal\topen\n6\tclip\tD-2\t3\tlow\tshort\n# 2 matched, scanned everything\n"
  })
}

test "add-all refuses input whose last row has no line break" with scenarios {
  on_machine(() => {
    _ = picks("init")
    expect run_command("db add-all", input: "bolt\tA-1\t5\nnut\tB-2\t4")
      == failure(2, "row 2: it doesn't end with a line break, so the input may have been cut short")
    expect picks("add-all", "bolt\tA-1\t5\nnut\tB-2\t40\r\n") == "added lines 1 to 2\n"
  })
}
