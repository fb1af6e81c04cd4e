// Runs the pickers' commands at the same time, and under kills, power cuts and a failing disk.
import tasks
import server/scenarios { check_all_or_nothing, check_concurrent, power_loss, run_command }
import ./helpers { Sample, picks, with_store }

// Ann has line 1, and lines 2 to 4 are open. One more logged line fits before a checkpoint.
const sample = Sample {
  commands: ["init --page-lines 3", "create-index open 'status = open'", "add-all", "take ann"],
  rows: "bolt\tA-1\t5\n".repeat(4),
}

table Change | command: Str {
  take_two   | "db take bob --count 2"
  short_pick | "db confirm ann 1 2 --rest D-9"
  release    | "db release ann"
}

const reads: List<Text> = ["db query --long", "db query 'status = open'", "db verify"]

test "each change happens in full or not at all, whatever fails" with scenarios {
  set_time_limit(300s)

  // A fault may leave files that the manifest doesn't name. `reads` checks those that it does.
  data_files = ["page", "log", "receipt"].flat_map(
    kind => List.filled_by(40, number => "db/data/{number}.{kind}")
  )
  change = each(Change.all)
  with_store(
    sample,
    () => check_all_or_nothing(change.command, "", reads, ignored_files: data_files),
  )
}

test "two changes at once act as if one ran after the other" with scenarios {
  set_time_limit(300s)
  (first, second) = (each(Change.all), each(Change.all))
  with_store(sample, () => check_concurrent(first.command, second.command, reads))
}

test "among several pickers and any fault, no line is given out twice" with scenarios {
  set_time_limit(120s)
  with_store(sample, () => {
    var answers = simulate(() => tasks.map_index(3, picker => run_command("db take p{picker}")))
    answers.push(run_command("db take p3 --count 9"))
    power_loss()

    // Each line that a picker was shown is theirs, and every line has just one picker.
    for picker, answer in answers {
      held = picks("query 'status = taken and picker = p{picker}'").lines()
      for row in answer.stdout.lines() { expect row.starts_with("#") or held.has(row) }
    }

    expect picks("query 'picker = ann'").starts_with("1\t")
    expect picks("query 'status = open'") == "# 0 matched, used index open\n"
    _ = picks("verify")
  })
}

test "a short pick that's sent again after any fault has just one rest" with scenarios {
  set_time_limit(120s)
  with_store(sample, () => {
    _ = simulate(() => tasks.map_index(2, _ => run_command(Change.short_pick.command)))
    _ = run_command(Change.short_pick.command)
    power_loss()
    expect picks("query 'id = 1 or id > 4' --long")
      == "1\tbolt\tA-1\t5\tnormal\tshort\tann\t2\n5\tbolt\tD-9\t3\tnormal\topen\t\t\n"
        + "# 2 matched, scanned everything\n"
  })
}
