import io
import random { Rng }
import server/scenarios {
  check_concurrent, power_loss, read_file_bytes, remove_file, run_command, write_file,
}
import ./frame
import ./harms { Harm }
import ./helpers {
  Sample, advice, contents_of, failure, log_name, on_machine, picks, store_files, with_store,
}

const bolts = "1\tbolt\tA-1\t5\tnormal\topen\n"
const nuts = "2\tnut\tB-2\t40\tnormal\topen\n"

fn flip_byte(path: Str, at: Int) {
  var contents = contents_of(path)
  contents[at] ^= 1
  write_file(path, contents)
}

test "of three adds, the one before the damage is kept" with scenarios {
  on_machine(() => {
    path = "db/data/1.log"
    _ = picks("init")
    _ = picks("add bolt A-1 5")
    first = contents_of(path)
    for _ in 0..2 { _ = picks("add nut B-2 40") }

    match each(0..3) {
      0 => flip_byte(path, first.size + 20)
      1 => {
        write_file(path, first)
        remove_file("db/data/1.receipt")
      }
      else => {
        write_file(path, first[..first.size - frame.header_size])
        write_file("db/data/1.receipt", [])
      }
    }

    expect run_command("db query").exit_code == 4
    expect picks("salvage") == "salvaged: 1 line kept\n"
    expect picks("query") == "{bolts}# 1 matched, scanned everything\n"
    expect picks("add pin D-1 2") == "added line 2\n"
    expect picks("verify") == "ok: 2 lines, 0 indexes\n"
  })
}

test "nothing is lost if only the receipt is bad" with scenarios {
  on_machine(() => {
    _ = picks("init")
    expect picks("add-all", "bolt\tA-1\t5\nnut\tB-2\t40\r\n") == "added lines 1 to 2\n"
    write_file("db/data/1.receipt", [])
    expect run_command("db query") == failure(4, "\"db/data/1.receipt\" is damaged")
    expect picks("salvage") == "salvaged: 2 lines kept\n"
    expect picks("query") == "{bolts}{nuts}# 2 matched, scanned everything\n"
    expect picks("salvage") == "the log is sound\n"

    write_file("db/data/2.page", "x")
    expect run_command("db query") == failure(4, "\"db/data/2.page\" is damaged")
  })
}

// The history is in 2.page and 4.page, and the log has two changes to the second of them.
const sample = Sample {
  commands: [
    "init --page-lines 3",
    "create-index open 'status = open'",
    "add-all",
    "set-status picked 4",
    "add nut B-2 40",
  ],
  rows: "bolt\tA-1\t5\n".repeat(4),
}

const sample_log = "db/data/6.log"
const sample_receipt = "db/data/6.receipt"

test "a sound log is left as it is, even after a crash" with scenarios {
  with_store(sample, () => {
    whole = contents_of(sample_log)
    write_file(
      sample_log,
      each(whole, whole + [1, 2, 3], copy whole[..whole.size - frame.header_size]),
    )
    before = store_files()
    expect picks("salvage") == "the log is sound\n"
    expect store_files() == before
    expect picks("verify") == "ok: 5 lines, 1 index\n"
  })
}

test "nothing is given up if the manifest or any page of the history is bad" with scenarios {
  path = "db/{each("manifest", "data/2.page", "data/4.page")}"
  problem: Str = each("missing", "damaged")
  with_store(sample, () => {
    remove_file(sample_receipt)
    before = store_files()
    whole = contents_of(path)
    if problem == "missing" { remove_file(path) } else { flip_byte(path, 20) }
    expect run_command("db salvage") == failure(4, "\"{path}\" is {problem}")

    write_file(path, whole)
    expect store_files() == before
    expect picks("salvage") == "salvaged: 5 lines kept\n"
  })
}

test "an old manifest doesn't make it remove the newer pages" with scenarios {
  with_store(sample, () => {
    old_manifest = contents_of("db/manifest")
    _ = picks("set-status short 1 2 3")
    write_file("db/manifest", old_manifest)
    before = store_files()
    expect run_command("db salvage") == failure(4, "\"db/data/2.page\" is missing")
    expect store_files() == before
  })
}

test "an index's bad page doesn't stop it, and is still reported afterward" with scenarios {
  with_store(sample, () => {
    remove_file(sample_receipt)
    flip_byte("db/data/3.page", 20)
    expect picks("salvage") == "salvaged: 5 lines kept\n"
    expect run_command("db verify") == failure(4, "\"db/data/3.page\" is damaged{advice("open")}")
  })
}

test "a data folder that's gone is only replaced if it had no pages" with scenarios {
  with_store(sample, () => {
    io.remove_tree("db/data")
    expect run_command("db salvage") == failure(4, "\"db/data\" is missing")

    remove_file("db/manifest")
    expect run_command("db salvage").exit_code == 1
    for command in ["init", "add nut B-2 40"] { _ = picks(command) }
    io.remove_tree("db/data")
    expect picks("salvage") == "salvaged: 0 lines kept\n"
    expect picks("add bolt A-1 5") == "added line 1\n"
  })
}

// A power cut would otherwise undo the last seal, and any damage that's added.
fn sync_log() { io.sync(sample_log) }

// Leaves the first of the log's two changes whole.
fn damage_last_change() {
  flip_byte(sample_log, contents_of(sample_log).size - frame.header_size - 1)
}

test "whatever interrupts it, the store is salvaged or still damaged" with scenarios {
  set_time_limit(120s)
  with_store(sample, () => {
    sync_log()
    kept = picks("query 'id <= 4'")
    damage_last_change()
    power_loss()
    expect run_command("db query") == failure(4, "\"{sample_log}\" is damaged")

    first = simulate(() => run_command("db salvage"))
    if each(false, true) { power_loss() }
    query = run_command("db query")
    if query.exit_code == 0 {
      expect query.stdout == kept and picks("salvage") == "the log is sound\n"
    } else {
      expect first.exit_code != 0 and query == failure(4, "\"{sample_log}\" is damaged")
      expect picks("salvage") == "salvaged: 4 lines kept\n"
    }

    power_loss()
    expect picks("query") == kept and picks("verify") == "ok: 4 lines, 1 index\n"
  })
}

test "a failing disk doesn't make it give up a sound log" with scenarios {
  with_store(sample, () => {
    sync_log()
    before = store_files()
    _ = simulate(() => run_command("db salvage"))
    expect store_files() == before
  })
}

test "salvage and another command act as if one ran after the other" with scenarios {
  set_time_limit(120s)
  other: Str = each("db salvage", "db add pin D-1 2", "db query")
  with_store(sample, () => {
    if each(true, false) { damage_last_change() }
    check_concurrent("db salvage", other, ["db query", "db verify"])
  })
}

// The rows that a query printed when the log had this size.
data Stage { log_size: Size, rows: List<Text> }

fn Stage.now() -> Stage {
  rows = picks("query --long").lines().filter(row => not row.starts_with("#")).map(row => "{row}\n")
  Stage { log_size: contents_of("db/{log_name()}").size, rows }
}

fn make_change(edit rng: Rng, rows: [Text]) {
  taken = rows.find_where(row => row.contains("\ttaken\t"))
  _ = if rows.is_empty() or rng.below(3) == 0 {
    picks("add-all", "bolt\tA-{rng.below(99)}\t5\n".repeat(1 + rng.below(2)))
  } else if taken is some(at) and rng.below(3) > 0 {
    picks(if rng.below(3) == 0 { "release ann" } else { "confirm ann {at + 1} 1 --rest D-9" })
  } else if rows.any(row => row.contains("\topen\t")) and rng.below(2) == 0 {
    picks("take ann --count 2")
  } else {
    status: Str = if rng.below(3) == 0 { "open" } else { "picked" }
    picks("set-status {status} {1 + rng.below(rows.size)} {1 + rng.below(rows.size)}")
  }
}

// Makes drawn changes, and returns the last checkpoint's stage and then each logged change's.
fn make_history(edit rng: Rng) -> List<Stage> {
  _ = picks("init --page-lines {3 + rng.below(8)}")
  _ = picks("create-index open 'status = open'")
  var stages: List<Stage> = [Stage.now()]
  for _ in 0..=rng.below(14) {
    make_change(edit rng, stages[stages.size - 1].rows)
    stage = Stage.now()
    if stage.log_size == 0 { stages.clear() }
    stages.push(stage)
  }

  // This index is newer than any change that's lost.
  _ = picks("create-index picked 'status = picked'")
  stages
}

// Returns the stage before the first change that has a byte missing or altered.
fn last_whole_stage(stages: [Stage], was: [u8], now: [u8]) -> Stage {
  for at in 1..stages.size {
    (start, end) = (stages[at - 1].log_size, stages[at].log_size - frame.header_size)
    if now.slice(start, end) != was[start..end] { return stages[at - 1] }
  }

  stages[stages.size - 1]
}

fn check_rows(rows: [Text]) {
  expect picks("query --long") == "{rows.join("")}# {rows.size} matched, scanned everything\n"
  for status in ["open", "picked"] {
    held = rows.filter(row => row.contains("\t{status}\t"))
    expect picks("query 'status = {status}' --long")
      == "{held.join("")}# {held.size} matched, used index {status}\n"
  }

  expect picks("verify") == "ok: {rows.size.with_noun("line", "lines")}, 2 indexes\n"
  expect picks("add pin D-1 2") == "added line {rows.size + 1}\n"
}

test "salvage keeps just the changes before the first that's harmed" (seed: u64) with scenarios {
  set_time_limit(300s)
  on_machine(() => {
    var rng = random.new(seed)
    stages = make_history(edit rng)
    files = store_files()
    log = log_name()
    receipt = log.replace(".log", ".receipt")
    harms = Harm.all.filter(harm => harm is not :swap)
    for to_log in harms {
      for to_receipt in [Harm.spare, harms[1 + rng.below(harms.size - 1)]] {
        for name, contents in files { write_file("db/{name}", contents) }
        to_log.apply(edit rng, log, may_cut_at_seal: not to_receipt.garbles())
        to_receipt.apply(edit rng, receipt, may_cut_at_seal: true)

        // Harm to the last seal, or after it, is what a crash leaves.
        harmed = read_file_bytes("db/{log}")
        changes = files[log].first_items(max(files[log].size - frame.header_size, 0))
        is_sound = read_file_bytes("db/{receipt}") == files[receipt]
          and harmed is some(contents)
          and contents.starts_with(changes)

        rows = last_whole_stage(stages, files[log], harmed else []).rows
        expect picks("salvage")
          == if is_sound {
            "the log is sound\n"
          } else {
            "salvaged: {rows.size.with_noun("line", "lines")} kept\n"
          }

        check_rows(rows)
      }
    }
  })
}
