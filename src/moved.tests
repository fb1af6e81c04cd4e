// Puts another store in place of the one that a running command has opened.
import file_details
import io
import sim
import server/scenarios { CommandResult, run_command, start_command, write_file }
import ./helpers { Sample, leave_room, on_machine, picks, picks_in, store_files, write_files }
import ./samples { reads, writes }

test "a store that's moved into place during add-all keeps its lines" with scenarios {
  on_machine(() => {
    _ = picks_in("other", "init --page-lines 2")
    _ = picks_in("other", "add-all", "nut\tB-2\t7\n".repeat(3))
    nuts = picks_in("other", "query")
    _ = picks("init --page-lines 2")

    (outcome, _) = sim.pause_at_file_operation(
      each(2..=60),
      1m,
      () => run_command("db add-all", input: "bolt\tA-1\t5\n".repeat(5)),
      _ => {
        io.rename("db", "db.old")
        io.rename("other", "db")
      },
    )

    expect picks("query") == nuts
    expect outcome.stdout == "added lines 1 to 5\n"
    expect picks_in("db.old", "verify") == "ok: 5 lines, 0 indexes\n"
  })
}

// The ways for the path db to stop leading to the store `first`, and lead to `second`. `kept_in` is
// where the first can be found afterward, unless it was removed.
table Swap | kept_in: Str? | placed_in: Str {
  move     | "first"       | "db"
  link     | "first"       | "second"
  remove   | none          | "db"
}

fn Swap.prepare(self, first: Map<Text, List<u8>>, second: Map<Text, List<u8>>) {
  io.remove("db") catch io.Error { reason: :not_empty, .. } { io.remove_tree("db") }
  for folder in ["first", "second"] { io.remove_tree("./{folder}") }
  io.make_folders("first")
  write_files("first", first)
  write_files("second", second)
  if self is :link { file_details.make_symlink("first", "db") } else { io.rename("first", "db") }
}

fn Swap.apply(self) {
  match self {
    :move => io.rename("db", "first")
    :link => io.remove("db")
    :remove => io.remove_tree("db")
  }

  if self is :link { file_details.make_symlink("second", "db") } else { io.rename("second", "db") }
}

// Both stores' files have the same names. Each has a page that a crash left, for a checkpoint or a
// full disk to remove, and the next change is followed by a checkpoint.
fn build_store(item: Str) -> Map<Text, List<u8>> {
  sample = Sample {
    commands: ["init --page-lines 2", "create-index open 'status = open'", "add-all", "take ann"],
    rows: "{item}\tA-1\t5\n".repeat(2),
  }

  sample.build(item)
  write_file("{item}/data/99.page", "x")
  store_files(item)
}

type Trouble = nothing | torn_log | lost_receipt | full_disk

data Case { arguments: Text, trouble: Trouble = :nothing }

const cases = (writes(ids: "2") + reads).map(arguments => Case { arguments }) + [
  Case { arguments: "query", trouble: :torn_log },
  Case { arguments: "salvage", trouble: :lost_receipt },
  Case { arguments: "create-index all 'id > 0'", trouble: :full_disk },
]

fn Case.run(self) -> CommandResult {
  if @trouble is :full_disk { leave_room(0) }
  outcome = run_command("db {@arguments}", input: "pin\tD-1\t2\n")
  leave_room(1_000_000)
  outcome
}

fn contents(folder: Str) -> List<Text> {
  ["query --long", "indexes", "verify"].map(command => picks_in(folder, command))
}

test "whenever its store is swapped, a command does all of its work in the one that it opened"
    with scenarios {
  set_time_limit(300s)
  (case, swap) = (each(cases), each(Swap.all))
  on_machine(() => {
    var first = build_store("bolt")
    second = build_store("nut")
    if case.trouble is :torn_log { first["data/4.log"].push(1) }
    if case.trouble is :lost_receipt { _ = first.swap_remove("data/4.receipt") }

    swap.prepare(first, second)
    alone = case.run()
    expect alone.exit_code == if case.trouble is :full_disk { 3 } else { 0 }
    after = contents("db")

    // The first operation is the one that opens the folder.
    var operation = 2
    loop {
      swap.prepare(first, second)
      (outcome, swapped) =
        sim.pause_at_file_operation(operation, 1m, () => case.run(), _ => swap.apply())
      if swapped is none { break }

      expect store_files(swap.placed_in) == second
      if swap.kept_in is some(folder) {
        expect outcome == alone and contents(folder) == after
      } else if outcome.exit_code != 3 {
        expect outcome.exit_code == 0 and outcome.stdout == alone.stdout
      }

      operation += 1
    }

    expect operation > 10
  })
}

test "a command that waits for its turn or its input keeps to its store" with scenarios {
  swap = each(Swap.all)
  waits_for_turn = each(true, false)
  on_machine(() => {
    second = build_store("nut")
    swap.prepare(build_store("bolt"), second)
    turn = io.lock("db/")
    writer = start_command("db add-all")
    writer.type_text("pin\tD-1\t2\n")
    if waits_for_turn { writer.close_input() }
    expect writer.wait_for_exit(1s) is none

    swap.apply()
    writer.close_input()
    if swap is not :remove { expect writer.wait_for_exit(1s) is none }
    _ = take turn
    exit_code = writer.wait_for_exit(1s)
    expect store_files(swap.placed_in) == second
    if swap.kept_in is some(folder) {
      expect exit_code == 0 and picks_in(folder, "verify") == "ok: 3 lines, 1 index\n"
    } else {
      expect exit_code == 3
    }
  })
}

test "init leaves alone a store that's put in place of its folder" with scenarios {
  swap = each(Swap.all)
  on_machine(() => {
    second = build_store("nut")
    var operation = 1
    loop {
      swap.prepare(Map(), second)
      (outcome, swapped) =
        sim.pause_at_file_operation(operation, 1m, () => run_command("db init"), _ => swap.apply())
      if swapped is none { break }

      expect store_files(swap.placed_in) == second
      if outcome.exit_code == 1 {
        // It hadn't opened its folder yet, and so found the second store there.
        expect not io.exists("first/data")
      } else if swap.kept_in is some(folder) {
        expect outcome.exit_code == 0 and picks_in(folder, "verify") == "ok: 0 lines, 0 indexes\n"
      } else {
        expect outcome.exit_code is 0 | 3
      }

      operation += 1
    }

    expect operation > 10
  })
}
