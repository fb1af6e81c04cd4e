// A write that runs out of room mustn't keep the room that it took.
import io
import server/scenarios { remove_file, run_command, write_file }
import ./helpers { Sample, leave_room, on_machine, picks, with_store }
import ./samples { writes }

fn rows(count: Size) -> Text { "bolt\tA-1\t5\n".repeat(count) }

test "after a write that's too large for the disk, one that fits still works" with scenarios {
  on_machine(() => {
    _ = picks("init --page-lines 10")
    _ = picks("add-all", rows(200))
    leave_room(2000)
    refused = run_command(each("db add-all", "db create-index all 'id > 0'"), input: rows(200))
    expect refused.exit_code == 3 and refused.stderr.ends_with("the disk is full\n")
    expect picks("add-all", rows(10)) == "added lines 201 to 210\n"
  })
}

// Twelve lines are in three pages. The thirteenth is in the log, and so is Ann's take of line 1.
const sample = Sample {
  commands: [
    "init --page-lines 4",
    "create-index open 'status = open'",
    "add-all",
    "add bolt A-1 5",
    "take ann",
  ],
  rows: rows(12),
}

// On that store, `set-status` changes all four pages, and `take` changes two.
const large_writes = writes(ids: "1 5 9 13", count: 6)

fn file_sizes() -> Map<Text, Int> {
  Map.of(io.list("db/data"), entry => (entry.name, entry.stat.size))
}

type Room = Int where 0 <= it <= 2500

test "wherever the room runs out, only a logged change keeps any" (room: Room) with scenarios {
  set_time_limit(120s)
  write = each(large_writes)
  with_store(sample, () => {
    (lines, indexes, sizes) = (picks("query"), picks("indexes"), file_sizes())
    leave_room(room)
    outcome = run_command("db {write}", input: rows(12))
    if outcome.exit_code != 0 {
      expect outcome.exit_code == 3 and file_sizes() == sizes
      expect picks("query") == lines and picks("indexes") == indexes
    } else if outcome.stderr != "" {
      // The change is in the log, and its checkpoint didn't fit.
      expect file_sizes().keys() == sizes.keys()
    }

    leave_room(1_000_000)
    _ = picks("verify")
  })
}

test "a salvage that runs out of room keeps none, and gives up nothing" (room: Room)
    with scenarios {
  with_store(sample, () => {
    receipt = file_sizes().keys().first_where(name => name.ends_with(".receipt"))
    remove_file("db/data/{receipt else panic("there's no receipt")}")
    sizes = file_sizes()
    leave_room(room)
    var outcome = run_command("db salvage")
    if outcome.exit_code != 0 {
      expect outcome.exit_code == 3 and file_sizes() == sizes
      leave_room(1_000_000)
      outcome = run_command("db salvage")
    }

    expect outcome.stdout == "salvaged: 13 lines kept\n"
  })
}

test "a write that's refused frees the room that an earlier crash kept" with scenarios {
  write = each(large_writes)
  with_store(sample, () => {
    write_file("db/data/99.page", List.filled(5000, u8(0)))
    leave_room(0)
    expect run_command("db {write}", input: rows(12)).exit_code == 3
    _ = picks(write, rows(12))
    _ = picks("verify")
  })
}
