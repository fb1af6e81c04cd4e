// Opens a real store from before aisle order. Its pages have two lines each, and line 5 is in the
// log. The index `far` wrongly has lines 1 and 2, and `near` is empty.
import server/scenarios {
  check_concurrent, main_host, power_loss, remove_file, run_command, write_file,
}
import ./helpers { leave_partial_change, leave_room, picks, store_files, with_files }

const files: List<(Text, Text)> = [
  (
    "manifest",
    "03010000000000005546a7de355b7cf9865c16d124033319a07ea5aecba303df302f3ef09b436661"
      + "72640083766b06a887ab05021fec23f65834d6190f0183766b06a887ab06011f45d729e365abc2c5"
      + "5833737461747573203d206f70656e20616e6420287368656c66203e3d20412d313020616e642073"
      + "68656c66203c3d20412d323029446e65617260581e7368656c66203e3d20412d3220616e64207368"
      + "656c66203c3d20412d3130456578616374620083766b06a887ab07011f36f86c6312da5407581a73"
      + "68656c66203d20412d31303020616e64206974656d203e20611e1719714760ca4408040264008376"
      + "6b06a887ab02021f789f4d0aaf20df830183766b06a887ab03021fd1c9bb8ae52ddfde",
  ),
  (
    "data/2.page",
    "4700000000000000789f4d0aaf20df8381d8c7a203b9174733d85d85ed77deacaac4a4cda2ebc0d9"
      + "7a436e757405c0971743412d32e00185ed77deacaac4a4cda2ebc0d97a45736372657707c0971745"
      + "412d313030e002",
  ),
  (
    "data/3.page",
    "4500000000000000d1c9bb8ae52ddfde81d8c7a203b9174733d85d85ed77deacaac4a4cda2ebc0d9"
      + "7a4370696e02c0971743412d39e00385ed77deacaac4a4cda2ebc0d97a44636c697003c097174441"
      + "2d3130e004",
  ),
  (
    "data/4.log",
    "2900000000000000549edd2a92f2265181d8c7a103b9174733d85d85ed77deacaac4a4cda2ebc0d9"
      + "7a447461636b01c0971744412d3135e00500000000000000002727ac240eb6dff0",
  ),
  ("data/4.receipt", "08000000000000002cef07ebc8d792b53900000000000000"),
  (
    "data/5.page",
    "4700000000000000ec23f65834d6190f81d8c7a203b9174733d85d85ed77deacaac4a4cda2ebc0d9"
      + "7a436e757405c0971743412d32e00185ed77deacaac4a4cda2ebc0d97a45736372657707c0971745"
      + "412d313030e002",
  ),
  (
    "data/6.page",
    "290000000000000045d729e365abc2c581d8c7a103b9174733d85d85ed77deacaac4a4cda2ebc0d9"
      + "7a44636c697003c0971744412d3130e004",
  ),
  (
    "data/7.page",
    "2b0000000000000036f86c6312da540781d8c7a103b9174733d85d85ed77deacaac4a4cda2ebc0d9"
      + "7a45736372657707c0971745412d313030e002",
  ),
]

const nuts = "1\tnut\tA-2\t5\tnormal\topen\n"
const screws = "2\tscrew\tA-100\t7\tnormal\topen\n"
const pins = "3\tpin\tA-9\t2\tnormal\topen\n"
const clips = "4\tclip\tA-10\t3\tnormal\topen\n"
const tacks = "5\ttack\tA-15\t1\tnormal\topen\n"

const far = "shelf >= A-10 and shelf <= A-20"
const near = "shelf >= A-2 and shelf <= A-10"
const exact = "shelf = A-100 and item > a"

const indexes = "far\t2\tstatus = open and (shelf >= A-10 and shelf <= A-20)\n"
  + "near\t3\t{near}\nexact\t1\t{exact}\n"

fn expect_rebuilt() {
  expect picks("query '{near}'") == "{nuts}{pins}{clips}# 3 matched, used index near\n"
  expect picks("query 'status = open and {far}'") == "{clips}{tacks}# 2 matched, used index far\n"
  expect picks("indexes") == indexes
  _ = picks("verify")
}

test "the first command rebuilds the outdated indexes, and writes no other page" with scenarios {
  with_files(files, () => {
    expect picks("salvage") == "the log is sound\n"
    before = store_files()
    expect before.size == files.size and before.has("data/5.page")

    _ = picks(each("query", "indexes", "verify", "release ann"))
    after = store_files()
    for name in ["2.page", "3.page", "4.log", "7.page"] {
      expect after["data/{name}"] == before["data/{name}"]
    }

    expect not after.has("data/5.page") and not after.has("data/6.page")
    expect_rebuilt()
    expect store_files() == after
  })
}

test "the first take is given the lines that the outdated index lacked" with scenarios {
  with_files(files, () => {
    expect picks("take ann '{near}' --count 5")
      == "{nuts}{pins}{clips}# 3 taken, used index near\n".replace("open", "taken")
  })
}

test "the indexes are rebuilt after recovery or salvage" with scenarios {
  with_files(files, () => {
    if each(false, true) {
      leave_partial_change()
    } else {
      remove_file("db/data/4.receipt")
      expect picks("salvage") == "salvaged: 5 lines kept\n"
    }

    expect_rebuilt()
  })
}

// Runs a command that has to succeed with a warning about `near`, and returns what it prints.
fn warned(arguments: Str) -> Text {
  outcome = run_command("db {arguments}")
  expect outcome.exit_code == 0
  expect outcome.stderr.contains("warning: index near isn't used or checked until it's rebuilt")
  outcome.stdout
}

test "on a full disk, an outdated index gives no wrong answer" with scenarios {
  with_files(files, () => {
    before = store_files()
    leave_room(each(0, 100, 200))
    expect warned("query '{near}'") == "{nuts}{pins}{clips}# 3 matched, scanned everything\n"
    expect warned("query '{exact}'") == "{screws}# 1 matched, used index exact\n"
    expect warned("indexes") == indexes
    expect warned("verify") == "ok: 5 lines, 3 indexes\n"
    expect store_files() == before

    leave_room(1_000_000)
    expect_rebuilt()
  })
}

test "a page that stops the rebuild only stops the commands that need it" with scenarios {
  with_files(files, () => {
    write_file("db/data/2.page", "x")
    for command in ["query '{near}'", "take ann '{near}'", "indexes", "verify"] {
      outcome = run_command("db {command}")
      expect outcome.exit_code == 4 and outcome.stdout == ""
      expect outcome.stderr.ends_with("picks: \"db/data/2.page\" is damaged\n")
    }

    expect warned("add bolt B-1 5") == "added line 6\n"
    for name in ["far", "near"] { _ = warned("drop-index {name}") }
    expect picks("query '{exact}'") == "{screws}# 1 matched, used index exact\n"
  })
}

// The write is followed by a checkpoint, and the query may have to recover first.
const first_commands: List<Text> = ["db set-status open 1 3", "db query '{near}'"]

test "a rebuild that's interrupted loses nothing, and is finished later" with scenarios {
  set_time_limit(120s)
  command = each(first_commands)
  with_files(files, () => {
    if each(false, true) { leave_partial_change() }
    outcome = simulate(() => run_command(command))
    if outcome.exit_code == 0 and command.contains("query") {
      expect outcome.stdout.starts_with("{nuts}{pins}{clips}# 3 matched")
    }

    if each(false, true) { power_loss() }
    expect_rebuilt()
  })
}

// One of these syncs follows the manifest's rename, so the save fails and yet replaces it.
test "a rebuild does no harm if every sync fails from some point on" with scenarios {
  with_files(files, () => {
    good_syncs = each(0..15)
    main_host().edit_disk(disk => disk.syncs_before_failure = good_syncs)
    _ = run_command(each(first_commands))
    main_host().edit_disk(disk => disk.syncs_before_failure = none)
    expect_rebuilt()
  })
}

test "two first commands at once act as if one ran after the other" with scenarios {
  set_time_limit(120s)
  with_files(files, () => check_concurrent(each(first_commands), "db take ann '{near}' --count 2", [
    "db query '{near}'",
    "db indexes",
    "db verify",
  ]))
}
