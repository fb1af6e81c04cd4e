// These tests run the real main on a simulated machine.
import server/scenarios { CommandResult, run_command }

// Runs a command that has to succeed with no warning, and returns what it prints.
fn picks(arguments: Str, input: Str = "") -> Text {
  outcome = run_command("db {arguments}", input: input)
  expect outcome.exit_code == 0 and outcome.stderr == ""
  outcome.stdout
}

fn failure(exit_code: Int, message: Str) -> CommandResult {
  CommandResult { exit_code, stderr: "picks: {message}\n" }
}

const bolts = "1\tbolt\tA-1\t5\thigh\topen\n"
const nuts = "2\tnut\tB-2\t40\tnormal\tpicked\n"
const washers = "3\twasher\tA-3\t8\tnormal\topen\n"
const screws = "4\twood screw\tC-4\t1\turgent\topen\n"

// The store has its first three lines in a page, and the fourth in the log.
fn with_store(scene: fn()) {
  scenarios.run(main, autostart: false, () => {
    expect picks("init --page-lines 3") == "created an empty store\n"
    expect picks("add bolt A-1 5 --priority high") == "added line 1\n"
    expect picks("add nut B-2 40 --status picked") == "added line 2\n"
    expect picks("add washer A-3 8") == "added line 3\n"
    expect picks("add 'wood screw' C-4 1 --priority urgent") == "added line 4\n"
    scene()
  })
}

test "lines are added, changed and queried" with scenarios {
  with_store(() => {
    expect picks("query") == "{bolts}{nuts}{washers}{screws}# 4 matched, scanned everything\n"
    expect picks("set-status short 4 1 4") == "set 2 lines to short\n"
    expect picks("query 'status = open'") == "{washers}# 1 matched, scanned everything\n"
    expect picks("query 'id > 4'") == "# 0 matched, scanned everything\n"
  })
}

test "a bad request changes nothing" with scenarios {
  with_store(() => {
    before = picks("query")
    expect run_command("db set-status picked 1 5") == failure(1, "there's no line 5")
    expect run_command("db init") == failure(1, "that folder already has a store's files")
    expect run_command("other query")
      == failure(1, "there's no store in that folder (init creates one)")
    expect run_command("db query 'status = done'")
      == failure(2, "column 10 of the condition: expected open, picked, short or canceled")
    for arguments in [
      "add a b 0", "add '' b 1", "add a 'b\tc' 1", "set-status open", "set-status open 0",
    ] {
      expect run_command("db {arguments}").exit_code == 2
    }

    expect picks("query") == before
  })
}
