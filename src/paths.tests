// A store is the same however its path is spelled.
import server/scenarios { CommandResult, run_command, write_file }
import ./helpers { on_machine, picks_in }

test "a store's path can end in /." with scenarios {
  on_machine(() => {
    expect picks_in("new/.", "init --page-lines 2") == "created an empty store\n"
    expect picks_in("new", "add bolt A-1 5") == "added line 1\n"
    expect picks_in("new/.", "verify") == "ok: 1 line, 0 indexes\n"
  })
}

// Any harm is done before the fourth.
const commands: List<Text> = [
  "query",
  "init --page-lines 1",
  "add-all",
  "init",
  "add bolt A-1 5",
  "set-status short 1",
  "create-index open 'status = open'",
  "take ann",
  "confirm ann 2 1 --rest D-9",
  "release ann",
  "query --long",
  "indexes",
  "verify",
  "drop-index open",
  "salvage",
]

test "every command answers and fails in the same words with /. as without" with scenarios {
  ending: Str = each("/.", "/./.")
  harmed: Str = each("nothing", "manifest", "data/2.page", "data/3.receipt")
  on_machine(() => {
    for at, command in commands {
      outcomes = [("plain", ""), ("dotted", ending)].map(((folder, end)) => {
        if at == 3 and harmed != "nothing" { write_file("{folder}/{harmed}", "x") }
        outcome = run_command("{folder}{end} {command}", input: "nut\tB-2\t7\n")
        CommandResult { ..outcome, stderr: outcome.stderr.replace(folder, "db") }
      })

      expect outcomes[0] == outcomes[1]
    }
  })
}
