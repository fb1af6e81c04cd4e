// Damages any of a store's data files at once. Whatever a command then prints has to be true.
import io
import random { Rng }
import server/scenarios { read_file_bytes, run_command, write_file }
import ./helpers { picks }
import ./main

const reads: List<Text> = ["query", "query 'status = open'", "indexes", "verify"]

// Stores from one seed have files of the same names and sizes, and differ only in their items. Each
// has a change in its log.
fn build_store(folder: Str, item: Str, seed: u64) {
  var rng = random.new(seed)
  page_lines = 2 + rng.below(3)
  var commands: List<Text> = ["init --page-lines {page_lines}", "create-index open 'status = open'"]
  for id in 1..=rng.below(5) {
    commands.push("add {item} A-1 5")
    commands.push(
      "set-status {if rng.below(2) == 0 { "open" } else { "picked" }} {1 + rng.below(id)}"
    )
  }

  commands.push("add {item} B-2 7")
  if (commands.size - 2) % page_lines == 0 { commands.push("add {item} C-3 9") }
  for command in commands { expect run_command("{folder} {command}").exit_code == 0 }
}

fn contents_of(path: Str) -> List<u8> { read_file_bytes(path) else panic("there's no {path}") }

test "a command gives the right answer or reports damage" (seed: u64) with scenarios {
  set_time_limit(120s)
  scenarios.run(main.main, autostart: false, () => {
    build_store("db", "bolt", seed)
    build_store("other", "nail", seed)
    answers = reads.map(command => picks(command))

    var rng = random.new(seed +% 1)
    for name in io.list_names("db/data") {
      if rng.below(2) == 0 {
        write_file("db/data/{name}", contents_of("other/data/{name}"))
      }
    }

    for at, command in reads {
      outcome = run_command("db {command}")
      if outcome.exit_code == 0 {
        expect outcome.stdout == answers[at]
      } else {
        expect outcome.exit_code == 4 and answers[at].starts_with(outcome.stdout)
      }
    }
  })
}
