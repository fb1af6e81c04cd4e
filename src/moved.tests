// Puts another store in place of the one that a running command has opened.
import io
import sim
import server/scenarios { run_command }
import ./helpers { picks, picks_in }
import ./main

test "a store that's moved into place during add-all keeps its lines" with scenarios {
  scenarios.run(main.main, autostart: false, () => {
    _ = picks_in("other", "init --page-lines 2")
    _ = picks_in("other", "add-all", "nut\tB-2\t7\n".repeat(3))
    nuts = picks_in("other", "query")
    _ = picks("init --page-lines 2")

    (outcome, _) = sim.pause_at_file_operation(
      each(2..=60),
      1m,
      () => run_command("db add-all", input: "bolt\tA-1\t5\n".repeat(5)),
      _ => {
        io.rename("db", "db.old")
        io.rename("other", "db")
      },
    )

    expect picks("query") == nuts
    expect outcome.stdout == "added lines 1 to 5\n"
    expect picks_in("db.old", "verify") == "ok: 5 lines, 0 indexes\n"
  })
}
