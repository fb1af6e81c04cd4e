// A store is the same however its path is spelled.
import server/scenarios
import ./helpers { picks_in }
import ./main

test "a store's path can end in /." with scenarios {
  scenarios.run(main.main, autostart: false, () => {
    expect picks_in("new/.", "init --page-lines 2") == "created an empty store\n"
    expect picks_in("new", "add bolt A-1 5") == "added line 1\n"
    expect picks_in("new/.", "verify") == "ok: 1 line, 0 indexes\n"
  })
}
