// A write that runs out of room mustn't keep the room that it took.
import server/scenarios { main_host, run_command }
import ./helpers { picks }
import ./main

fn rows(count: Size) -> Text { "bolt\tA-1\t5\n".repeat(count) }
fn leave_room(size: Int) { main_host().edit_disk(disk => disk.free_bytes = size) }

test "after a write that's too large for the disk, one that fits still works" with scenarios {
  scenarios.run(main.main, autostart: false, () => {
    _ = picks("init --page-lines 10")
    _ = picks("add-all", rows(200))
    leave_room(2000)
    refused = run_command(each("db add-all", "db create-index all 'id > 0'"), input: rows(200))
    expect refused.exit_code == 3 and refused.stderr.ends_with("the disk is full\n")
    expect picks("add-all", rows(10)) == "added lines 201 to 210\n"
  })
}
