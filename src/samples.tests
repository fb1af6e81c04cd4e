// The lines, stores and commands that several files of tests use.
import ./helpers { Sample }
import ./line { Id, Line, Pick, Priority, Status }

pub const bolt = Pick { item: "bolt", shelf: "A-1", quantity: 5, priority: :high, status: :open }

pub fn bolt_line(id: Id, priority: Priority = :high, status: Status = :open) -> Line {
  Line { id, pick: Pick { ..bolt, priority, status } }
}

// Its first three lines are in 2.page, and the fourth is in 3.log.
pub const four_lines = Sample {
  commands: [
    "init --page-lines 3",
    "add bolt A-1 5 --priority high",
    "add nut B-2 40 --status picked",
    "add washer A-3 8",
    "add 'wood screw' C-4 1 --priority urgent",
  ],
}

// The same, with the indexes `open` in 4.page and `rush` in 5.page.
pub const four_indexed_lines = Sample {
  commands: four_lines.commands + [
    "create-index open 'status = open'",
    "create-index rush 'status = open and priority >= high'",
  ],
}

// One command for each kind of write, on a store that has an index `open` and in which Ann has
// taken line 1. `ids` are for `set-status` and `count` is for `take`, and `add-all` needs some
// input. main.tests checks that no command is left out.
pub fn writes(ids: Str = "1", count: Size = 1) -> List<Text> {
  [
    "add pin D-1 2 --priority high",
    "add-all",
    "set-status picked {ids}",
    "take bob --count {count}",
    "confirm ann 1 2 --rest D-9",
    "release ann",
    "create-index small 'quantity < 9'",
    "drop-index open",
  ]
}

// Between them, these show all that such a store holds.
pub const reads: List<Text> = ["query --long", "query 'status = open'", "indexes", "verify"]
