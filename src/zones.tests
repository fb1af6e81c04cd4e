// A zone is a range of shelves. These tests give them to the real main.
import server/scenarios
import ./helpers { Sample, picks, with_store }

// The line with id 1 comes first.
const rows: List<Text> = [
  "bolt\tA-1\t5\tnormal",
  "nut\tA-2\t5\tnormal",
  "pin\tA-9\t2\tnormal",
  "clip\tA-10\t3\thigh",
  "screw\tA-100\t7\turgent",
  "washer\tA-02\t8\tnormal",
  "M10\tA-2/10\t4\tnormal",
  "M8\tA-2/9\t6\tnormal",
  "tack\tB-1\t1\tnormal",
  "hook\tA-18446744073709551617\t1\tnormal",
]

fn listing(ids: [Int], status: Str = "open") -> Text {
  ids.map(id => "{id}\t{rows[id - 1]}\t{status}\n").join("")
}

fn scanned(ids: [Int]) -> Text { "{listing(ids)}# {ids.size} matched, scanned everything\n" }

// The lines are in the log, or else in pages.
fn sample() -> Sample {
  Sample { commands: [each("init", "init --page-lines 3"), "add-all"], rows: "{rows.join("\n")}\n" }
}

test "a query compares shelves in the aisle's order, and lists lines by id" with scenarios {
  with_store(sample(), () => {
    expect picks("query 'shelf >= A-2 and shelf <= A-10'") == scanned([2, 3, 4, 7, 8])
    expect picks("query 'shelf >= A-10 and shelf <= A-20'") == scanned([4])
    expect picks(`query "shelf > 'A-2/9' and shelf < A-3"`) == scanned([7])
    expect picks("query 'shelf > A-1 and shelf < A-2 or shelf = A-009'") == scanned([6])
    expect picks("query 'shelf > A-18446744073709551616'") == scanned([9, 10])
    expect picks("query 'item < M8'") == scanned([7])
  })
}

test "take gives out a zone's lines, with the most urgent first" with scenarios {
  with_store(sample(), () => {
    expect picks("take ann 'shelf >= A-9 and shelf <= A-20' --count 5")
      == "{listing([4, 3], "taken")}# 2 taken, scanned everything\n"
  })
}

test "a zone's index holds its shelves, and covers only the ranges inside it" with scenarios {
  with_store(sample(), () => {
    _ = picks("create-index zone 'shelf >= A-2 and shelf <= A-20'")
    expect picks("indexes") == "zone\t5\tshelf >= A-2 and shelf <= A-20\n"
    expect picks("query 'shelf >= A-9 and shelf <= A-10'")
      == "{listing([3, 4])}# 2 matched, used index zone\n"
    expect picks("query 'shelf >= A-9 and shelf <= A-100'") == scanned([3, 4, 5])
  })
}
