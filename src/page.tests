import ./line { Pick, Status }
import ./syntax { parse }

fn bolts(id: Id, status: Status) -> Line {
  Line { id, pick: Pick { item: "bolt", shelf: "A-1", quantity: 5, priority: :high, status } }
}

test "the log's lines replace the stored ones, whether or not they match" {
  stored = [bolts(1, :picked), bolts(2, :open), bolts(3, :open)]
  changes = Map.of([bolts(4, :open), bolts(3, :picked), bolts(1, :open)], line => (line.id, line))
  expect select(stored, changes, parse("status = open")).map(line => line.id) == [1, 2, 4]
  expect select(stored, changes, parse("status = picked")) == [bolts(3, :picked)]
  expect select(stored, changes, Condition.anything()).map(line => line.id) == [1, 2, 3, 4]
}
