import ./samples { bolt_line }
import ./syntax { parse }

test "the log's lines replace the stored ones, whether or not they match" {
  stored = [bolt_line(1, status: :picked), bolt_line(2), bolt_line(3)]
  changes =
    Map.of([bolt_line(4), bolt_line(3, status: :picked), bolt_line(1)], line => (line.id, line))
  expect select(stored, changes, parse("status = open")).map(line => line.id) == [1, 2, 4]
  expect select(stored, changes, parse("status = picked")) == [bolt_line(3, status: :picked)]
  expect select(stored, changes, Condition.anything()).map(line => line.id) == [1, 2, 3, 4]
}
