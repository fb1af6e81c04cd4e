import ./line { Assignment, Label, Pick }
import ./samples { bolt }

fn bolts() -> Line { Line { id: 7, pick: Pick { ..bolt, shelf: "B-2" } } }

fn plainly<T: Ordered + Equal>(left: T, operator: Operator, right: T) -> Bool {
  match operator {
    :equal => left == right
    :not_equal => left != right
    :less => left < right
    :at_most => left <= right
    :greater => left > right
    :at_least => left >= right
  }
}

test "each operator compares each number" {
  operator = each(Operator.all)
  value = each(-1..=8)
  (field, found) = each((NumberField.id, 7), (:quantity, 5), (:priority, 2), (:status, 0))
  expect Comparison.number(field, operator, value).matches(bolts())
    == plainly(found, operator, value)
}

test "each operator compares each text" {
  operator = each(Operator.all)
  value: Str = each("", "B", "B-2", "B-20", "Bolt", "bolt", "nut")
  expect Comparison.text(:item, operator, value).matches(bolts())
    == plainly("bolt", operator, value)
  expect Comparison.text(:shelf, operator, value).matches(bolts())
    == plainly("B-2", operator, value)

  by_picker = Comparison.text(:picker, operator, value)
  expect by_picker.matches(bolts()) == plainly("", operator, value)
  assignment = Box.of(Assignment { picker: "Bolt", fetched: none })
  expect by_picker.matches(Line { ..bolts(), assignment }) == plainly("Bolt", operator, value)
}

test "only a shelf's numbers are compared by their value" {
  operator = each(Operator.all)
  in_aisle: List<Text> = ["A-1", "A-02", "A-2", "A-10"]
  (found_at, value_at) = (each(0..4), each(0..4))
  (found, value) = (in_aisle[found_at], in_aisle[value_at])
  pick = Pick { ..bolts().pick, item: found, shelf: found }
  line = Line { id: 7, pick, assignment: Box.of(Assignment { picker: found, fetched: none }) }
  expect Comparison.text(:shelf, operator, value).matches(line)
    == plainly(found_at, operator, value_at)
  expect Comparison.text(each(:item, :picker), operator, value).matches(line)
    == plainly(found, operator, value)
}

test "a conjunction needs all its parts, and an alternative needs one" {
  yes = Condition.compare(:number(:id, :equal, 7))
  no = Condition.compare(:number(:id, :equal, 8))
  expect Condition.all_of([yes, yes]).matches(bolts())
  expect not Condition.all_of([yes, no]).matches(bolts())
  expect Condition.any_of([no, yes]).matches(bolts())
  expect not Condition.any_of([no, no]).matches(bolts())
  expect Condition.anything().matches(bolts())
}
