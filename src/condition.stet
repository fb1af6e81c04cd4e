// Conditions on a line, and what they mean. A query's filter and an index's predicate are both
// conditions.
import ./aisle
import ./line { Line }

// A priority or a status is compared by its position among its type's cases.
pub type NumberField = id | quantity | priority | status
pub type TextField = item | shelf | picker

// The columns say whether it accepts a field that's below, equal to or above the value.
pub table Operator | below: Bool | same: Bool | above: Bool {
  equal            | false       | true       | false
  not_equal        | true        | false      | true
  less             | true        | false      | false
  at_most          | true        | true       | false
  greater          | false       | false      | true
  at_least         | false       | true       | true
}

// Whether it's one of <, <=, > and >=.
fn Operator.uses_order(self) -> Bool { @below != @above }

pub type Comparison = number(NumberField, Operator, Int) | text(TextField, Operator, Text)

pub type Condition = compare(Comparison) | all_of(List<Condition>) | any_of(List<Condition>)

// The condition that every line satisfies.
pub fn Condition.anything() -> Condition { :all_of([]) }

fn NumberField.value_in(self, line: Line) -> Int {
  match self {
    :id => line.id
    :quantity => line.pick.quantity
    :priority => Int(line.pick.priority)
    :status => Int(line.pick.status)
  }
}

fn TextField.value_in(self, line: Line) -> Str {
  match self {
    :item => line.pick.item
    :shelf => line.pick.shelf
    :picker => line.picker()
  }
}

pub fn TextField.is_before(self, first: Str, second: Str) -> Bool {
  if self is :shelf { aisle.is_before(first, second) } else { first < second }
}

fn Operator.accepts_number(self, found: Int, value: Int) -> Bool {
  if found == value { @same } else if found < value { @below } else { @above }
}

fn Operator.accepts_text(self, field: TextField, found: Str, value: Str) -> Bool {
  if found == value { return @same }
  if @uses_order() and field.is_before(found, value) { @below } else { @above }
}

spec fn Operator.means<T: Ordered + Equal>(self, found: T, value: T) -> Bool {
  match self {
    :equal => found == value
    :not_equal => found != value
    :less => found < value
    :at_most => found <= value
    :greater => found > value
    :at_least => found >= value
  }
}

spec fn Operator.means_of_shelves(self, found: Str, value: Str) -> Bool {
  match self {
    :equal => found == value
    :not_equal => found != value
    :less => aisle.precedes(found, value)
    :at_most => aisle.precedes(found, value) or found == value
    :greater => aisle.precedes(value, found)
    :at_least => aisle.precedes(value, found) or found == value
  }
}

pub fn Comparison.matches(self, line: Line) -> Bool {
  // Each comparison reads the field that it names, and its operator has the usual meaning. For a
  // shelf, that's in the aisle's order.
  claim result == match self {
    :number(:id, operator, value) => operator.means<Int>(line.id, value)
    :number(:quantity, operator, value) => operator.means<Int>(line.pick.quantity, value)
    :number(:priority, operator, value) => operator.means(Int(line.pick.priority), value)
    :number(:status, operator, value) => operator.means(Int(line.pick.status), value)
    :text(:item, operator, value) => operator.means(line.pick.item[..], value[..])
    :text(:shelf, operator, value) => operator.means_of_shelves(line.pick.shelf, value)
    :text(:picker, operator, value) =>
      operator.means<Str>(line.assignment?.picker else "", value[..])
  }

  match self {
    :number(field, operator, value) => operator.accepts_number(field.value_in(line), value)
    :text(field, operator, value) => operator.accepts_text(field, field.value_in(line), value)
  }
}

// Whether it has <, <=, > or >= on a shelf.
pub fn Condition.uses_shelf_order(self) -> Bool {
  match self {
    :compare(comparison) => comparison is :text(:shelf, operator, _) and operator.uses_order()
    :all_of(parts) | :any_of(parts) => parts.any(part => part.uses_shelf_order())
  }
}

// What a condition means. The claims about implication and indexes are in these terms.
pub spec fn satisfies(line: Line, condition: Condition) -> Bool {
  match condition {
    :compare(comparison) => comparison.matches(line)
    :all_of(parts) => every part in parts { satisfies(line, part) }
    :any_of(parts) => any part in parts { satisfies(line, part) }
  }
}

pub fn Condition.matches(self, line: Line) -> Bool {
  claim result == satisfies(line, self)

  match self {
    :compare(comparison) => comparison.matches(line)
    :all_of(parts) => parts.all(part => part.matches(line))
    :any_of(parts) => parts.any(part => part.matches(line))
  }
}
