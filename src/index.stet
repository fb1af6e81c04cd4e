// Partial indexes: what one holds, and when a query may use it.
//
// An index has pages of its own, each with a copy of the qualifying lines of one page of the
// history. So a query that uses it reads none of the history. Like the history, it's as old as the
// last checkpoint, and is brought up to date from the log as it's read.
import ./condition { Condition, satisfies }
import ./implication { implies }
import ./line { Label, Line }
import ./manifest { Pages, count_lines }
import ./syntax

pub data Index {
  name: Label,
  predicate: Predicate,
  pages: Pages,
  // false if it's from before aisle order, and so was built with shelves in byte order
  has_aisle_order: Bool = false,
}

pub fn Index.new(name: Label, predicate: Predicate) -> Index {
  claim not result.is_outdated()

  Index { name, predicate, pages: Map(), has_aisle_order: true }
}

// Its predicate meant something else when it was built, so its pages may have the wrong lines.
pub fn Index.is_outdated(self) -> Bool {
  not @has_aisle_order and @predicate.condition.uses_shelf_order()
}

// A condition that's saved and shown as the operator wrote it.
pub type Predicate { source: Text, pub readonly condition: Condition }

pub fn Predicate.new(source: Str) -> Predicate {
  Predicate { source, condition: syntax.parse(source) }
}

pub Predicate is Shown, FromText {
  fn text(self) -> Text { @source }
  fn read(source: Str) -> Predicate? {
    Predicate(source) catch _ { return none }
  }
}

// Returns what an index holds of one page of the history.
pub fn entries(lines: [Line], predicate: Condition) -> List<Line> {
  claim result == lines.filter(line => satisfies(line, predicate))

  lines.filter(line => predicate.matches(line))
}

// Every line that could match the filter belongs in the index.
pub spec fn covers(index: Index, filter: Condition) -> Bool {
  every line: Line {
    if satisfies(line, filter) { satisfies(line, index.predicate.condition) }
  }
}

// Returns the smallest index that's sure to cover the filter, and the oldest of those that tie.
pub fn choose(indexes: [Index], filter: Condition) -> Index? {
  claim if result is some(chosen) { covers(chosen, filter) and not chosen.is_outdated() }
  claim if result is some(chosen) {
    any index in indexes { identical(index, chosen) }
  }

  claim if result is none {
    every index in indexes {
      index.is_outdated() or not implies(filter, index.predicate.condition)
    }
  }

  usable =
    indexes.filter(index => not index.is_outdated() and implies(filter, index.predicate.condition))
  usable.min_by(index => count_lines(index.pages))
}
