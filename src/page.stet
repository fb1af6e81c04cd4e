// A page is the stored lines of one range of ids. The log may hold newer states of some of them,
// and lines that the page doesn't have yet.
import ./condition { Condition, satisfies }
import ./line { Id, Line }

// The latest state of each of a page's lines that's in the log.
pub type Changes = Map<Id, Line>

spec fn is_keyed_by_id(changes: Changes) -> Bool {
  every id, line in changes { line.id == id }
}

// The ids rise, so none is repeated.
pub spec fn is_in_order(lines: [Line]) -> Bool {
  every later in 0..lines.size {
    every earlier in 0..later { lines[earlier].id < lines[later].id }
  }
}

spec fn is_current(line: Line, stored: [Line], changes: Changes) -> Bool {
  changes.values().has(line) or (stored.has(line) and not changes.has(line.id))
}

// Returns a page's current lines that match the filter.
pub fn select(stored: [Line], changes: Changes, filter: Condition) -> List<Line> {
  claim every line: Line {
    result.has(line) == (is_current(line, stored, changes) and satisfies(line, filter))
  }

  claim every at in 1..result.size { result[at - 1].id <= result[at].id }
  claim if is_in_order(stored) and is_keyed_by_id(changes) { is_in_order(result) }

  unchanged = stored.filter(line => filter.matches(line) and not changes.has(line.id))
  with_changed_matches(unchanged, changes, filter)
}

fn with_changed_matches(take lines: List<Line>, changes: Changes, filter: Condition) -> List<Line> {
  claim if is_in_order(old lines)
      and is_keyed_by_id(changes)
      and every line in old lines { not changes.has(line.id) } {
    is_in_order(result)
  }

  lines.append(changes.values().filter(line => filter.matches(line)))
  lines.sort_by(line => line.id)
  lines
}
