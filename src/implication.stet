// Decides whether a filter implies a predicate, by reasoning in cases.
//
// A case is a list of facts about a line, such as `quantity > 5`. It's settled if its facts make
// the predicate true or the filter false. Otherwise some comparison is still undecided, and the
// case is split in three: that field is below, equal to or above that value.
import ./condition { Comparison, Condition, Operator, satisfies }
import ./line { Line, Priority, Status }

// After this many cases the search gives up, which only costs a scan.
const max_cases = 5_000

const facts_of_every_line: List<Comparison> = [
  :number(:id, :at_least, 1),
  :number(:quantity, :at_least, 1),
  :number(:priority, :at_least, 0),
  :number(:priority, :less, Priority.all.size),
  :number(:status, :at_least, 0),
  :number(:status, :less, Status.all.size),
  :text(:picker, :at_least, ""),
]

// False means "not proved": the filter doesn't imply the predicate, or there were too many cases.
pub fn implies(filter: Condition, predicate: Condition) -> Bool {
  // No line that could ever exist matches the filter and not the predicate.
  claim if result {
    every line: Line {
      if satisfies(line, filter) { satisfies(line, predicate) }
    }
  }

  // A filter that repeats the predicate is accepted, however large that is.
  claim if filter == predicate { result }
  claim if filter is :all_of(parts) and parts.has(predicate) { result }

  if filter == predicate or (filter is :all_of(parts) and parts.has(predicate)) { return true }
  var cases_left: Size = max_cases
  implies_given(facts_of_every_line, filter, predicate, edit cases_left)
}

spec fn fits(line: Line, facts: [Comparison]) -> Bool {
  every fact in facts { fact.matches(line) }
}

fn implies_given(
  facts: [Comparison],
  filter: Condition,
  predicate: Condition,
  edit cases_left: Size,
) -> Bool {
  claim if result {
    every line: Line {
      if fits(line, facts) and satisfies(line, filter) { satisfies(line, predicate) }
    }
  }

  if cases_left == 0 { return false }
  cases_left -= 1

  undecided = match (judge(filter, facts), judge(predicate, facts)) {
    (:no, _) | (_, :yes) => return true
    (:yes, :no) => return false
    (_, :depends_on(comparison)) => comparison
    (:depends_on(comparison), :no) => comparison
  }

  for operator in [Operator.less, :equal, :greater] {
    assumed = with_operator(undecided, operator)
    if facts.any(fact => excludes(fact, assumed)) { continue }
    if not implies_given(narrowed(facts, assumed), filter, predicate, edit cases_left) {
      return false
    }
  }

  true
}

// Adds a fact, and drops those that follow from it, so that no field has more than two.
fn narrowed(facts: [Comparison], assumed: Comparison) -> List<Comparison> {
  claim every line: Line {
    if fits(line, facts) and assumed.matches(line) { fits(line, result) }
  }

  var kept = facts.filter(fact => not excludes(assumed, negated(fact)))
  kept.push(assumed)
  kept
}

// Whether a condition holds for the lines that fit some facts.
type Verdict = yes | no | depends_on(Comparison)

fn judge(condition: Condition, facts: [Comparison]) -> Verdict {
  claim if result is :yes {
    every line: Line {
      if fits(line, facts) { satisfies(line, condition) }
    }
  }

  claim if result is :no {
    every line: Line {
      if fits(line, facts) { not satisfies(line, condition) }
    }
  }

  match condition {
    :compare(comparison) => {
      if facts.any(fact => excludes(fact, comparison)) { return :no }
      opposite = negated(comparison)
      if facts.any(fact => excludes(fact, opposite)) { :yes } else { :depends_on(comparison) }
    }
    :all_of(parts) => {
      var verdict = Verdict.yes
      for part in parts {
        of_part = judge(part, facts)
        if of_part is :no { return :no }
        if verdict is :yes { verdict = of_part }
      }

      verdict
    }
    :any_of(parts) => {
      var verdict = Verdict.no
      for part in parts {
        of_part = judge(part, facts)
        if of_part is :yes { return :yes }
        if verdict is :no { verdict = of_part }
      }

      verdict
    }
  }
}

fn excludes(first: Comparison, second: Comparison) -> Bool {
  claim if result {
    every line: Line { not (first.matches(line) and second.matches(line)) }
  }

  match (first, second) {
    (:number(field, left, a), :number(other, right, b)) if field == other => {
      if a == b { return not overlap_at_one_value(left, right) }
      if a < b { not overlap(left, right, a + 1 < b) } else { not overlap(right, left, b + 1 < a) }
    }
    (:text(field, left, a), :text(other, right, b)) if field == other => {
      if a == b { return not overlap_at_one_value(left, right) }
      (low, high) = if field.is_before(a, b) { (left, right) } else { (right, left) }
      not overlap(low, high, true)
    }
    else => false
  }
}

fn overlap_at_one_value(left: Operator, right: Operator) -> Bool {
  (left.below and right.below) or (left.same and right.same) or (left.above and right.above)
}

// Whether a field can pass `low` against one value and `high` against a greater one. `has_gap` says
// whether anything may lie between the two values.
fn overlap(low: Operator, high: Operator, has_gap: Bool) -> Bool {
  ((low.below or low.same) and high.below)
    or (low.above and (high.same or high.above))
    or (has_gap and low.above and high.below)
}

table opposite_of(operator: Operator) -> Operator {
  :equal     => :not_equal
  :not_equal => :equal
  :less      => :at_least
  :at_least  => :less
  :greater   => :at_most
  :at_most   => :greater
}

fn negated(comparison: Comparison) -> Comparison {
  claim every line: Line { result.matches(line) != comparison.matches(line) }

  match comparison {
    :number(_, operator, _) | :text(_, operator, _) =>
      with_operator(comparison, opposite_of(operator))
  }
}

fn with_operator(comparison: Comparison, operator: Operator) -> Comparison {
  match comparison {
    :number(field, _, value) => :number(field, operator, value)
    :text(field, _, value) => :text(field, operator, value)
  }
}
