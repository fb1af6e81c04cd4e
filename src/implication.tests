import random
import ./line { Assignment, Label, Pick }
import ./samples { bolt }
import ./syntax { parse }

fn covers(filter: Str, predicate: Str) -> Bool { implies(parse(filter), parse(predicate)) }

test "a narrower filter implies a wider predicate" {
  expect covers("priority = high and status = open", "status = open and priority >= high")
  expect covers("status = open", "status = open or status = short")
  expect covers("status = open or status = short", "status != picked")
  expect covers("quantity > 10", "quantity >= 5")
  expect covers("shelf = A-17", "shelf >= A and shelf < B")
}

test "a filter that lets in one other line doesn't" {
  expect not covers("status = open", "status = open and priority >= high")
  expect not covers("status = open or priority = high", "status = open")
  expect not covers("status != picked", "status = open or status = short")
  expect not covers("quantity >= 5", "quantity > 5")
  expect not covers("id > 5", "quantity > 5")
  expect not covers("item = A", "shelf = A")
  expect not covers("shelf > A", "shelf >= B")
  expect not implies(Condition.anything(), parse("status = open"))
}

test "a range of shelves is in the aisle's order, and any other text's is in byte order" {
  zone = "shelf >= A-2 and shelf <= A-10"
  expect covers("shelf = A-9", zone) and covers("shelf > A-2/9 and shelf < A-3", zone)
  expect not covers("shelf = A-02", zone) and not covers(zone, "item = bolt")
  expect covers("shelf < A-9", "shelf < A-10") and not covers("shelf < A-10", "shelf < A-9")
  expect not covers("shelf = A-02", "shelf = A-2")

  field: Str = each("item", "picker")
  expect covers("{field} < A-10", "{field} < A-9") and not covers("{field} < A-9", "{field} < A-10")
}

test "it knows which values a field can have" {
  unfinished = "status != picked and status != short and status != canceled"
  expect not covers(unfinished, "status = open")
  expect covers(unfinished, "status = open or status = taken")
  expect covers("{unfinished} and status != taken", "status = open")
  expect covers("picker != ''", "picker > ''") and covers("picker <= ''", "picker = ''")
  expect covers("priority > normal", "priority = high or priority = urgent")
  expect covers("quantity > 3 and quantity < 5", "quantity = 4")
  expect covers("quantity < 2", "quantity = 1")
  expect implies(Condition.anything(), parse("quantity < 7 or quantity >= 7"))
}

test "it sees through a different arrangement" {
  factored = "status = open and (item = a or quantity > 9)"
  expanded = "quantity >= 10 and status = open or status = open and item = a"
  expect covers(factored, expanded) and covers(expanded, factored)
}

test "a filter that nothing matches implies anything" {
  expect covers("status = open and status = picked", "item = bolt")
}

test "the largest and smallest numbers don't overflow" {
  (least, most) = (Int.min_value(), Int.max_value())
  expect covers("id = {most}", "id > {least} and id > {most - 1}")
  expect not covers("id > {least}", "id < {most}")
}

fn one_of(field: Str, count: Int) -> Text {
  "({List.filled_by(count, at => "{field} = {2 * at + 1}").join(" or ")})"
}

test "it gives up on too many cases, unless the filter repeats the predicate" {
  expect covers(one_of("id", 200), one_of("id", 201))

  wide = "{one_of("id", 20)} and {one_of("quantity", 20)} and {one_of("item", 20)}"
  expect not covers("{wide} and status = open", "({wide} and status = open) or shelf = A")
  expect covers(wide, wide) and covers("({wide}) and status = open", wide)
}

// Conditions from a world so small that every kind of line in it can be tried.
fn random_condition(edit rng: random.Rng, depth: Int) -> Condition {
  if depth > 0 and rng.below(4) > 0 {
    parts = List.filled_by(2, _ => random_condition(edit rng, depth - 1))
    return if rng.below(2) == 0 { :all_of(parts) } else { :any_of(parts) }
  }

  operator = Operator.all[rng.below(6)]
  :compare(match rng.below(4) {
    0 => :number(:quantity, operator, rng.below(5))
    1 => :number(:status, operator, rng.below(5))
    2 => :text(:picker, operator, if rng.below(2) == 0 { "" } else { "B" })
    else => :text(:shelf, operator, if rng.below(2) == 0 { "A-2" } else { "A-10" })
  })
}

fn holds_for_each_kind_of_line(filter: Condition, predicate: Condition) -> Bool {
  for quantity in 1..=5 {
    for status in Status.all {
      for shelf in ["A-02", "A-2", "A-9", "A-10", "A-100"] {
        pick = Pick { ..bolt, shelf, quantity, priority: :low, status }
        for name in ["", "A", "B", "C"] {
          assignment = Label.of(name).map(picker => Box.of(Assignment { picker, fetched: none }))
          line = Line { id: 1, pick, assignment }
          if filter.matches(line) and not predicate.matches(line) { return false }
        }
      }
    }
  }

  true
}

test "on small conditions it finds every implication, and no others" (seed: u64) {
  var rng = random.new(seed)
  for _ in 0..30 {
    filter = random_condition(edit rng, 3)
    predicate = random_condition(edit rng, 3)
    expect implies(filter, predicate) == holds_for_each_kind_of_line(filter, predicate)
  }
}
