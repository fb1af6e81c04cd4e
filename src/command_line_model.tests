// Runs the real main, and compares what it prints with a plain list of rows, over drawn lines and
// conditions. store_model.tests calls the store directly instead, with a few fixed conditions.
//
// A condition is drawn as its text together with a meaning that shares no code with the program.
// So it's checked on its whole way: parsed, saved as a predicate, read back and answered.
import random { Rng }
import server/scenarios { power_loss, run_command }
import ./aisle
import ./helpers { on_machine, picks }

// Each field's values, in rising order. A row or a comparison holds a position in one of these,
// except for a quantity, since the rest of a short pick can have any.
const items: List<Text> = ["5\" nail", "A-1", "A-10", "A-2", "Bolt", "bolt", "it's", "or", "écrou"]

const shelves: List<Text> = [
  "5\" bin", "A-1", "A-02", "A-2", "A-2/9", "A-02/10", "A-10", "Bay", "bay", "it's", "or", "étage",
]

const pickers: List<Text> = ["", "Ann", "ann", "o'neil"]
const quantities: List<Int> = [1, 2, 3, 9, 10, 4294967297, 9223372036854775807]
const priorities: List<Text> = ["low", "normal", "high", "urgent"]
const statuses: List<Text> = ["open", "picked", "short", "canceled", "taken"]

const open = 0
const picked = 1
const short = 2
const taken = 4

type Field = id | item | shelf | quantity | priority | status | picker

data Row {
  id: Int,
  item: Int,
  shelf: Int,
  quantity: Int,
  priority: Int,
  status: Int,
  picker: Int = 0,
  fetched: Text = "",
}

fn Row.draw(edit rng: Rng, id: Int) -> Row {
  Row {
    id,
    item: rng.below(items.size),
    shelf: rng.below(shelves.size),
    quantity: quantities[rng.below(quantities.size)],
    priority: rng.below(priorities.size),
    status: if rng.below(2) == 0 { open } else { rng.below(taken) },
  }
}

fn Row.columns(self) -> Text {
  place = "{items[@item]}\t{shelves[@shelf]}"
  "{place}\t{@quantity}\t{priorities[@priority]}\t{statuses[@status]}"
}

fn Row.set_status(edit self, status: Int) {
  if status != @status { self = Row { ..self, status, picker: 0, fetched: "" } }
}

type Rule = compare(Field, Text, Int) | both(List<Rule>) | either(List<Rule>)

const operators: List<Text> = ["=", "!=", "<", "<=", ">", ">="]

fn Rule.draw(edit rng: Rng, depth: Int) -> Rule {
  if depth > 0 and rng.below(3) > 0 {
    parts = List.filled_by(2 + rng.below(2), _ => Rule.draw(edit rng, depth - 1))
    return if rng.below(2) == 0 { :both(parts) } else { :either(parts) }
  }

  field = Field.all[rng.below(Field.all.size)]
  operator = operators[rng.below(if field is :status { 2 } else { operators.size })]
  var row = Row.draw(edit rng, rng.below(20) - 1)
  row.status = rng.below(statuses.size)
  row.picker = rng.below(pickers.size)
  :compare(field, operator, row.value_of(field))
}

fn Row.value_of(self, field: Field) -> Int {
  match field {
    :id => @id
    :item => @item
    :shelf => @shelf
    :quantity => @quantity
    :priority => @priority
    :status => @status
    :picker => @picker
  }
}

fn Rule.accepts(self, row: Row) -> Bool {
  match self {
    :both(parts) => parts.all(part => part.accepts(row))
    :either(parts) => parts.any(part => part.accepts(row))
    :compare(field, operator, value) => {
      found = row.value_of(field)
      match operator {
        "=" => found == value
        "!=" => found != value
        "<" => found < value
        "<=" => found <= value
        ">" => found > value
        else => found >= value
      }
    }
  }
}

// Varies the spaces, the quotes and the parentheses that aren't needed.
fn Rule.write(self, edit rng: Rng, is_in_conjunction: Bool = false) -> Text {
  space = " ".repeat(rng.below(2))
  text = match self {
    :both(parts) => parts.map(part => part.write(edit rng, true)).join(" and ")
    :either(parts) => parts.map(part => part.write(edit rng)).join(" or ")
    :compare(field, operator, value) =>
      "{field.name}{space}{operator}{space}{write_value(edit rng, field, value)}"
  }

  needs_parentheses = is_in_conjunction and self is :either(_)
  if needs_parentheses or rng.below(5) == 0 { "({space}{text}{space})" } else { text }
}

fn write_value(edit rng: Rng, field: Field, value: Int) -> Text {
  match field {
    :id | :quantity => "{value}"
    :priority => priorities[value]
    :status => statuses[value]
    :item | :shelf | :picker => {
      label = match field {
        :item => items[value]
        :shelf => shelves[value]
        else => pickers[value]
      }

      is_word = label.bytes.all(byte => byte.is_letter() or byte.is_digit() or byte == '-')
      if is_word and not label.is_empty() and rng.below(2) == 0 { return label }
      quote: Str = if rng.below(2) == 0 { "'" } else { `"` }
      "{quote}{label.replace(quote, quote.repeat(2))}{quote}"
    }
  }
}

fn as_argument(text: Str) -> Text { "'{text.replace("'", `'"'"'`)}'" }

data Declared { name: Text, rule: Rule, source: Text }
data Model { rows: List<Row> = [], indexes: List<Declared> = [], names_used: Int = 0 }

fn Model.add_rows(edit self, edit rng: Rng) {
  rows = List.filled_by(1 + rng.below(6), at => Row.draw(edit rng, @rows.size + at + 1))
  expect picks("add-all", rows.map(row => "{row.columns()}\n").join(""))
    == "added lines {@rows.size + 1} to {@rows.size + rows.size}\n"
  @rows.append(rows)
}

fn Model.set_status(edit self, edit rng: Rng) {
  ids = List.filled_by(1 + rng.below(4), _ => 1 + rng.below(@rows.size))
  status = rng.below(taken)
  _ = picks("set-status {statuses[status]} {ids.map(id => "{id}").join(" ")}")
  for id in ids { @rows[id - 1].set_status(status) }
}

fn draw_picker(edit rng: Rng) -> Int { 1 + rng.below(pickers.size - 1) }

fn Model.take_lines(edit self, edit rng: Rng) {
  (picker, count) = (draw_picker(edit rng), 1 + rng.below(4))
  filter = Rule.draw(edit rng, 1)
  source = filter.write(edit rng)
  scan: Str = if rng.below(3) == 0 { "--scan" } else { "" }
  query = picks("query {as_argument("status = open and ({source})")} {scan}")
  method = query.cut_text(" matched, ").1 else panic("the query has no report")

  var chosen = List<Text>()
  for priority in reverse 0..priorities.size {
    for edit row in @rows {
      is_wanted = row.priority == priority and row.status == open and filter.accepts(row)
      if is_wanted and chosen.size < count {
        row = Row { ..row, status: taken, picker }
        chosen.push("{row.id}\t{row.columns()}\n")
      }
    }
  }

  expect picks("take {as_argument(pickers[picker])} {as_argument(source)} --count {count} {scan}")
    == "{chosen.join("")}# {chosen.size} taken, {method}"
}

// It's usually for a taken line, and from that line's picker.
fn Model.confirm(edit self, edit rng: Rng) {
  candidates = @rows.filter(row => row.status == taken or rng.below(8) == 0)
  row = rng.choice(candidates) else return
  picker = if row.picker > 0 and rng.below(5) > 0 { row.picker } else { draw_picker(edit rng) }
  fetched = [0, 1, 2, row.quantity - 1, row.quantity][rng.below(5)]
  (has_rest, shelf) = (rng.below(3) > 0, rng.below(shelves.size))
  option = if has_rest { "--rest {as_argument(shelves[shelf])}" } else { "" }
  command = "confirm {as_argument(pickers[picker])} {row.id} {fetched} {option}"
  if row.status != taken or row.picker != picker or fetched > row.quantity {
    expect run_command("db {command}").exit_code == 1
    return
  }

  quantity = row.quantity - fetched
  status = if quantity == 0 { picked } else { short }
  @rows[row.id - 1] = Row { ..row, status, fetched: "{fetched}" }
  var outcome = if status == picked { "picked" } else { "short by {quantity}" }
  if status == short and has_rest {
    @rows.push(Row { ..row, id: @rows.size + 1, shelf, quantity, status: open, picker: 0 })
    outcome.add(", added line {@rows.size}")
  }

  expect picks(command) == "line {row.id} {outcome}\n"
}

fn Model.release(edit self, edit rng: Rng) {
  picker = draw_picker(edit rng)
  ids = @rows.filter(row => row.status == taken and row.picker == picker).map(row => row.id)
  for id in ids { @rows[id - 1].set_status(open) }
  expect picks("release {as_argument(pickers[picker])}")
    == "released {ids.size.with_noun("line", "lines")}\n"
}

fn Model.create_index(edit self, edit rng: Rng) {
  rule = Rule.draw(edit rng, 2)
  index = Declared { name: "index-{@names_used}", rule, source: rule.write(edit rng) }
  _ = picks("create-index {index.name} {as_argument(index.source)}")
  @names_used += 1
  @indexes.push(index)
}

fn Model.drop_index(edit self, edit rng: Rng) {
  if @indexes.is_empty() { return }
  _ = picks("drop-index {@indexes.remove(rng.below(@indexes.size)).name}")
}

// Returns whether the query used an index.
fn Model.compare_query(self, edit rng: Rng, filter: Rule) -> Bool {
  rows = @rows.filter(row => filter.accepts(row)).map(row => "{row.id}\t{row.columns()}\n")
  answer = "{rows.join("")}# {rows.size} matched,"
  command = "query {as_argument(filter.write(edit rng))}"
  scanned = "{answer} scanned everything\n"
  expect picks("{command} --scan") == scanned

  printed = picks(command)
  if printed == scanned { return false }
  expect @indexes.any(index => printed == "{answer} used index {index.name}\n")
  true
}

fn Model.compare(self, edit rng: Rng) {
  listing = @indexes.map(index => {
    "{index.name}\t{@rows.count(row => index.rule.accepts(row))}\t{index.source}\n"
  })

  expect picks("indexes") == listing.join("")
  _ = picks("verify")
  rows = @rows.map(row => "{row.id}\t{row.columns()}\t{pickers[row.picker]}\t{row.fetched}\n")
  expect picks("query --long --scan")
    == "{rows.join("")}# {rows.size} matched, scanned everything\n"
  _ = @compare_query(edit rng, Rule.draw(edit rng, 3))
  if rng.choice(@indexes) is some(index) {
    expect @compare_query(edit rng, index.rule)
    expect @compare_query(edit rng, :both([Rule.draw(edit rng, 1), index.rule]))
  }
}

test "the commands agree with a plain list, for any lines and conditions" (seed: u64)
    with scenarios {
  set_time_limit(120s)
  on_machine(() => {
    var rng = random.new(seed), model = Model {}
    _ = picks("init --page-lines {1 + rng.below(8)}")
    for _ in 0..rng.below(12) { model.create_index(edit rng) }
    model.add_rows(edit rng)
    for _ in 0..20 {
      match rng.below(18) {
        0..=2 => model.add_rows(edit rng)
        3..=5 => model.set_status(edit rng)
        6 => model.create_index(edit rng)
        7 => model.drop_index(edit rng)
        8..=11 => model.take_lines(edit rng)
        12..=15 => model.confirm(edit rng)
        16 => model.release(edit rng)
        else => power_loss()
      }

      model.compare(edit rng)
    }
  })
}

test "the model's values are in the order that the README gives" {
  expect items.is_sorted() and pickers.is_sorted() and quantities.is_sorted()
  for at in 1..shelves.size { expect aisle.is_before(shelves[at - 1], shelves[at]) }
}
