fn id_is(id: Int) -> Condition { :compare(:number(:id, :equal, id)) }
fn item_is(item: Str) -> Condition { :compare(:text(:item, :equal, item)) }

fn complaint(text: Str) -> Text {
  _ = parse(text) catch e { return "{e.column}: {e.message}" }
  "accepted"
}

test "every field and every operator is read" {
  expect parse("id>=-3") == :compare(:number(:id, :at_least, -3))
  expect parse("quantity <= 10") == :compare(:number(:quantity, :at_most, 10))
  expect parse("priority > normal") == :compare(:number(:priority, :greater, 1))
  expect parse("status != canceled") == :compare(:number(:status, :not_equal, 3))
  expect parse(" shelf < A-01/2 ") == :compare(:text(:shelf, :less, "A-01/2"))
  expect parse("status = taken") == :compare(:number(:status, :equal, 4))
  expect parse("picker != ''") == :compare(:text(:picker, :not_equal, ""))
  expect parse("item = or") == item_is("or")
}

test "and binds more tightly than or, unless there are parentheses" {
  expect parse("id = 1 or id = 2 and id = 3") == :any_of([id_is(1), :all_of([id_is(2), id_is(3)])])
  expect parse("(id = 1 or id = 2) and id = 3")
    == :all_of([:any_of([id_is(1), id_is(2)]), id_is(3)])
}

test "any text can be written in quotes" (text: Text) {
  quote: Str = each("'", `"`)
  expect parse("item = {quote}{text.replace(quote, quote.repeat(2))}{quote}") == item_is(text)
}

test "a mistake is reported with its column" {
  expect complaint("") == "1: expected id, item, shelf, quantity, priority, status or picker"
  expect complaint("id = 1 and color = red")
    == "12: expected id, item, shelf, quantity, priority, status or picker"
  expect complaint("fetched = 1") == complaint("")
  expect complaint("id 1") == "4: expected =, !=, <, <=, > or >="
  expect complaint("id = 9223372036854775808") == "6: expected a whole number of at most 64 bits"
  expect complaint("status = done") == "10: expected open, picked, short, canceled or taken"
  expect complaint("status < open") == "8: expected = or !=, since statuses have no order"
  expect complaint("priority = 2") == "12: expected low, normal, high or urgent"
  expect complaint("item =") == "7: expected a word, or a text in quotes"
  expect complaint("item = 'it''s") == "14: expected a closing '"
  expect complaint("(id = 1") == `8: expected "and", "or" or ")"`
  expect complaint("id = 1 android = 2") == `8: expected "and", "or" or the end`
}

test "parentheses nest 200 deep, and no more" {
  expect parse("{"(".repeat(200)}id = 1{")".repeat(200)}") == id_is(1)
  expect complaint("(".repeat(201)) == "202: the parentheses are nested too deeply"
}

test "no text makes the parser panic" (text: Text) {
  _ = complaint("{each("", "item =", "(id = 1 ")}{text}")
}
