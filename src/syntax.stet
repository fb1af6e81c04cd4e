// Reads the condition language:
//
//     condition   = conjunction { "or" conjunction }
//     conjunction = term { "and" term }
//     term        = "(" condition ")" | field operator value
import scan { Scanner }
import ./condition { Comparison, Condition, Operator }
import ./line { Priority, Status }

// Keeps every function that walks a condition well within the stack.
const max_nesting = 200

const word_bytes =
  ascii_set_where(byte => byte is 'a'..='z' | 'A'..='Z' | '0'..='9' | '_' | '-' | '.' | '/')

// A symbol comes before any shorter one that it starts with.
const symbols: List<(Text, Operator)> = [
  ("!=", :not_equal),
  ("<=", :at_most),
  (">=", :at_least),
  ("=", :equal),
  ("<", :less),
  (">", :greater),
]

pub fn parse(text: Str) -> Condition {
  var input = scan.new(text)
  condition = parse_condition(edit input) catch TooDeep(_) {
    fail input.error("the parentheses are nested too deeply")
  }

  if input.skip_to_token() is not none { fail input.error(`expected "and", "or" or the end`) }
  condition
}

fn parse_condition(edit input: Scanner) -> Condition {
  max_depth max_nesting + 1

  var parts: List<Condition> = [parse_conjunction(edit input)]
  while input.eat_keyword("or", word_bytes) { parts.push(parse_conjunction(edit input)) }
  if parts.size == 1 { parts.remove(0) } else { :any_of(parts) }
}

fn parse_conjunction(edit input: Scanner) -> Condition {
  var parts: List<Condition> = [parse_term(edit input)]
  while input.eat_keyword("and", word_bytes) { parts.push(parse_term(edit input)) }
  if parts.size == 1 { parts.remove(0) } else { :all_of(parts) }
}

fn parse_term(edit input: Scanner) -> Condition {
  if not input.eat_token("(") { return :compare(parse_comparison(edit input)) }
  inner = parse_condition(edit input)
  if not input.eat_token(")") { fail input.error(`expected "and", "or" or ")"`) }
  inner
}

type Field = id | item | shelf | quantity | priority | status | picker

fn parse_comparison(edit input: Scanner) -> Comparison {
  field =
    parse_word(edit input, "id, item, shelf, quantity, priority, status or picker", Field.from_name)
  _ = input.skip_to_token()
  operator_at = input.offset()
  operator = parse_operator(edit input)
  match field {
    :id => :number(:id, operator, parse_number(edit input))
    :quantity => :number(:quantity, operator, parse_number(edit input))
    :item => :text(:item, operator, parse_text(edit input))
    :shelf => :text(:shelf, operator, parse_text(edit input))
    :picker => :text(:picker, operator, parse_text(edit input))
    :priority => {
      priority = parse_word(edit input, "low, normal, high or urgent", Priority.from_name)
      :number(:priority, operator, Int(priority))
    }
    :status => {
      if operator is not (:equal | :not_equal) {
        fail input.error_at(operator_at, "expected = or !=, since statuses have no order")
      }

      status = parse_word(edit input, "open, picked, short, canceled or taken", Status.from_name)
      :number(:status, operator, Int(status))
    }
  }
}

fn parse_operator(edit input: Scanner) -> Operator {
  for (symbol, operator) in symbols {
    if input.eat_token(symbol) { return operator }
  }

  fail input.error("expected =, !=, <, <=, > or >=")
}

fn parse_number(edit input: Scanner) -> Int {
  parse_word(edit input, "a whole number of at most 64 bits", word => word.to_int())
}

// A text is one plain word, or else in quotes of either kind. A doubled quote stands for itself.
fn parse_text(edit input: Scanner) -> Text {
  if input.eat_token("'") { return parse_quoted(edit input, "'") }
  if input.eat_token(`"`) { return parse_quoted(edit input, `"`) }
  word = input.eat_word(word_bytes)
  if word.is_empty() { fail input.error("expected a word, or a text in quotes") }
  word
}

fn parse_quoted(edit input: Scanner, quote: Str) -> Text {
  var text = ""
  loop {
    text.add(input.eat_until_text(quote))
    if not input.eat(quote) { fail input.error("expected a closing {quote}") }
    if not input.eat(quote) { return text }
    text.add(quote)
  }
}

fn parse_word<T: Plain>(edit input: Scanner, expected: Str, convert: fn(Str) -> T?) -> T {
  _ = input.skip_to_token()
  start = input.offset()
  convert(input.eat_word(word_bytes)) else fail input.error_at(start, "expected {expected}")
}
