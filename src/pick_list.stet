// Reads a list of picks. Each row has an item, a shelf and a quantity, and then maybe a priority
// and a status, with tabs between them. It ends with LF or CRLF. Any row may begin with byte-order
// marks, as it does when exports are joined.
import streams
import system
import ./line {
  GivenStatus, Label, Pick, Priority, Quantity, byte_order_mark, has_mark, is_unmarked,
}

pub table Problem | message: LogLine {
  cut_short       | "it doesn't end with a line break, so the input may have been cut short"
  not_utf8        | "it isn't UTF-8"
  columns         | "expected 3 to 5 columns, with tabs between them"
  bad_label       | "an item or a shelf can't be empty or have control characters"
  stray_mark      | "an item or a shelf can't have a byte-order mark (U+FEFF)"
  bad_quantity    | "the quantity has to be a whole number from 1 up, of at most 64 bits"
  bad_priority    | "the priority has to be low, normal, high or urgent"
  bad_status      | "the status has to be open, picked, short or canceled"
}

pub data BadRow { number: Int, problem: Problem }

// `next_chunk` returns the list a piece at a time, and then none.
pub fn read<E>(next_chunk: fn() -> List<u8>? fails E) -> List<Pick> {
  claim if succeeds {
    every pick in result { pick.status is not :taken and is_unmarked(pick) }
  }

  var rows = streams.LineReader(system.no_limit), picks = List<Pick>()
  while rows.next(() => next_chunk()) catch streams.LineTooLong(_) { panic("there's no limit") } {
    number = rows.number
    if not rows.line_with_ending().ends_with("\n") { fail BadRow { number, problem: :cut_short } }
    var row = rows.line()
    while row.strip_prefix(byte_order_mark) is some(rest) { row = rest }
    picks.push(parse_row(row) catch problem { fail BadRow { number, problem } })
  }

  picks
}

fn parse_row(row: [u8]) -> Pick {
  text = row.utf8() else fail Problem.not_utf8
  columns = text.split('\t').list()
  if not (3 <= columns.size <= 5) { fail Problem.columns }
  if has_mark(columns[0]) or has_mark(columns[1]) { fail Problem.stray_mark }
  quantity = columns[2].to_int() else fail Problem.bad_quantity
  given = GivenStatus.from_name(columns.get(4) else "open")
  Pick {
    item: Label.of(columns[0]) else fail Problem.bad_label,
    shelf: Label.of(columns[1]) else fail Problem.bad_label,
    quantity: Quantity.of(quantity) else fail Problem.bad_quantity,
    priority: Priority.from_name(columns.get(3) else "normal") else fail Problem.bad_priority,
    status: given?.status else fail Problem.bad_status,
  }
}

test "the last two columns are optional" {
  pick = Pick { item: "M8 bolt", shelf: "A-1", quantity: 5, priority: :normal, status: :open }
  expect parse_row("M8 bolt\tA-1\t5") == pick
  expect parse_row("M8 bolt\tA-1\t5\tlow\tshort") == Pick { ..pick, priority: :low, status: :short }
}

test "each kind of mistake is refused" {
  expect parse_row([0xff]) fails :not_utf8
  expect parse_row(each("", "a b 1", "a\tb\t1\tlow\topen\tx")) fails :columns
  expect parse_row(each("\tb\t1", "a\t\u{7}\t1")) fails :bad_label
  expect parse_row(each("a\u{feff}\tb\t1", "a\t\u{feff}b\t1")) fails :stray_mark
  expect parse_row("a\tb\t{each("0", "-1", "1.5", "9223372036854775808")}") fails :bad_quantity
  expect parse_row("a\tb\t1\t") fails :bad_priority
  expect parse_row("a\tb\t1\tlow\t{each("done", "taken")}") fails :bad_status
}
