// A pick line: an instruction to fetch some quantity of an item from a shelf.
import bytes { Bytes }

pub type Id = Int where it >= 1
pub type Quantity = Int where it >= 1
pub type Status = open | picked | short | canceled

// Conditions compare priorities in the order that they're listed here.
pub type Priority = low | normal | high | urgent

// The name of an item or a shelf.
pub type Label = Text where is_label(it), "can't be empty or have control characters"

pub data Pick { item: Label, shelf: Label, quantity: Quantity, priority: Priority, status: Status }

// A pick that has been given its place in the history.
pub data Line { id: Id, pick: Pick }

// Some lines, as they're written to a file.
pub data Batch { lines: List<Line> }
pub Batch is Bytes { is_saved = true }

// A tab or a line break in a label could pass for another column or row of a query's answer.
pub fn is_label(text: Str) -> Bool {
  not text.is_empty() and not text.chars.any(char => char < ' ' or char.is_unsafe_to_print())
}

// The line as a query prints it.
pub fn Line.row(self) -> Text {
  Pick { item, shelf, quantity, priority, status } = @pick
  "{@id}\t{item}\t{shelf}\t{quantity}\t{priority.name}\t{status.name}"
}

test "a label is any text that's safe in one column" {
  expect is_label(each("bolt", "M8 bolt, 5\"", "écrou"))
  expect not is_label(each("", "a\tb", "a\nb", "a\r", "\u{1b}[2J"))
}

test "a row has each field in its own column" {
  pick = Pick { item: "M8 bolt", shelf: "A-1", quantity: 5, priority: :high, status: :open }
  expect Line { id: 7, pick }.row() == "7\tM8 bolt\tA-1\t5\thigh\topen"
}
