// A pick line: an instruction to fetch some quantity of an item from a shelf.
import bytes { Bytes }

pub type Id = Int where it >= 1
pub type Quantity = Int where it >= 1
pub type Fetched = Int where it >= 0, "can't be negative"
pub type Status = open | picked | short | canceled | taken

// A status that a line can be added with, or set to. Only `take` makes a line taken.
pub table GivenStatus | status: Status {
  open                | :open
  picked              | :picked
  short               | :short
  canceled            | :canceled
}

// Conditions compare priorities in the order that they're listed here.
pub type Priority = low | normal | high | urgent

// The name of an item, a shelf or a picker.
pub type Label = Text where is_label(it), "can't be empty or have control characters"

// A spreadsheet often begins its export with this invisible character.
pub const byte_order_mark = "\u{feff}"

// A label with a mark looks like one without, but doesn't match it. Lines from before pins may
// still have one.
pub fn has_mark(text: Str) -> Bool { text.contains(byte_order_mark) }

// An item or a shelf for a new line.
pub type GivenLabel = Label where not has_mark(it), "can't have a byte-order mark (U+FEFF)"

pub data Pick { item: Label, shelf: Label, quantity: Quantity, priority: Priority, status: Status }

pub spec fn is_unmarked(pick: Pick) -> Bool { not has_mark(pick.item) and not has_mark(pick.shelf) }

// A pick that has been given its place in the history.
pub data Line {
  id: Id,
  pick: Pick,
  assignment: Box<Assignment>? = none,  // boxed, since larger lines slow down every scan
}

// Who took a line, and how many they fetched once they've confirmed it.
pub data Assignment { picker: Label, fetched: Fetched? }

// Some lines, as they're written to a file.
pub data Batch { lines: List<Line> }
pub Batch is Bytes { is_saved = true }

// A tab or a line break in a label could pass for another column or row of a query's answer.
pub fn is_label(text: Str) -> Bool {
  not text.is_empty() and not text.chars.any(char => char < ' ' or char.is_unsafe_to_print())
}

// The picker's name, which is empty if it has none.
pub fn Line.picker(self) -> Str { @assignment?.picker else "" }

// The line as a query prints it.
pub fn Line.row(self) -> Text {
  Pick { item, shelf, quantity, priority, status } = @pick
  "{@id}\t{item}\t{shelf}\t{quantity}\t{priority.name}\t{status.name}"
}

// The line as `query --long` prints it.
pub fn Line.long_row(self) -> Text {
  fetched = if @assignment?.fetched is some(count) { "{count}" } else { "" }
  "{@row()}\t{@picker()}\t{fetched}"
}

// Where the status changes, the picker and the fetched count are emptied.
pub spec fn with_status(line: Line, status: Status) -> Line {
  if line.pick.status == status { return line }
  Line { id: line.id, pick: Pick { ..line.pick, status }, assignment: none }
}

pub fn Line.set_status(edit self, given: GivenStatus) {
  claim self == with_status(old self, given.status)

  if @pick.status == given.status { return }
  @pick.status = given.status
  @assignment = none
}
