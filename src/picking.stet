// The rules for handing lines to pickers, and for recording what they fetched.
import ./condition { Condition }
import ./line { Assignment, Fetched, Id, Label, Line, Pick, Quantity, Status }

pub type Count = Int where it >= 1, "has to be at least 1"

fn has_status(status: Status) -> Condition { :compare(:number(:status, :equal, Int(status))) }

// The lines that `take` chooses from.
pub fn available(filter: Condition) -> Condition { :all_of([has_status(:open), filter]) }

// The lines that `release` gives back.
pub fn taken_by(picker: Label) -> Condition {
  :all_of([has_status(:taken), :compare(:text(:picker, :equal, picker))])
}

// Keeps the most urgent of the lines that it's offered, so that memory goes by the count that was
// asked for, and not by how many lines are open.
pub type Shortlist { count: Count, least_urgent_first: Heap<Line> }

pub fn Shortlist.new(count: Count) -> Shortlist { Shortlist { count, least_urgent_first: Heap() } }

pub fn Shortlist.offer(edit self, line: Line) {
  @least_urgent_first.push(line, is_less_urgent)
  if @least_urgent_first.size > @count { @least_urgent_first.pop(is_less_urgent) }
}

// Returns the most urgent line first.
pub fn Shortlist.into_lines(take self) -> List<Line> {
  var lines = (take @least_urgent_first).into_list()
  lines.sort_with((first, second) => is_less_urgent(second, first))
  lines
}

fn is_less_urgent(line: Line, other: Line) -> Bool {
  if line.pick.priority == other.pick.priority { return line.id > other.id }
  Int(line.pick.priority) < Int(other.pick.priority)
}

pub fn give(edit line: Line, picker: Label) {
  line.pick.status = :taken
  line.assignment = Box.of(Assignment { picker, fetched: none })
}

// Records what a line's picker fetched, and returns how many are missing.
pub fn confirm(edit line: Line, picker: Label, fetched: Fetched) -> Int {
  if line.pick.status is not :taken { fail Mismatch.not_taken(line.id, line.pick.status) }
  if line.picker() != picker { fail Mismatch.other_picker(line.id, line.picker()) }
  if fetched > line.pick.quantity { fail Mismatch.too_many(line.id, line.pick.quantity) }

  missing = line.pick.quantity - fetched
  line.pick.status = if missing == 0 { :picked } else { :short }
  line.assignment = Box.of(Assignment { picker, fetched })
  missing
}

// The reasons to refuse a confirmation.
pub type Mismatch = not_taken(Id, Status) | other_picker(Id, Text) | too_many(Id, Quantity)

pub Mismatch is Shown {
  fn text(self) -> LogLine {
    match self {
      :not_taken(id, status) => "line {id} is {status.name}, not taken"
      :other_picker(id, picker) => "line {id} is taken by {picker}"
      :too_many(id, quantity) => "line {id} has a quantity of only {quantity}"
    }
  }
}

// What's still to be fetched after a short pick.
pub fn rest_of(short: Pick, shelf: Label, missing: Quantity) -> Pick {
  Pick { item: short.item, shelf, quantity: missing, priority: short.priority, status: :open }
}
