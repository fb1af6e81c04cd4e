// The rules for handing lines to pickers.
import ./condition { Condition }
import ./line { Assignment, Label, Line, Status }

pub type Count = Int where it >= 1, "has to be at least 1"

fn has_status(status: Status) -> Condition { :compare(:number(:status, :equal, Int(status))) }

// The lines that `take` chooses from.
pub fn available(filter: Condition) -> Condition { :all_of([has_status(:open), filter]) }

// Keeps the most urgent of the lines that it's offered, so that memory goes by the count that was
// asked for, and not by how many lines are open.
pub type Shortlist { count: Count, least_urgent_first: Heap<Line> }

pub fn Shortlist.new(count: Count) -> Shortlist { Shortlist { count, least_urgent_first: Heap() } }

pub fn Shortlist.offer(edit self, line: Line) {
  @least_urgent_first.push(line, is_less_urgent)
  if @least_urgent_first.size > @count { @least_urgent_first.pop(is_less_urgent) }
}

// Returns the most urgent line first.
pub fn Shortlist.into_lines(take self) -> List<Line> {
  var lines = (take @least_urgent_first).into_list()
  lines.sort_with((first, second) => is_less_urgent(second, first))
  lines
}

fn is_less_urgent(line: Line, other: Line) -> Bool {
  if line.pick.priority == other.pick.priority { return line.id > other.id }
  Int(line.pick.priority) < Int(other.pick.priority)
}

pub fn give(edit line: Line, picker: Label) {
  line.pick.status = :taken
  line.assignment = Box.of(Assignment { picker, fetched: none })
}
