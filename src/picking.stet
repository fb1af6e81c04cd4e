// The rules for handing lines to pickers, and for recording what they fetched.
import ./condition { Condition, satisfies }
import ./line { Assignment, Fetched, Id, Label, Line, Pick, Quantity, Status }
import ./page { is_in_order }

pub type Count = Int where it >= 1, "has to be at least 1"

fn has_status(status: Status) -> Condition { :compare(:number(:status, :equal, Int(status))) }

// The lines that `take` chooses from.
pub fn available(filter: Condition) -> Condition {
  claim every line: Line {
    satisfies(line, result) == (line.pick.status is :open and satisfies(line, filter))
  }

  :all_of([has_status(:open), filter])
}

pub spec fn is_held_by(line: Line, picker: Label) -> Bool {
  line.pick.status is :taken and line.assignment is some(held) and held.picker == picker
}

// The lines that `release` gives back.
pub fn taken_by(picker: Label) -> Condition {
  claim every line: Line { satisfies(line, result) == is_held_by(line, picker) }

  :all_of([has_status(:taken), :compare(:text(:picker, :equal, picker))])
}

// Whether `take` hands out one line before another.
pub spec fn comes_before(first: Line, second: Line) -> Bool {
  Int(first.pick.priority) > Int(second.pick.priority)
    or (first.pick.priority == second.pick.priority and first.id < second.id)
}

pub spec fn is_by_urgency(lines: [Line]) -> Bool {
  every later in 0..lines.size {
    every earlier in 0..later { not comes_before(lines[later], lines[earlier]) }
  }
}

pub spec fn has_no_repeats(lines: [Line]) -> Bool { lines.all_distinct(line => line.id) }

// A full `count` of lines were chosen, and this one comes before none of them.
pub spec fn is_behind(line: Line, chosen: [Line], count: Count) -> Bool {
  chosen.size == count and every other in chosen { not comes_before(line, other) }
}

pub spec fn is_in_or_behind(line: Line, chosen: [Line], count: Count) -> Bool {
  chosen.has(line) or is_behind(line, chosen, count)
}

// Keeps the most urgent of the lines that it's offered, so that memory goes by the count that was
// asked for, and not by how many lines are open.
pub type Shortlist { pub readonly count: Count, least_urgent_first: Heap<Line> }
  claim @least_urgent_first.size <= @count
  claim is_heap(@least_urgent_first.items(), is_less_urgent)

pub spec fn Shortlist.lines(self) -> [Line] { @least_urgent_first.items() }

pub fn Shortlist.new(count: Count) -> Shortlist { Shortlist { count, least_urgent_first: Heap() } }

pub fn Shortlist.offer(edit self, lines: [Line]) {
  claim @count == old @count
  claim every kept in @lines() { lines.has(kept) or (old self).lines().has(kept) }
  claim every line: Line {
    if lines.has(line) or is_in_or_behind(line, (old self).lines(), @count) {
      is_in_or_behind(line, @lines(), @count)
    }
  }

  spec was = (old self).lines()
  spec are_new = has_no_repeats(was) and is_in_order(lines) and every kept in was {
    every line in lines { kept.id != line.id }
  }

  claim if are_new { has_no_repeats(@lines()) }

  for done, line in lines {
    invariant every kept in @lines() { lines[..done].has(kept) or was.has(kept) }

    @offer_one(line)
  }
}

fn Shortlist.offer_one(edit self, line: Line) {
  claim @count == old @count
  claim every kept in @lines() { kept == line or (old self).lines().has(kept) }
  claim every other: Line {
    if other == line or is_in_or_behind(other, (old self).lines(), @count) {
      is_in_or_behind(other, @lines(), @count)
    }
  }

  claim if has_no_repeats((old self).lines())
      and every kept in (old self).lines() { kept.id != line.id } {
    has_no_repeats(@lines())
  }

  if @least_urgent_first.size < @count {
    @least_urgent_first.push(line, is_less_urgent)
    return
  }

  last = @least_urgent_first.unordered()[0]
  if is_less_urgent(last, line) { @least_urgent_first.replace_first(line, is_less_urgent) }
}

// Returns the most urgent line first.
pub fn Shortlist.into_lines(take self) -> List<Line> {
  claim is_permutation(result, (old self).lines()) and is_by_urgency(result)
  claim has_no_repeats(result) == has_no_repeats((old self).lines())

  var lines = (take @least_urgent_first).into_list()
  lines.sort_with((first, second) => is_less_urgent(second, first))
  lines
}

fn is_less_urgent(line: Line, other: Line) -> Bool {
  if line.pick.priority == other.pick.priority { return line.id > other.id }
  Int(line.pick.priority) < Int(other.pick.priority)
}

pub spec fn is_given(was: Line, now: Line, picker: Label) -> Bool {
  now.id == was.id
    and now.pick == Pick { ..was.pick, status: :taken }
    and now.assignment is some(held)
    and held.picker == picker
    and held.fetched is none
}

pub fn give(edit line: Line, picker: Label) {
  line.pick.status = :taken
  line.assignment = Box.of(Assignment { picker, fetched: none })
}

pub spec fn may_confirm(line: Line, picker: Label, fetched: Fetched) -> Bool {
  is_held_by(line, picker) and fetched <= line.pick.quantity
}

pub spec fn is_confirmed(was: Line, now: Line, fetched: Fetched) -> Bool {
  now.id == was.id
    and now.pick
      == Pick { ..was.pick, status: if fetched == was.pick.quantity { :picked } else { :short } }
    and now.assignment?.picker == was.assignment?.picker
    and now.assignment?.fetched == fetched
}

// Records what a line's picker fetched, and returns how many are missing.
pub fn confirm(edit line: Line, picker: Label, fetched: Fetched) -> Int {
  claim succeeds == may_confirm(old line, picker, fetched)
  claim if succeeds {
    is_confirmed(old line, line, fetched) and fetched + result == line.pick.quantity
  }

  if line.pick.status is not :taken { fail Mismatch.not_taken(line.id, line.pick.status) }
  if line.picker() != picker { fail Mismatch.other_picker(line.id, line.picker()) }
  if fetched > line.pick.quantity { fail Mismatch.too_many(line.id, line.pick.quantity) }

  missing = line.pick.quantity - fetched
  line.pick.status = if missing == 0 { :picked } else { :short }
  line.assignment = Box.of(Assignment { picker, fetched })
  missing
}

// The reasons to refuse a confirmation.
pub type Mismatch = not_taken(Id, Status) | other_picker(Id, Text) | too_many(Id, Quantity)

pub Mismatch is Shown {
  fn text(self) -> LogLine {
    match self {
      :not_taken(id, status) => "line {id} is {status.name}, not taken"
      :other_picker(id, picker) => "line {id} is taken by {picker}"
      :too_many(id, quantity) => "line {id} has a quantity of only {quantity}"
    }
  }
}

// What's still to be fetched after a short pick.
pub fn rest_of(short: Pick, shelf: Label, missing: Quantity) -> Pick {
  Pick { item: short.item, shelf, quantity: missing, priority: short.priority, status: :open }
}
