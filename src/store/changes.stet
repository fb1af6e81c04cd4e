// The five kinds of change to lines. Each works out the lines' new states, and commits them as one.
part of store

// Adds all of the picks or none, and returns the first one's id. The others' ids follow it.
pub fn Store.add(take self, take picks: List<Pick>) -> Id {
  proved require every pick in picks { pick.status is not :taken and is_unmarked(pick) }

  // What's committed is these picks, under the ids that follow the last one.
  claim if succeeds {
    result == old @snapshot.last_id + 1
      and any Store.commit(_, change) returned _ {
        change.lines.size == (old picks).size and every at, line in change.lines {
          line.id == result + at and line.pick == (old picks)[at]
        }
      }
  }

  first_id = @snapshot.last_id + 1
  var lines = List<Line>()
  for done, pick in take picks {
    invariant lines.size == done
      and every at, line in lines { line.id == first_id + at and line.pick == (old picks)[at] }

    lines.push(Line { id: first_id + lines.size, pick })
  }

  @commit(Batch { lines })
  first_id
}

// Changes all of the lines or none.
pub fn Store.set_status(take self, ids: Set<Id>, given: GivenStatus) {
  // What's committed is the named lines and no others, each as `with_status` leaves it.
  spec was = old @snapshot
  spec status = given.status
  claim if succeeds { Store.commit returned _ }
  claim before Store.commit(_, change) {
    every disk: Contents {
      if is_on_disk(disk) and is_sound(was.manifest, disk) {
        (every line: Line {
          if was.has(line, disk) and ids.has(line.id) {
            change.lines.has(with_status(line, status))
          }
        })
          and every changed in change.lines {
            ids.has(changed.id)
              and any line: Line { was.has(line, disk) and changed == with_status(line, status) }
          }
      }
    }
  }

  claim before Store.commit(_, change) {
    every changed in change.lines { changed.pick.status is not :taken }
  }

  for id in ids {
    if id > @snapshot.last_id { fail Refusal.no_line(id) }
  }

  var lines = @snapshot.current_lines(ids)
  spec found = lines
  for edit line in lines { line.set_status(given) }
  prove lines == found.map(line => with_status(line, status))

  @commit(Batch { lines })
}

// Gives a picker the most urgent open lines that match a filter. Returns them in that order, with
// the index that found them, or none if it scanned everything.
pub fn Store.take_lines(
  take self,
  picker: Label,
  filter: Condition,
  count: Count,
  may_use_index: Bool,
) -> (List<Line>, Index?) {
  // What it returns is what it committed: at most `count` lines, with the most urgent first.
  spec was = old @snapshot
  claim if succeeds {
    any Store.commit(_, change) returned _ { change.lines == result.0 }
  }

  claim before Store.commit(_, change) {
    change.lines.size <= count and picking.is_by_urgency(change.lines)
  }

  // Each was open and is there once, so no line is given to a picker while it's taken.
  claim before Store.commit(_, change) {
    every disk: Contents {
      if is_on_disk(disk) and is_sound(was.manifest, disk) {
        picking.has_no_repeats(change.lines) and every changed in change.lines {
          any line: Line {
            was.has(line, disk)
              and line.pick.status is :open
              and satisfies(line, filter)
              and picking.is_given(line, changed, picker)
          }
        }
      }
    }
  }

  // An open line that matches is only left out for `count` others that are more urgent.
  claim before Store.commit(_, change) {
    every disk: Contents {
      if is_on_disk(disk) and is_sound(was.manifest, disk) {
        every line: Line {
          if was.has(line, disk) and line.pick.status is :open and satisfies(line, filter) {
            (any changed in change.lines { picking.is_given(line, changed, picker) })
              or picking.is_behind(line, change.lines, count)
          }
        }
      }
    }
  }

  var (lines, used) = @snapshot.most_urgent(picking.available(filter), count, may_use_index)
  spec found = lines
  for edit line in lines { picking.give(edit line, picker) }
  prove lines.size == found.size
    and every at in 0..found.size { picking.is_given(found[at], lines[at], picker) }
  @commit(Batch { lines })
  (lines, used)
}

pub data Confirmation { missing: Int, rest_id: Id? }

// Records what a picker fetched. If that's short and there's a `rest_shelf`, the same change adds a
// line for what's missing.
pub fn Store.confirm(
  take self,
  picker: Label,
  id: Id,
  fetched: Fetched,
  rest_shelf: Label?,
) -> Confirmation {
  proved require if rest_shelf is some(shelf) { not has_mark(shelf) }

  // One change holds the picker's own taken line, as confirmed, and any rest.
  spec was = old @snapshot
  claim if succeeds { Store.commit returned _ }
  claim before Store.commit(_, change) {
    not Store.commit called and every disk: Contents {
      if is_on_disk(disk) and is_sound(was.manifest, disk) {
        any line: Line {
          was.has(line, disk)
            and line.id == id
            and picking.may_confirm(line, picker, fetched)
            and change.lines.size > 0
            and picking.is_confirmed(line, change.lines[0], fetched)
        }
      }
    }
  }

  // No item is lost or fetched twice: the count and the rest add up to the quantity.
  claim before Store.commit(_, change) {
    if change.lines[0].pick.status is :short and rest_shelf is some(shelf) {
      change.lines is [short, rest]
        and fetched + rest.pick.quantity == short.pick.quantity
        and rest.id == was.last_id + 1
        and rest.assignment is none
        and rest.pick == Pick { ..short.pick, shelf, quantity: rest.pick.quantity, status: :open }
    } else {
      change.lines.size == 1
    }
  }

  var line = @snapshot.current_lines(Set.of([id])).first() else fail Refusal.no_line(id)
  missing = picking.confirm(edit line, picker, fetched)

  var lines: List<Line> = [line], rest_id: Id? = none
  if missing > 0 and rest_shelf is some(shelf) {
    rest = Line { id: @snapshot.last_id + 1, pick: picking.rest_of(line.pick, shelf, missing) }
    rest_id = rest.id
    lines.push(rest)
  }

  @commit(Batch { lines })
  Confirmation { missing, rest_id }
}

// Makes all of a picker's taken lines open, and returns how many there were.
pub fn Store.release(take self, picker: Label) -> Size {
  // What's committed is that picker's taken lines and no others, each open and with no picker.
  spec was = old @snapshot
  claim if succeeds {
    any Store.commit(_, change) returned _ { change.lines.size == result }
  }

  claim before Store.commit(_, change) {
    every disk: Contents {
      if is_on_disk(disk) and is_sound(was.manifest, disk) {
        picking.has_no_repeats(change.lines)
          and (every line: Line {
            if was.has(line, disk) and picking.is_held_by(line, picker) {
              change.lines.has(with_status(line, :open))
            }
          })
          and every changed in change.lines {
            any line: Line {
              was.has(line, disk)
                and picking.is_held_by(line, picker)
                and changed == with_status(line, :open)
            }
          }
      }
    }
  }

  var lines = @snapshot.all_matches(picking.taken_by(picker))
  spec found = lines
  for edit line in lines { line.set_status(:open) }
  prove lines == found.map(line => with_status(line, :open))
  count = lines.size
  @commit(Batch { lines })
  count
}
