// A store as it was at one moment. Only the manifest and the log are held in memory, and pages are
// read one at a time.
import ./condition { Condition, satisfies }
import ./contents { Contents, indexes_are_paged, is_on_disk, is_paged, is_sound, stored }
import ./damage { Damaged }
import ./index { Index, choose, covers }
import ./layout { Layout }
import ./line { Id, Line }
import ./manifest { Manifest, Pages, count_lines, pages_are_in_order }
import ./page { Changes, is_in_order }
import ./picking { Count, Shortlist, has_no_repeats, is_by_urgency, is_in_or_behind }

pub type Snapshot {
  pub readonly layout: read Layout,
  pub readonly manifest: Manifest,
  pub readonly last_id: Size,       // every id from 1 to this one has a line
  pub readonly logged_lines: Size,  // counts a line each time that it's in the log
  changes: Map<Int, Changes>,       // by page
}
  // Each logged line is kept under its own id and page.
  claim every number, of_page in @changes {
    every id, line in of_page { line.id == id and @manifest.page_of(id) == number }
  }

// The state that the log gives a line, if it has any.
pub spec fn Snapshot.logged(self, id: Id) -> Line? { @changes.get(@manifest.page_of(id))?.get(id) }

// Whether a line is in the log, or else in `pages` with nothing in the log to replace it.
pub spec fn Snapshot.finds(self, line: Line, pages: Pages, disk: Contents) -> Bool {
  if @logged(line.id) is some(logged) {
    logged == line
  } else {
    stored(disk, pages, @manifest.page_of(line.id)).has(line)
  }
}

// Whether the store has this line now.
pub spec fn Snapshot.has(self, line: Line, disk: Contents) -> Bool {
  @finds(line, @manifest.history, disk)
}

// Whether `lines` are all that the store now has in one page, in order.
pub spec fn Snapshot.is_current_page(self, number: Int, lines: [Line], disk: Contents) -> Bool {
  is_in_order(lines) and every line: Line {
    lines.has(line) == (@manifest.page_of(line.id) == number and @has(line, disk))
  }
}

pub fn Snapshot.new(layout: Layout, manifest: Manifest) -> Snapshot {
  from layout

  last_id = count_lines(manifest.history)
  Snapshot { layout, manifest, last_id, logged_lines: 0, changes: Map() }
}

// Takes in lines that are in the log.
pub fn Snapshot.apply(edit self, take lines: List<Line>) {
  // Each line takes the last state that it's given, and the others stay as they were.
  claim identical(@manifest, old @manifest)
  claim every id: Id {
    @logged(id) == ((old lines).filter(line => line.id == id).last() else (old self).logged(id))
  }

  @logged_lines += lines.size
  for line in take lines {
    @last_id = max(@last_id, line.id)
    @changes.get_or_insert(@manifest.page_of(line.id), Map())[line.id] = line
  }
}

// The same log, over a manifest that has the same history.
pub fn Snapshot.with_manifest(take self, manifest: Manifest) -> Snapshot {
  from self
  proved require manifest.page_lines == @manifest.page_lines

  Snapshot { ..self, manifest }
}

pub fn Snapshot.changed_pages(self) -> List<Int> {
  claim every id: Id {
    if @logged(id) is not none { result.has(@manifest.page_of(id)) }
  }

  @changes.keys()
}

// Returns every line of one page, as it is now.
pub fn Snapshot.current_page(self, number: Int) -> List<Line> {
  claim every disk: Contents {
    if succeeds and is_on_disk(disk) and is_paged(@manifest, @manifest.history, disk) {
      @is_current_page(number, result, disk)
    }
  }

  @select(@manifest.history, number, Condition.anything())
}

// Returns the lines that have these ids, as they are now.
pub fn Snapshot.current_lines(self, ids: Set<Id>) -> List<Line> {
  claim every disk: Contents {
    if succeeds and is_on_disk(disk) and is_paged(@manifest, @manifest.history, disk) {
      every line: Line { result.has(line) == (ids.has(line.id) and @has(line, disk)) }
    }
  }

  numbers = Set.of(ids.map(id => @manifest.page_of(id))).keys()
  prove every id in ids { numbers.has(@manifest.page_of(id)) }
  var lines = List<Line>()
  for done, number in numbers {
    invariant every disk: Contents {
      if is_on_disk(disk) and is_paged(@manifest, @manifest.history, disk) {
        every line: Line {
          lines.has(line)
            == (ids.has(line.id)
              and @has(line, disk)
              and numbers[..done].has(@manifest.page_of(line.id)))
        }
      }
    }

    lines.append(@current_page(number).filter(line => ids.has(line.id)))
  }

  lines
}

// Returns the index that a search uses, or none if it has to scan the history.
fn Snapshot.index_for(self, filter: Condition, may_use_index: Bool) -> Index? {
  claim if result is some(index) {
    may_use_index and covers(index, filter) and not index.is_outdated()
  }

  // Either way, the pages to search are well formed, and have just the store's matching lines.
  claim every disk: Contents {
    if is_sound(@manifest, disk) {
      is_paged(@manifest, @pages_of(result), disk) and every line: Line {
        if satisfies(line, filter) { @finds(line, @pages_of(result), disk) == @has(line, disk) }
      }
    }
  } by {
    if is_sound(@manifest, disk) { indexes_are_paged(@manifest, disk) }
  }

  if may_use_index { choose(@manifest.indexes, filter) } else { none }
}

fn Snapshot.pages_of(self, chosen: Index?) -> read Pages { chosen?.pages else @manifest.history }

// Visits the lines that match a filter, in order of id. Returns the index that it used, or none if
// it scanned everything.
pub fn Snapshot.query<E>(
  self,
  filter: Condition,
  may_use_index: Bool,
  visit: fn(Line) fails E,
) -> Index? {
  // It searches the pages that it reports, and an index's only if that covers the filter.
  claim if succeeds {
    every Snapshot.each_match(_, pages, _, _) returned _ {
      if result is some(index) { pages == index.pages } else { pages == @manifest.history }
    }
  } except [visit]

  claim if succeeds and result is some(index) { may_use_index and covers(index, filter) }
  claim if succeeds and result is some(index) { not index.is_outdated() }

  // It only visits lines that the store has and that match.
  claim before hand_over(line, _) {
    every disk: Contents {
      if is_on_disk(disk) and is_sound(@manifest, disk) {
        @has(line, disk) and satisfies(line, filter)
      }
    }
  } except [visit]

  // The ids rise, so no line is visited twice.
  claim before hand_over(line, _) {
    every disk: Contents {
      if is_on_disk(disk) and is_sound(@manifest, disk) {
        every hand_over(earlier, _) returned _ { earlier.id < line.id }
      }
    }
  } except [visit]

  // None is left out.
  claim every disk: Contents {
    if succeeds and is_on_disk(disk) and is_sound(@manifest, disk) {
      every line: Line {
        if @has(line, disk) and satisfies(line, filter) { was_visited(line) }
      }
    }
  } except [visit]

  chosen = @index_for(filter, may_use_index)
  @each_match(@pages_of(chosen), filter, visit)
  chosen
}

// Visits the lines that match a filter, in order of id, out of those in `pages` and in the log.
pub fn Snapshot.each_match<E>(self, pages: Pages, filter: Condition, visit: fn(Line) fails E) {
  claim before hand_over(line, _) {
    every disk: Contents {
      if is_on_disk(disk) and is_paged(@manifest, pages, disk) {
        @finds(line, pages, disk) and satisfies(line, filter)
      }
    }
  } except [visit]

  claim before hand_over(line, _) {
    every disk: Contents {
      if is_on_disk(disk) and is_paged(@manifest, pages, disk) {
        every hand_over(earlier, _) returned _ { earlier.id < line.id }
      }
    }
  } except [visit]

  claim every disk: Contents {
    if succeeds and is_on_disk(disk) and is_paged(@manifest, pages, disk) {
      every line: Line {
        if @finds(line, pages, disk) and satisfies(line, filter) { was_visited(line) }
      }
    }
  } except [visit]

  numbers = @page_numbers(pages)
  for done, number in numbers {
    invariant every disk: Contents {
      if is_on_disk(disk) and is_paged(@manifest, pages, disk) {
        every hand_over(earlier, _) returned _ {
          done > 0 and @manifest.page_of(earlier.id) <= numbers[done - 1]
        }
      }
    }

    invariant every disk: Contents {
      if is_on_disk(disk) and is_paged(@manifest, pages, disk) {
        every line: Line {
          if @finds(line, pages, disk)
              and satisfies(line, filter)
              and numbers[..done].has(@manifest.page_of(line.id)) {
            was_visited(line)
          }
        }
      }
    }

    lines = @select(pages, number, filter)
    for at, line in lines {
      invariant every disk: Contents {
        if is_on_disk(disk) and is_paged(@manifest, pages, disk) {
          every hand_over(earlier, _) returned _ {
            @manifest.page_of(earlier.id) < number or (at > 0 and earlier.id <= lines[at - 1].id)
          }
        }
      }

      invariant every other in lines[..at] { was_visited(other) }

      proof pages_are_in_order(@manifest)
      hand_over(line, visit)
    }
  }
}

// Returns how many lines belong in an index now. An outdated one's pages can't be trusted, so its
// lines are counted from the history.
pub fn Snapshot.count_entries(self, index: Index) -> Int {
  var count = 0
  pages = if index.is_outdated() { @manifest.history } else { index.pages }
  @each_match(pages, index.predicate.condition, _ => count += 1)
  count
}

// Returns the most urgent lines that match a filter, up to a count. It searches where `query`
// would, and also returns the index that it used.
pub fn Snapshot.most_urgent(
  self,
  filter: Condition,
  count: Count,
  may_use_index: Bool,
) -> (List<Line>, Index?) {
  claim if succeeds { result.0.size <= count and is_by_urgency(result.0) }
  claim every disk: Contents {
    if succeeds and is_on_disk(disk) and is_sound(@manifest, disk) {
      has_no_repeats(result.0)
        and (every line in result.0 { @has(line, disk) and satisfies(line, filter) })
        and every line: Line {
          if @has(line, disk) and satisfies(line, filter) { is_in_or_behind(line, result.0, count) }
        }
    }
  }

  chosen = @index_for(filter, may_use_index)
  (@most_urgent_in(@pages_of(chosen), filter, count), chosen)
}

// Returns every line that matches a filter, by an index if one covers it.
pub fn Snapshot.all_matches(self, filter: Condition) -> List<Line> {
  claim every disk: Contents {
    if succeeds and is_on_disk(disk) and is_sound(@manifest, disk) {
      has_no_repeats(result) and every line: Line {
        result.has(line) == (@has(line, disk) and satisfies(line, filter))
      }
    }
  }

  // No list can reach this count, so no line is left behind. That saves a second search that
  // gathers lines into a list, with a proof of its own.
  no_limit = Int.max_value()
  (lines, _) = @most_urgent(filter, no_limit, may_use_index: true)
  lines
}

fn Snapshot.most_urgent_in(self, pages: Pages, filter: Condition, count: Count) -> List<Line> {
  claim if succeeds { result.size <= count and is_by_urgency(result) }
  claim every disk: Contents {
    if succeeds and is_on_disk(disk) and is_paged(@manifest, pages, disk) {
      has_no_repeats(result)
        and (every line in result { @finds(line, pages, disk) and satisfies(line, filter) })
        and every line: Line {
          if @finds(line, pages, disk) and satisfies(line, filter) {
            is_in_or_behind(line, result, count)
          }
        }
    }
  }

  var shortlist = Shortlist(count)
  numbers = @page_numbers(pages)
  for done, number in numbers {
    invariant shortlist.count == count
    invariant every disk: Contents {
      if is_on_disk(disk) and is_paged(@manifest, pages, disk) {
        (every line in shortlist.lines() { @finds(line, pages, disk) and satisfies(line, filter) })
          and every line: Line {
            if @finds(line, pages, disk)
                and satisfies(line, filter)
                and numbers[..done].has(@manifest.page_of(line.id)) {
              is_in_or_behind(line, shortlist.lines(), count)
            }
          }
      }
    }

    invariant every disk: Contents {
      if is_on_disk(disk) and is_paged(@manifest, pages, disk) {
        has_no_repeats(shortlist.lines())
          and every line in shortlist.lines() { numbers[..done].has(@manifest.page_of(line.id)) }
      }
    }

    shortlist.offer(@select(pages, number, filter))
  }

  shortlist.into_lines()
}

// Returns the number of each page that has lines in `pages` or in the log, in order.
fn Snapshot.page_numbers(self, pages: Pages) -> List<Int> {
  claim every later in 0..result.size {
    every earlier in 0..later { result[earlier] < result[later] }
  }

  claim every number: Int {
    if pages.has(number) or @changes.has(number) { result.has(number) }
  }

  var numbers = (pages.keys() + @changed_pages()).sorted()
  numbers.dedup()
  numbers
}

// A claim can't name the calls of `visit`, so it names these.
fn hand_over<E>(line: Line, visit: fn(Line) fails E) { visit(line) }

spec fn was_visited(line: Line) -> Bool {
  any hand_over(visited, _) returned _ { visited == line }
}

fn Snapshot.select(self, pages: Pages, number: Int, filter: Condition) -> List<Line> {
  claim every disk: Contents {
    if succeeds and is_on_disk(disk) and is_paged(@manifest, pages, disk) {
      is_in_order(result) and every line: Line {
        result.has(line)
          == (@manifest.page_of(line.id) == number
            and @finds(line, pages, disk)
            and satisfies(line, filter))
      }
    }
  }

  page.select(@stored_page(pages, number), @changes.get(number) else Map(), filter)
}

// Returns one page as the last checkpoint left it.
pub fn Snapshot.stored_page(self, pages: Pages, number: Int) -> List<Line> {
  claim every disk: Contents {
    if succeeds and is_on_disk(disk) { result == stored(disk, pages, number) }
  }

  file = pages.get(number) else return []
  @layout.read_page(file) catch Damaged(damage) {
    owner = @manifest.indexes.first_where(index => index.pages.get(number) == file) else fail damage
    fail Damaged.in_index(owner.name, damage)
  }
}
