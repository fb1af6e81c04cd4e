// A store as it was at one moment. Only the manifest and the log are held in memory, and pages are
// read one at a time.
import ./condition { Condition }
import ./index { Index, choose, covers }
import ./layout { Layout }
import ./line { Line }
import ./manifest { Manifest, Pages, count_lines }
import ./page { Changes }

pub type Snapshot {
  pub readonly layout: Layout,
  pub readonly manifest: Manifest,
  pub readonly last_id: Size,       // every id from 1 to this one has a line
  pub readonly logged_lines: Size,  // counts a line each time that it's in the log
  changes: Map<Int, Changes>,       // by page
}

pub fn Snapshot.new(layout: Layout, manifest: Manifest) -> Snapshot {
  last_id = count_lines(manifest.history)
  Snapshot { layout, manifest, last_id, logged_lines: 0, changes: Map() }
}

// Takes in lines that are in the log.
pub fn Snapshot.apply(edit self, take lines: List<Line>) {
  @logged_lines += lines.size
  for line in take lines {
    @last_id = max(@last_id, line.id)
    @changes.get_or_insert(@manifest.page_of(line.id), Map())[line.id] = line
  }
}

// The same log, over a manifest that has the same history.
pub fn Snapshot.with_manifest(self, manifest: Manifest) -> Snapshot {
  Snapshot { ..self, manifest }
}

pub fn Snapshot.changed_pages(self) -> List<Int> { @changes.keys() }

// Returns every line of one page, as it is now.
pub fn Snapshot.current_page(self, number: Int) -> List<Line> {
  @select(@manifest.history, number, Condition.anything())
}

// Visits the lines that match a filter, in order of id. Returns the index that it used, or none if
// it scanned everything.
pub fn Snapshot.query<E>(
  self,
  filter: Condition,
  may_use_index: Bool,
  visit: fn(Line) fails E,
) -> Index? {
  // It searches the pages that it reports, and an index's only if that covers the filter.
  claim if succeeds {
    every Snapshot.each_match(_, pages, _, _) returned _ {
      if result is some(index) { pages == index.pages } else { pages == @manifest.history }
    }
  } except [visit]

  claim if succeeds and result is some(index) { may_use_index and covers(index, filter) }

  chosen = if may_use_index { choose(@manifest.indexes, filter) } else { none }
  @each_match(chosen?.pages else @manifest.history, filter, visit)
  chosen
}

// Visits the lines that match a filter, in order of id, out of those in `pages` and in the log.
pub fn Snapshot.each_match<E>(self, pages: Pages, filter: Condition, visit: fn(Line) fails E) {
  var numbers = (pages.keys() + @changed_pages()).sorted()
  numbers.dedup()
  for number in numbers {
    for line in @select(pages, number, filter) { visit(line) }
  }
}

fn Snapshot.select(self, pages: Pages, number: Int, filter: Condition) -> List<Line> {
  page.select(@stored_page(pages, number), @changes.get(number) else Map(), filter)
}

// Returns one page as the last checkpoint left it.
pub fn Snapshot.stored_page(self, pages: Pages, number: Int) -> List<Line> {
  if pages.get(number) is some(file) { @layout.read_page(file) } else { [] }
}
