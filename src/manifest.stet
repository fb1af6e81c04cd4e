// The manifest says which files make up a store. Saving a new one switches all of them at once.
import bytes { Bytes }
import ./index { Index }
import ./line { Id }

// The number of the log that a new store begins with.
pub const first_log = 1

pub type PageLines = Int where it >= 1, "has to be at least 1"

pub data PageFile {
  number: Size,
  line_count: Size,
  checksum: u64? = none,  // none if the page is from before salts
}

// The file for each page, by the page's number. A page with no lines has no file.
pub type Pages = Map<Int, PageFile>

pub data Manifest {
  page_lines: PageLines,  // how many ids each page covers
  next_file: Size,        // no saved manifest has named this file, or any after it
  log_file: Size,
  history: Pages,
  indexes: List<Index>,
  log_salt: Size? = none,  // random for each log, or none if it's from before salts
}

pub Manifest is Bytes { is_saved = true }

// Every file that it names is numbered below `next_file`, so a new file can't overwrite one.
pub spec fn Manifest.is_numbered(self) -> Bool {
  @log_file < @next_file
    and are_below(@history, @next_file)
    and every index in @indexes { are_below(index.pages, @next_file) }
}

spec fn are_below(pages: Pages, limit: Size) -> Bool {
  every _, file in pages { file.number < limit }
}

pub fn Manifest.new(page_lines: PageLines) -> Manifest {
  var manifest = Manifest {
    page_lines,
    next_file: first_log,
    log_file: 0,
    history: Map(),
    indexes: [],
  }

  manifest.name_new_log()
  manifest
}

pub fn Manifest.name_new_log(edit self) {
  @log_file = @new_file_number()
  @log_salt = Random.below(1 << 56)
}

// What the checksums of the log and its receipt cover, so that no other log's frames pass for them.
pub fn Manifest.log_key(self) -> Size { @log_salt else @log_file }

pub fn Manifest.page_of(self, id: Id) -> Int { (id - 1) / @page_lines }

pub proof fn pages_are_in_order(manifest: Manifest) {
  claim every first: Id {
    every second: Id {
      if first <= second { manifest.page_of(first) <= manifest.page_of(second) }
    }
  }
}

pub fn Manifest.new_file_number(edit self) -> Size {
  @next_file += 1
  @next_file - 1
}

pub fn Manifest.page_files(self) -> List<PageFile> {
  claim every _, file in @history { result.has(file) }
  claim every index in @indexes {
    every _, file in index.pages { result.has(file) }
  }

  @history.values() + @indexes.flat_map(index => index.pages.values())
}

pub fn Manifest.find_index(self, name: Str) -> Size? {
  @indexes.find_where(index => index.name == name)
}

pub fn count_lines(pages: Pages) -> Size { pages.values().sum(file => file.line_count) }

test "the first page begins at id 1" {
  expect [1, 3, 4, 6, 7].map(id => Manifest(3).page_of(id)) == [0, 0, 1, 1, 2]
}
