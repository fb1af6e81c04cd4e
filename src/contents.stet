// What a store's page files hold, in the terms that claims use. None of this is compiled.
//
// A proof can't see the disk. So a claim is about any `Contents` that agree with the pages that the
// call has read and written, as the real disk's do if each page reads back as it was written.
import ./condition { satisfies }
import ./layout { Layout }
import ./line { Line }
import ./manifest { Manifest, Pages }
import ./page { is_in_order }

// The lines in each page file, by the file's number.
pub type Contents = Map<Size, List<Line>>

pub spec fn lines_in(disk: Contents, file: Size) -> [Line] { disk.get(file) else [] }

pub spec fn is_on_disk(disk: Contents) -> Bool {
  every Layout.read_page(_, file) returned lines { lines == lines_in(disk, file.number) }
}

// One page of the history or of an index.
pub spec fn stored(disk: Contents, pages: Pages, number: Int) -> [Line] {
  if pages.get(number) is some(file) { lines_in(disk, file.number) } else { [] }
}

// Each page has only ids from its own range, in order and once each.
pub spec fn is_paged(manifest: Manifest, pages: Pages, disk: Contents) -> Bool {
  every number: Int { is_page(manifest, number, stored(disk, pages, number)) }
}

pub spec fn is_page(manifest: Manifest, number: Int, lines: [Line]) -> Bool {
  is_in_order(lines) and every line in lines { manifest.page_of(line.id) == number }
}

// The history's pages are well formed, and each index holds exactly the lines of them that satisfy
// its predicate.
pub spec fn is_sound(manifest: Manifest, disk: Contents) -> Bool {
  is_paged(manifest, manifest.history, disk) and every index in manifest.indexes {
    every number: Int {
      stored(disk, index.pages, number) == stored(disk, manifest.history, number)
        .filter(line => satisfies(line, index.predicate.condition))
    }
  }
}
