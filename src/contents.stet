// What a store's page files hold, in the terms that claims use. None of this is compiled.
//
// A proof can't see the disk. So a claim is about any `Contents` that agree with the pages that the
// call has read and written, as the real disk's do if each page reads back as it was written.
import ./condition { Condition, satisfies }
import ./index { Index }
import ./layout { Layout }
import ./line { Line }
import ./manifest { Manifest, Pages }
import ./page { is_in_order }

// The lines in each page file, by the file's number.
pub type Contents = Map<Size, List<Line>>

pub spec fn lines_in(disk: Contents, file: Size) -> [Line] { disk.get(file) else [] }

pub spec fn is_on_disk(disk: Contents) -> Bool {
  (every Layout.read_page(_, file) returned lines { lines == lines_in(disk, file.number) })
    and every Layout.write_page(_, file, page) returned _ { page.lines == lines_in(disk, file) }
}

// One page of the history or of an index.
pub spec fn stored(disk: Contents, pages: Pages, number: Int) -> [Line] {
  if pages.get(number) is some(file) { lines_in(disk, file.number) } else { [] }
}

// Each page has only ids from its own range, in order and once each.
pub spec fn is_paged(manifest: Manifest, pages: Pages, disk: Contents) -> Bool {
  every number: Int { is_page(manifest, number, stored(disk, pages, number)) }
}

pub spec fn is_page(manifest: Manifest, number: Int, lines: [Line]) -> Bool {
  is_in_order(lines) and every line in lines { manifest.page_of(line.id) == number }
}

// One page of an index holds exactly those of `lines` that satisfy its predicate. Nothing is asked
// of an outdated index, since no command reads its pages.
pub spec fn agrees(index: Index, number: Int, lines: [Line], disk: Contents) -> Bool {
  index.is_outdated()
    or stored(disk, index.pages, number)
      == lines.filter(line => satisfies(line, index.predicate.condition))
}

// The history's pages are well formed, and every index agrees with each of them.
pub spec fn is_sound(manifest: Manifest, disk: Contents) -> Bool {
  is_paged(manifest, manifest.history, disk) and every index in manifest.indexes {
    every number: Int {
      agrees(index, number, stored(disk, manifest.history, number), disk)
    }
  }
}

pub proof fn indexes_are_paged(manifest: Manifest, disk: Contents) {
  require is_sound(manifest, disk)

  claim every index in manifest.indexes {
    index.is_outdated() or is_paged(manifest, index.pages, disk)
  }

  prove every index in manifest.indexes {
    every number: Int {
      index.is_outdated() or is_page(manifest, number, stored(disk, index.pages, number))
    }
  } by {
    filtered_page(
      manifest,
      number,
      stored(disk, manifest.history, number),
      index.predicate.condition,
    )
  }
}

proof fn filtered_page(manifest: Manifest, number: Int, lines: [Line], predicate: Condition) {
  require is_page(manifest, number, lines)

  claim is_page(manifest, number, lines.filter(line => satisfies(line, predicate)))
}
