// How a new manifest may differ from the one that it replaces, in the terms that claims use.
import ./contents { Contents, is_on_disk, is_sound }
import ./index { Index }
import ./layout { Layout }
import ./manifest { Manifest }

// Publishing `next` in place of `was` leaves every index in step with the history.
pub spec fn stays_sound(was: Manifest, next: Manifest) -> Bool {
  every disk: Contents {
    if is_on_disk(disk) and is_sound(was, disk) { is_sound(next, disk) }
  }
}

// Every page that has been written has a number in this range.
pub spec fn wrote_between(low: Size, high: Size) -> Bool {
  low <= high and every Layout.write_page(_, file, _) returned _ { low <= file < high }
}

// The pages that were written in turning `was` into `next` have the numbers that it gave out.
pub spec fn numbers_its_files(was: Manifest, next: Manifest) -> Bool {
  wrote_between(was.next_file, next.next_file) and if was.is_numbered() { next.is_numbered() }
}

// `next` has the same history and the same log.
pub spec fn keeps_lines(was: Manifest, next: Manifest) -> Bool {
  next.page_lines == was.page_lines
    and next.log_file == was.log_file
    and next.log_salt == was.log_salt
    and identical(next.history, was.history)
}

spec fn is_declared_as(was: Index, now: Index) -> Bool {
  now.name == was.name
    and identical(now.predicate, was.predicate)
    and now.has_aisle_order == was.has_aisle_order
}

pub spec fn declares_the_same(was: [Index], now: [Index]) -> Bool {
  now.size == was.size and every at in 0..was.size { is_declared_as(was[at], now[at]) }
}

pub spec fn differs_only_at(number: Int, was: Index, now: Index) -> Bool {
  is_declared_as(was, now) and every other: Int {
    other == number or now.pages.get(other) == was.pages.get(other)
  }
}
