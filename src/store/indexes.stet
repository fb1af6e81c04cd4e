// Creates, rebuilds and drops indexes. Each of those replaces the manifest, and keeps the log.
part of store

pub fn Store.create_index(take self, name: Label, predicate: Predicate) {
  // It adds that index after the others.
  spec was = old @snapshot.manifest
  claim before Layout.publish(_, next, _) {
    declares_the_same(was.indexes + [Index(name, predicate)], next.indexes)
  }

  if @snapshot.manifest.find_index(name) is not none { fail Refusal.index_exists(name) }
  @build_index(@snapshot.manifest.indexes.size, name, predicate)
}

// An index that can't be rebuilt stays unused, so that a full disk or a damaged page doesn't stop
// the commands that can do without it, such as the one that drops it.
fn Store.rebuild_outdated(edit self) {
  for position in 0..@snapshot.manifest.indexes.size {
    index = @snapshot.manifest.indexes[position]
    if not index.is_outdated() { continue }
    @rebuild_index(position) catch e {
      // A failed publish may still have replaced the manifest. Going on from the old one would then
      // overwrite the new one's pages.
      if @snapshot.layout.read_manifest() != @snapshot.manifest { fail e }
      Log.line("picks: warning: index {index.name} isn't used or checked until it's rebuilt: {e}")
      old_files.free_room(@snapshot.layout, @snapshot.manifest) catch _ {}
    }
  }
}

fn Store.rebuild_index(edit self, position: Size) {
  proved require position < @snapshot.manifest.indexes.size

  // It's replaced by a new index of the same name and predicate, and the rest stays as it was.
  spec was = old @snapshot.manifest
  claim before Layout.publish(_, next, _) {
    declares_the_same(
      was.indexes.with_item_at(
        position,
        Index(was.indexes[position].name, was.indexes[position].predicate),
      ),
      next.indexes,
    )
  }

  outdated = @snapshot.manifest.indexes[position]
  @build_index(position, outdated.name, outdated.predicate)
}

// Builds an index from the history's pages, in place of the one at `position` or after the last.
// The log applies to it as it does to those pages.
fn Store.build_index(edit self, position: Size, name: Label, predicate: Predicate) {
  proved require position <= @snapshot.manifest.indexes.size

  spec was = old @snapshot.manifest
  claim before Layout.publish(_, next, _) { stays_sound(was, next) and keeps_lines(was, next) }

  // The command goes on with the same log, and with the manifest that was published or its own.
  claim every id: Id { @snapshot.logged(id) == (old @snapshot).logged(id) }
  claim if fails { identical(@snapshot.manifest, was) }
  claim if succeeds {
    last Layout.publish(_, next, _) returned _ and identical(@snapshot.manifest, next)
  }

  var next = copy @snapshot.manifest
  index = Index(name, predicate)
  if position < next.indexes.size {
    next.indexes[position] = index
  } else {
    next.indexes.push(index)
  }

  @write_index(edit next, position)
  @switch_to((copy @snapshot).with_manifest(next))
}

// Fills the empty index at `position` from the history's pages.
fn Store.write_index(self, edit next: Manifest, position: Size) {
  proved require position < next.indexes.size and next.indexes[position].pages.is_empty()

  spec was = old next

  history = @snapshot.manifest.history
  for number, _ in history {
    invariant wrote_between(was.next_file, next.next_file)
    invariant keeps_lines(was, next) and next.indexes.size == was.indexes.size
    invariant every at in 0..next.indexes.size {
      at == position or identical(next.indexes[at], was.indexes[at])
    }

    invariant every disk: Contents {
      if is_on_disk(disk) {
        every done: Int {
          if not _rest.has(done) {
            agrees(next.indexes[position], done, stored(disk, history, done), disk)
          }
        }
      }
    }

    @write_index_page(edit next, position, number, @snapshot.stored_page(history, number))
  }
}

pub fn Store.drop_index(take self, name: Label) {
  spec was = old @snapshot.manifest
  claim before Layout.publish(_, next, _) { stays_sound(was, next) and keeps_lines(was, next) }

  claim before Layout.publish(_, next, _) {
    any at, index in was.indexes {
      index.name == name and identical(next.indexes, was.indexes.without(at))
    }
  }

  claim before Layout.publish(_, next, _) {
    if was.is_numbered() { next.is_numbered() }
  }

  var next = copy @snapshot.manifest
  position = next.find_index(name) else fail Refusal.no_index(name)
  _ = next.indexes.remove(position)
  @switch_to((copy @snapshot).with_manifest(next))
}

// Makes one page of the index at `position` agree with `lines`, which are that page of the history.
fn Store.write_index_page(self, edit next: Manifest, position: Size, number: Int, lines: [Line]) {
  proved require position < next.indexes.size
  claim every disk: Contents {
    if succeeds and is_on_disk(disk) { agrees(next.indexes[position], number, lines, disk) }
  }

  claim if succeeds { numbers_its_files(old next, next) }

  // It changes no other page.
  claim identical(next, Manifest { ..old next, next_file: next.next_file, indexes: next.indexes })
  claim next.indexes.size == old next.indexes.size
  claim differs_only_at(number, (old next).indexes[position], next.indexes[position])
  claim every at in 0..next.indexes.size {
    at == position or identical(next.indexes[at], (old next).indexes[at])
  }

  page = Batch { lines: entries(lines, next.indexes[position].predicate.condition) }
  if page.lines.is_empty() {
    _ = next.indexes[position].pages.swap_remove(number)
  } else {
    file = @snapshot.layout.write_page(next.new_file_number(), page)
    next.indexes[position].pages[number] = file
  }
}
