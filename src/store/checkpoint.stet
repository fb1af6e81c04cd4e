// Moves the log's changes into the pages, of the history and of every index.
part of store

// Writes the changed pages of the history and of every index to new files, and switches to them and
// to an empty log.
fn Store.checkpoint(edit self) {
  spec was = old @snapshot
  claim before Layout.publish(_, next, _) {
    stays_sound(was.manifest, next) and declares_the_same(was.manifest.indexes, next.indexes)
  }

  // The new history has every line as the old one and the log had it, and no others.
  claim before Layout.publish(_, next, _) {
    next.page_lines == was.manifest.page_lines and every disk: Contents {
      if is_on_disk(disk) and is_sound(was.manifest, disk) {
        every line: Line {
          stored(disk, next.history, next.page_of(line.id)).has(line) == was.has(line, disk)
        }
      }
    }
  }

  claim before Layout.publish(_, next, _) {
    Layout.write_empty_log(number: next.log_file, key: next.log_key()) returned _
  }

  // The command goes on with the store that was published, or else with the one that it had.
  claim if fails { identical(@snapshot, was) }
  claim if succeeds {
    last Layout.publish(_, next, _) returned _
      and identical(@snapshot.manifest, next)
      and every id: Id { @snapshot.logged(id) is none }
  }

  layout = @snapshot.layout
  var next = copy @snapshot.manifest
  numbers = @snapshot.changed_pages()
  for done, number in numbers {
    invariant numbers_its_files(was.manifest, next)
    invariant next.page_lines == was.manifest.page_lines and stays_sound(was.manifest, next)
    invariant declares_the_same(was.manifest.indexes, next.indexes)
    invariant every other: Int {
      numbers[..done].has(other) or next.history.get(other) == was.manifest.history.get(other)
    }

    invariant every disk: Contents {
      if is_on_disk(disk) and is_sound(was.manifest, disk) {
        every other in numbers[..done] {
          was.is_current_page(other, stored(disk, next.history, other), disk)
        }
      }
    }

    @rewrite_page(edit next, number)
  }

  next.name_new_log()
  layout.write_empty_log(next.log_file, next.log_key())
  @switch_to(Snapshot(layout, next))
}

// Writes one page of the history as it is now, and then the same page of every index.
fn Store.rewrite_page(self, edit next: Manifest, number: Int) {
  spec was = old next
  claim every disk: Contents {
    if succeeds and is_on_disk(disk) and is_sound(@snapshot.manifest, disk) {
      @snapshot.is_current_page(number, stored(disk, next.history, number), disk)
        and every index in next.indexes {
          agrees(index, number, stored(disk, next.history, number), disk)
        }
    }
  }

  claim if succeeds { numbers_its_files(old next, next) }

  // It changes no other page.
  claim next.page_lines == was.page_lines and next.indexes.size == was.indexes.size
  claim every other: Int {
    other == number or next.history.get(other) == was.history.get(other)
  }

  claim every at in 0..next.indexes.size {
    differs_only_at(number, was.indexes[at], next.indexes[at])
  }

  page = Batch { lines: @snapshot.current_page(number) }
  next.history[number] = @snapshot.layout.write_page(next.new_file_number(), page)
  for position in 0..next.indexes.size {
    invariant every disk: Contents {
      if is_on_disk(disk) {
        every at in 0..position { agrees(next.indexes[at], number, page.lines, disk) }
      }
    }

    @write_index_page(edit next, position, number, page.lines)
  }
}

// For a command that has done its job whether or not the checkpoint works. Returns whether it did.
fn Store.try_checkpoint(edit self) -> Bool {
  @checkpoint() catch e {
    Log.line("picks: warning: a checkpoint failed: {e}")
    if e is io.Error(failure) and failure.reason is :full {
      old_files.free_room(@snapshot.layout, @snapshot.manifest) catch _ {}
    }

    return false
  }

  true
}
