// Changes a store. Each command has the store to itself from when it opens it until it drops it.
import io
import ./change_log
import ./condition { Condition, satisfies }
import ./contents { Contents, agrees, is_on_disk, is_sound, stored }
import ./damage { Damaged }
import ./index { Index, Predicate, entries }
import ./layout { Layout, data_folder, log_path, receipt_path }
import ./line {
  Batch, Fetched, GivenStatus, Id, Label, Line, Pick, has_mark, is_unmarked, with_status,
}
import ./location { Location }
import ./manifest { Manifest, PageLines }
import ./old_files { Pin }
import ./picking { Count }
import ./snapshot { Snapshot }
import ./transition { declares_the_same, differs_only_at, keeps_lines, stays_sound, wrote_between }

// The reasons to refuse a request. Nothing has been changed after any of them.
pub type Refusal = no_store | store_exists | no_line(Id) | no_index(Label) | index_exists(Label)

pub Refusal is Shown {
  fn text(self) -> LogLine {
    match self {
      :no_store => "there's no store in that folder (init creates one)"
      :store_exists => "that folder already has a store's files"
      :no_line(id) => "there's no line {id}"
      :no_index(name) => "there's no index named {name}"
      :index_exists(name) => "there's already an index named {name}"
    }
  }
}

pub unique type Store { _turn: io.Lock, snapshot: Snapshot }

// A snapshot that no longer holds up other commands. Its pages aren't removed until it's dropped.
pub unique type View { _pin: Pin, pub readonly snapshot: Snapshot }

// The store's folder has been locked, and not as a reader.
spec fn has_turn(layout: Layout) -> Bool {
  any io.Folder.lock(folder, _, is_shared) returned _ {
    identical(folder, layout.folder) and not is_shared
  }
}

pub fn create(location: Location, page_lines: PageLines) {
  claim before Layout.publish(_, first, _) {
    every disk: Contents { is_sound(first, disk) }
  }

  claim before Layout.publish(_, first, _) { first.is_numbered() }
  claim before Layout.write_empty_log(layout, _, _) { has_turn(layout) }

  layout = location.layout else fail Refusal.no_store
  manifest = Manifest(page_lines)
  _turn = layout.folder.lock()
  layout.folder.make_folders(data_folder)
  if layout.has_store() { fail Refusal.store_exists }

  layout.write_empty_log(manifest.log_file, manifest.log_key())
  layout.publish(manifest, manifest.next_file)
}

// Waits for this command's turn, and recovers from any crash of an earlier one. Recovery is just a
// checkpoint, which copies the log's whole changes to new files, so it's safe to interrupt.
pub fn Store.open(location: Location) -> Store {
  // No change goes into a log that a crash or a failure left unsealed.
  claim if succeeds {
    (any load(_) returned loaded { loaded.1 }) or Store.checkpoint returned _
  }

  var (store, is_sealed) = load(location)
  if not is_sealed { store.checkpoint() }
  store.rebuild_outdated()
  store
}

// Recovers too, so that what it shows can't be lost later. It can still read from a full disk.
pub fn View.open(location: Location) -> View {
  claim if succeeds {
    any old_files.pin(_, pinned) returned _ { identical(pinned, result.snapshot.manifest) }
  }

  var (store, is_sealed) = load(location)
  if is_sealed or store.try_checkpoint() {
    store.rebuild_outdated() catch e { Log.line("picks: warning: rebuilding an index failed: {e}") }
  }

  pin = old_files.pin(store.snapshot.layout, store.snapshot.manifest)
  View { _pin: pin, snapshot: take store.snapshot }
}

// Also returns whether the log is sealed.
fn load(location: Location) -> (Store, Bool) {
  // Nothing is read until it's this command's turn.
  claim before Layout.read_log(layout, _) { has_turn(layout) }

  // The store is the manifest that was read, with the last state of each line in its log.
  claim if succeeds {
    any Layout.read_manifest(_) returned manifest {
      identical(result.0.snapshot.manifest, manifest)
    }
  }

  claim if succeeds {
    any Layout.read_log(_, manifest) returned replay {
      identical(manifest, result.0.snapshot.manifest)
        and result.1 == replay.is_sealed
        and every id: Id {
          result.0.snapshot.logged(id) == replay.lines.filter(line => line.id == id).last()
        }
    }
  }

  var store = load_without_log(location)
  replay = store.snapshot.layout.read_log(store.snapshot.manifest)
  store.snapshot.apply(take replay.lines)
  (store, replay.is_sealed)
}

// Waits for this command's turn, and returns the store as its last checkpoint left it.
fn load_without_log(location: Location) -> Store {
  claim before Layout.read_manifest(layout) { has_turn(layout) }

  layout = location.layout else fail Refusal.no_store
  if not layout.has_store() { fail Refusal.no_store }
  turn = layout.folder.lock()

  // The last command may have been killed between renaming a new manifest and syncing its name.
  layout.folder.sync()

  Store { _turn: turn, snapshot: Snapshot(layout, layout.read_manifest()) }
}

// Gives up a damaged log from its first change that isn't whole. Returns how many lines the store
// then has, or none if the log is sound. Like recovery, it's a checkpoint, so it's safe to
// interrupt.
pub fn salvage(location: Location) -> Size? {
  claim before Layout.read_log(layout, _) { has_turn(layout) }
  claim before Layout.salvage_log(layout, _) { has_turn(layout) }

  // Only damage makes it give up a log, and never a read that failed.
  claim before Store.checkpoint(_) { Layout.read_log failed Damaged(_) }
  claim if succeeds {
    if result is none { Layout.read_log returned _ } else { Store.checkpoint returned _ }
  }

  // Nothing is given up until every page of the history has been read.
  claim before Store.checkpoint(store) {
    every _, file in store.snapshot.manifest.history {
      any Layout.read_page(_, checked) returned _ { checked == file }
    }
  }

  // The checkpoint is of the manifest that was read, with the last state of each salvaged line.
  claim before Store.checkpoint(store) {
    any Layout.read_manifest(_) returned manifest { identical(store.snapshot.manifest, manifest) }
  }

  claim before Store.checkpoint(store) {
    any Layout.salvage_log(_, manifest) returned lines {
      identical(manifest, store.snapshot.manifest) and every id: Id {
        store.snapshot.logged(id) == lines.filter(line => line.id == id).last()
      }
    }
  }

  var store = load_without_log(location)
  layout = store.snapshot.layout
  if not layout.is_log_damaged(store.snapshot.manifest) { return none }

  if not layout.folder.exists(data_folder) {
    // Any pages were lost along with the log, and can't be said to be kept.
    if store.snapshot.last_id > 0 { fail layout.missing(data_folder) }
    layout.folder.make_folders(data_folder)
  }

  // An old manifest's log looks lost too, and the checkpoint would remove every newer page.
  for _, file in store.snapshot.manifest.history { _ = layout.read_page(file) }

  store.snapshot.apply(layout.salvage_log(store.snapshot.manifest))
  store.checkpoint()
  store.snapshot.last_id
}

// Adds all of the picks or none, and returns the first one's id. The others' ids follow it.
pub fn Store.add(take self, take picks: List<Pick>) -> Id {
  proved require every pick in picks { pick.status is not :taken and is_unmarked(pick) }

  // What's committed is these picks, under the ids that follow the last one.
  claim if succeeds {
    result == old @snapshot.last_id + 1
      and any Store.commit(_, change) returned _ {
        change.lines.size == (old picks).size and every at, line in change.lines {
          line.id == result + at and line.pick == (old picks)[at]
        }
      }
  }

  first_id = @snapshot.last_id + 1
  var lines = List<Line>()
  for done, pick in take picks {
    invariant lines.size == done
      and every at, line in lines { line.id == first_id + at and line.pick == (old picks)[at] }

    lines.push(Line { id: first_id + lines.size, pick })
  }

  @commit(Batch { lines })
  first_id
}

// Changes all of the lines or none.
pub fn Store.set_status(take self, ids: Set<Id>, given: GivenStatus) {
  // What's committed is the named lines and no others, each as `with_status` leaves it.
  spec was = old @snapshot
  spec status = given.status
  claim if succeeds { Store.commit returned _ }
  claim before Store.commit(_, change) {
    every disk: Contents {
      if is_on_disk(disk) and is_sound(was.manifest, disk) {
        (every line: Line {
          if was.has(line, disk) and ids.has(line.id) {
            change.lines.has(with_status(line, status))
          }
        })
          and every changed in change.lines {
            ids.has(changed.id)
              and any line: Line { was.has(line, disk) and changed == with_status(line, status) }
          }
      }
    }
  }

  claim before Store.commit(_, change) {
    every changed in change.lines { changed.pick.status is not :taken }
  }

  for id in ids {
    if id > @snapshot.last_id { fail Refusal.no_line(id) }
  }

  var lines = @snapshot.current_lines(ids)
  spec found = lines
  for edit line in lines { line.set_status(given) }
  prove lines == found.map(line => with_status(line, status))

  @commit(Batch { lines })
}

// Gives a picker the most urgent open lines that match a filter. Returns them in that order, with
// the index that found them, or none if it scanned everything.
pub fn Store.take_lines(
  take self,
  picker: Label,
  filter: Condition,
  count: Count,
  may_use_index: Bool,
) -> (List<Line>, Index?) {
  // What it returns is what it committed: at most `count` lines, with the most urgent first.
  spec was = old @snapshot
  claim if succeeds {
    any Store.commit(_, change) returned _ { change.lines == result.0 }
  }

  claim before Store.commit(_, change) {
    change.lines.size <= count and picking.is_by_urgency(change.lines)
  }

  // Each was open and is there once, so no line is given to a picker while it's taken.
  claim before Store.commit(_, change) {
    every disk: Contents {
      if is_on_disk(disk) and is_sound(was.manifest, disk) {
        picking.has_no_repeats(change.lines) and every changed in change.lines {
          any line: Line {
            was.has(line, disk)
              and line.pick.status is :open
              and satisfies(line, filter)
              and picking.is_given(line, changed, picker)
          }
        }
      }
    }
  }

  // An open line that matches is only left out for `count` others that are more urgent.
  claim before Store.commit(_, change) {
    every disk: Contents {
      if is_on_disk(disk) and is_sound(was.manifest, disk) {
        every line: Line {
          if was.has(line, disk) and line.pick.status is :open and satisfies(line, filter) {
            (any changed in change.lines { picking.is_given(line, changed, picker) })
              or picking.is_behind(line, change.lines, count)
          }
        }
      }
    }
  }

  var (lines, used) = @snapshot.most_urgent(picking.available(filter), count, may_use_index)
  spec found = lines
  for edit line in lines { picking.give(edit line, picker) }
  prove lines.size == found.size
    and every at in 0..found.size { picking.is_given(found[at], lines[at], picker) }
  @commit(Batch { lines })
  (lines, used)
}

pub data Confirmation { missing: Int, rest_id: Id? }

// Records what a picker fetched. If that's short and there's a `rest_shelf`, the same change adds a
// line for what's missing.
pub fn Store.confirm(
  take self,
  picker: Label,
  id: Id,
  fetched: Fetched,
  rest_shelf: Label?,
) -> Confirmation {
  proved require if rest_shelf is some(shelf) { not has_mark(shelf) }

  // One change holds the picker's own taken line, as confirmed, and any rest.
  spec was = old @snapshot
  claim if succeeds { Store.commit returned _ }
  claim before Store.commit(_, change) {
    not Store.commit called and every disk: Contents {
      if is_on_disk(disk) and is_sound(was.manifest, disk) {
        any line: Line {
          was.has(line, disk)
            and line.id == id
            and picking.may_confirm(line, picker, fetched)
            and change.lines.size > 0
            and picking.is_confirmed(line, change.lines[0], fetched)
        }
      }
    }
  }

  // No item is lost or fetched twice: the count and the rest add up to the quantity.
  claim before Store.commit(_, change) {
    if change.lines[0].pick.status is :short and rest_shelf is some(shelf) {
      change.lines is [short, rest]
        and fetched + rest.pick.quantity == short.pick.quantity
        and rest.id == was.last_id + 1
        and rest.assignment is none
        and rest.pick == Pick { ..short.pick, shelf, quantity: rest.pick.quantity, status: :open }
    } else {
      change.lines.size == 1
    }
  }

  var line = @snapshot.current_lines(Set.of([id])).first() else fail Refusal.no_line(id)
  missing = picking.confirm(edit line, picker, fetched)

  var lines: List<Line> = [line], rest_id: Id? = none
  if missing > 0 and rest_shelf is some(shelf) {
    rest = Line { id: @snapshot.last_id + 1, pick: picking.rest_of(line.pick, shelf, missing) }
    rest_id = rest.id
    lines.push(rest)
  }

  @commit(Batch { lines })
  Confirmation { missing, rest_id }
}

// Makes all of a picker's taken lines open, and returns how many there were.
pub fn Store.release(take self, picker: Label) -> Size {
  // What's committed is that picker's taken lines and no others, each open and with no picker.
  spec was = old @snapshot
  claim if succeeds {
    any Store.commit(_, change) returned _ { change.lines.size == result }
  }

  claim before Store.commit(_, change) {
    every disk: Contents {
      if is_on_disk(disk) and is_sound(was.manifest, disk) {
        picking.has_no_repeats(change.lines)
          and (every line: Line {
            if was.has(line, disk) and picking.is_held_by(line, picker) {
              change.lines.has(with_status(line, :open))
            }
          })
          and every changed in change.lines {
            any line: Line {
              was.has(line, disk)
                and picking.is_held_by(line, picker)
                and changed == with_status(line, :open)
            }
          }
      }
    }
  }

  var (lines, _) =
    @snapshot.most_urgent(picking.taken_by(picker), Int.max_value(), may_use_index: true)
  spec found = lines
  prove every disk: Contents {
    if is_on_disk(disk) and is_sound(was.manifest, disk) {
      every line: Line {
        found.has(line) == (was.has(line, disk) and picking.is_held_by(line, picker))
      }
    }
  }

  for edit line in lines { line.set_status(:open) }
  prove lines == found.map(line => with_status(line, :open))
  count = lines.size
  @commit(Batch { lines })
  count
}

// Builds an index from the history's pages. The log applies to it as it does to them.
pub fn Store.create_index(take self, name: Label, predicate: Predicate) {
  spec was = old @snapshot.manifest
  claim before Layout.publish(_, next, _) { stays_sound(was, next) and keeps_lines(was, next) }

  claim before Layout.publish(_, next, _) {
    declares_the_same(was.indexes + [Index(name, predicate)], next.indexes)
  }

  // It writes no file twice, and none that the store is using.
  claim before Layout.write_page(_, file, _) { wrote_between(was.next_file, file) }
  claim before Layout.publish(_, next, first_new_file) {
    wrote_between(first_new_file, next.next_file) and if was.is_numbered() { next.is_numbered() }
  }

  var next = copy @snapshot.manifest
  if next.find_index(name) is not none { fail Refusal.index_exists(name) }
  position = next.indexes.size
  next.indexes.push(Index(name, predicate))
  @write_index(edit next, position)
  @switch_to((copy @snapshot).with_manifest(next))
}

// An index that can't be rebuilt stays unused, so that a full disk or a damaged page doesn't stop
// the commands that can do without it, such as the one that drops it.
fn Store.rebuild_outdated(edit self) {
  for position in 0..@snapshot.manifest.indexes.size {
    index = @snapshot.manifest.indexes[position]
    if not index.is_outdated() { continue }
    @rebuild_index(position) catch e {
      // A failed publish may still have replaced the manifest. Going on from the old one would then
      // overwrite the new one's pages.
      if @snapshot.layout.read_manifest() != @snapshot.manifest { fail e }
      Log.line("picks: warning: index {index.name} isn't used or checked until it's rebuilt: {e}")
      old_files.free_room(@snapshot.layout, @snapshot.manifest) catch _ {}
    }
  }
}

fn Store.rebuild_index(edit self, position: Size) {
  proved require position < @snapshot.manifest.indexes.size

  // It's replaced by a new index of the same name and predicate, and the rest stays as it was.
  spec was = old @snapshot.manifest
  claim before Layout.publish(_, next, _) { stays_sound(was, next) and keeps_lines(was, next) }
  claim before Layout.publish(_, next, _) {
    declares_the_same(
      was.indexes.with_item_at(
        position,
        Index(was.indexes[position].name, was.indexes[position].predicate),
      ),
      next.indexes,
    )
  }

  // The command goes on with the same log, and with the manifest that was published or its own.
  claim every id: Id { @snapshot.logged(id) == (old @snapshot).logged(id) }
  claim if fails { identical(@snapshot.manifest, was) }
  claim if succeeds {
    last Layout.publish(_, next, _) returned _ and identical(@snapshot.manifest, next)
  }

  // It writes no file twice, and none that the store is using.
  claim before Layout.write_page(_, file, _) { wrote_between(was.next_file, file) }
  claim before Layout.publish(_, next, first_new_file) {
    wrote_between(first_new_file, next.next_file) and if was.is_numbered() { next.is_numbered() }
  }

  var next = copy @snapshot.manifest
  outdated = @snapshot.manifest.indexes[position]
  next.indexes[position] = Index(outdated.name, outdated.predicate)
  @write_index(edit next, position)
  @switch_to((copy @snapshot).with_manifest(next))
}

// Fills the empty index at `position` from the history's pages.
fn Store.write_index(self, edit next: Manifest, position: Size) {
  proved require position < next.indexes.size and next.indexes[position].pages.is_empty()

  spec was = old next

  history = @snapshot.manifest.history
  for number, _ in history {
    invariant wrote_between(was.next_file, next.next_file)
    invariant keeps_lines(was, next) and next.indexes.size == was.indexes.size
    invariant every at in 0..next.indexes.size {
      at == position or identical(next.indexes[at], was.indexes[at])
    }

    invariant every disk: Contents {
      if is_on_disk(disk) {
        every done: Int {
          if not _rest.has(done) {
            agrees(next.indexes[position], done, stored(disk, history, done), disk)
          }
        }
      }
    }

    @write_index_page(edit next, position, number, @snapshot.stored_page(history, number))
  }
}

pub fn Store.drop_index(take self, name: Label) {
  spec was = old @snapshot.manifest
  claim before Layout.publish(_, next, _) { stays_sound(was, next) and keeps_lines(was, next) }

  claim before Layout.publish(_, next, _) {
    any at, index in was.indexes {
      index.name == name and identical(next.indexes, was.indexes.without(at))
    }
  }

  claim before Layout.publish(_, next, _) {
    if was.is_numbered() { next.is_numbered() }
  }

  var next = copy @snapshot.manifest
  position = next.find_index(name) else fail Refusal.no_index(name)
  _ = next.indexes.remove(position)
  @switch_to((copy @snapshot).with_manifest(next))
}

// Uses up the store, since a failure may leave the log unsealed, and only `open` recovers from
// that.
fn Store.commit(take self, take change: Batch) {
  // It only succeeds once this very change is in the log.
  claim if succeeds {
    (old change).lines.is_empty()
      or any change_log.append(_, _, _, _, logged) returned _ { logged == old change }
  }

  spec was = old @snapshot
  claim before change_log.append(folder, log, receipt, key, _) {
    identical(folder, was.layout.folder)
      and key == was.manifest.log_key()
      and log == log_path(was.manifest.log_file)
      and receipt == receipt_path(was.manifest.log_file)
  }

  // A checkpoint replaces the log, so it has to be given this change as well as the earlier ones.
  claim before Store.checkpoint(store) {
    identical(store.snapshot.manifest, was.manifest) and every id: Id {
      store.snapshot.logged(id)
        == ((old change).lines.filter(line => line.id == id).last() else was.logged(id))
    }
  }

  if change.lines.is_empty() { return }
  layout = @snapshot.layout
  log_file = @snapshot.manifest.log_file
  log_key = @snapshot.manifest.log_key()
  change_log.append(layout.folder, log_path(log_file), receipt_path(log_file), log_key, change)
  @snapshot.apply(take change.lines)
  if @snapshot.logged_lines >= @snapshot.manifest.page_lines { _ = @try_checkpoint() }
}

// For a command that has done its job whether or not the checkpoint works. Returns whether it did.
fn Store.try_checkpoint(edit self) -> Bool {
  @checkpoint() catch e {
    Log.line("picks: warning: a checkpoint failed: {e}")
    if e is io.Error(failure) and failure.reason is :full {
      old_files.free_room(@snapshot.layout, @snapshot.manifest) catch _ {}
    }

    return false
  }

  true
}

// For after a command has run out of room, and has given up its turn.
pub fn clean_up(location: Location) {
  store = load_without_log(location)
  old_files.free_room(store.snapshot.layout, store.snapshot.manifest)
}

// Writes the changed pages of the history and of every index to new files, and switches to them and
// to an empty log.
fn Store.checkpoint(edit self) {
  spec was = old @snapshot
  claim before Layout.publish(_, next, _) {
    stays_sound(was.manifest, next) and declares_the_same(was.manifest.indexes, next.indexes)
  }

  // The new history has every line as the old one and the log had it, and no others.
  claim before Layout.publish(_, next, _) {
    next.page_lines == was.manifest.page_lines and every disk: Contents {
      if is_on_disk(disk) and is_sound(was.manifest, disk) {
        every line: Line {
          stored(disk, next.history, next.page_of(line.id)).has(line) == was.has(line, disk)
        }
      }
    }
  }

  claim before Layout.publish(_, next, _) {
    Layout.write_empty_log(number: next.log_file, key: next.log_key()) returned _
  }

  // The command goes on with the store that was published, or else with the one that it had.
  claim if fails { identical(@snapshot, was) }
  claim if succeeds {
    last Layout.publish(_, next, _) returned _
      and identical(@snapshot.manifest, next)
      and every id: Id { @snapshot.logged(id) is none }
  }

  // It writes no file twice, and none that the store is using.
  claim before Layout.write_page(_, file, _) { wrote_between(was.manifest.next_file, file) }

  claim before Layout.publish(_, next, first_new_file) {
    wrote_between(first_new_file, next.next_file)
      and if was.manifest.is_numbered() { next.is_numbered() }
  }

  claim before Layout.write_empty_log(_, file, _) { wrote_between(was.manifest.next_file, file) }

  layout = @snapshot.layout
  var next = copy @snapshot.manifest
  numbers = @snapshot.changed_pages()
  for done, number in numbers {
    invariant wrote_between(was.manifest.next_file, next.next_file)
    invariant if was.manifest.is_numbered() { next.is_numbered() }
    invariant next.page_lines == was.manifest.page_lines and stays_sound(was.manifest, next)
    invariant declares_the_same(was.manifest.indexes, next.indexes)
    invariant every other: Int {
      numbers[..done].has(other) or next.history.get(other) == was.manifest.history.get(other)
    }

    invariant every disk: Contents {
      if is_on_disk(disk) and is_sound(was.manifest, disk) {
        every other in numbers[..done] {
          was.is_current_page(other, stored(disk, next.history, other), disk)
        }
      }
    }

    @rewrite_page(edit next, number)
  }

  next.name_new_log()
  layout.write_empty_log(next.log_file, next.log_key())
  @switch_to(Snapshot(layout, next))
}

// Writes one page of the history as it is now, and then the same page of every index.
fn Store.rewrite_page(self, edit next: Manifest, number: Int) {
  spec was = old next
  claim every disk: Contents {
    if succeeds and is_on_disk(disk) and is_sound(@snapshot.manifest, disk) {
      @snapshot.is_current_page(number, stored(disk, next.history, number), disk)
        and every index in next.indexes {
          agrees(index, number, stored(disk, next.history, number), disk)
        }
    }
  }

  claim before Layout.write_page(_, file, _) { wrote_between(old next.next_file, file) }
  claim if succeeds { wrote_between(old next.next_file, next.next_file) }
  claim if succeeds and (old next).is_numbered() { next.is_numbered() }

  // It changes no other page.
  claim next.page_lines == was.page_lines and next.indexes.size == was.indexes.size
  claim every other: Int {
    other == number or next.history.get(other) == was.history.get(other)
  }

  claim every at in 0..next.indexes.size {
    differs_only_at(number, was.indexes[at], next.indexes[at])
  }

  page = Batch { lines: @snapshot.current_page(number) }
  next.history[number] = @snapshot.layout.write_page(next.new_file_number(), page)
  for position in 0..next.indexes.size {
    invariant every disk: Contents {
      if is_on_disk(disk) {
        every at in 0..position { agrees(next.indexes[at], number, page.lines, disk) }
      }
    }

    @write_index_page(edit next, position, number, page.lines)
  }
}

// Makes one page of the index at `position` agree with `lines`, which are that page of the history.
fn Store.write_index_page(self, edit next: Manifest, position: Size, number: Int, lines: [Line]) {
  proved require position < next.indexes.size
  claim every disk: Contents {
    if succeeds and is_on_disk(disk) { agrees(next.indexes[position], number, lines, disk) }
  }

  claim before Layout.write_page(_, file, _) { wrote_between(old next.next_file, file) }
  claim if succeeds { wrote_between(old next.next_file, next.next_file) }
  claim if succeeds and (old next).is_numbered() { next.is_numbered() }

  // It changes no other page.
  claim identical(next, Manifest { ..old next, next_file: next.next_file, indexes: next.indexes })
  claim next.indexes.size == old next.indexes.size
  claim differs_only_at(number, (old next).indexes[position], next.indexes[position])
  claim every at in 0..next.indexes.size {
    at == position or identical(next.indexes[at], (old next).indexes[at])
  }

  page = Batch { lines: entries(lines, next.indexes[position].predicate.condition) }
  if page.lines.is_empty() {
    _ = next.indexes[position].pages.swap_remove(number)
  } else {
    file = @snapshot.layout.write_page(next.new_file_number(), page)
    next.indexes[position].pages[number] = file
  }
}

fn Store.switch_to(edit self, take next: Snapshot) {
  // Files are only removed once the manifest that does without them has been published.
  claim before old_files.remove_unused(_, kept) {
    last Layout.publish(_, published, _) returned _ and identical(published, kept)
  }

  next.layout.publish(next.manifest, @snapshot.manifest.next_file)
  @snapshot = next
  old_files.remove_unused(@snapshot.layout, @snapshot.manifest) catch e {
    Log.line("picks: warning: old files weren't removed: {e}")
  }
}
