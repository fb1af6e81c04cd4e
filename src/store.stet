// Changes a store. Each command has the store to itself from when it opens it until it drops it.
//
// This file has the turns, recovery, and the two ways that a change takes effect: `commit` adds it
// to the log, and `switch_to` replaces the manifest. The parts in store/ have the changes.
import io
import ./change_log
import ./condition { Condition, satisfies }
import ./contents { Contents, agrees, is_on_disk, is_sound, stored }
import ./damage { Damaged }
import ./index { Index, Predicate, entries }
import ./layout { Layout, data_folder, log_path, receipt_path }
import ./line {
  Batch, Fetched, GivenStatus, Id, Label, Line, Pick, has_mark, is_unmarked, with_status,
}
import ./location { Location }
import ./manifest { Manifest, PageLines }
import ./old_files { Pin }
import ./picking { Count }
import ./snapshot { Snapshot }
import ./transition {
  declares_the_same, differs_only_at, keeps_lines, numbers_its_files, stays_sound, wrote_between,
}

part store/changes, store/checkpoint, store/indexes, store/salvage

// The reasons to refuse a request. Nothing has been changed after any of them.
pub type Refusal = no_store | store_exists | no_line(Id) | no_index(Label) | index_exists(Label)

pub Refusal is Shown {
  fn text(self) -> LogLine {
    match self {
      :no_store => "there's no store in that folder (init creates one)"
      :store_exists => "that folder already has a store's files"
      :no_line(id) => "there's no line {id}"
      :no_index(name) => "there's no index named {name}"
      :index_exists(name) => "there's already an index named {name}"
    }
  }
}

pub unique type Store { _turn: io.Lock, snapshot: Snapshot }
  // A checkpoint or the building of an index writes no file twice, and none that the store is
  // using. `rebuild_outdated` runs several of those, and `switch_to` is just the end of one.
  claim every method except [rebuild_outdated, switch_to] {
    before Layout.write_page(_, file, _) { wrote_between(old @snapshot.manifest.next_file, file) }
  }

  claim every method except [rebuild_outdated, switch_to] {
    before Layout.write_empty_log(_, file, _) {
      wrote_between(old @snapshot.manifest.next_file, file)
    }
  }

  claim every method except [rebuild_outdated, switch_to] {
    before Layout.publish(_, next, first_new_file) {
      wrote_between(first_new_file, next.next_file)
        and if (old @snapshot.manifest).is_numbered() { next.is_numbered() }
    }
  }

// A snapshot that no longer holds up other commands. Its pages aren't removed until it's dropped.
pub unique type View { _pin: Pin, pub readonly snapshot: Snapshot }

// The store's folder has been locked, and not as a reader.
spec fn has_turn(layout: Layout) -> Bool {
  any io.Folder.lock(folder, _, is_shared) returned _ {
    identical(folder, layout.folder) and not is_shared
  }
}

pub fn create(location: Location, page_lines: PageLines) {
  claim before Layout.publish(_, first, _) {
    every disk: Contents { is_sound(first, disk) }
  }

  claim before Layout.publish(_, first, _) { first.is_numbered() }
  claim before Layout.write_empty_log(layout, _, _) { has_turn(layout) }

  layout = location.layout else fail Refusal.no_store
  manifest = Manifest(page_lines)
  _turn = layout.folder.lock()
  layout.folder.make_folders(data_folder)
  if layout.has_store() { fail Refusal.store_exists }

  layout.write_empty_log(manifest.log_file, manifest.log_key())
  layout.publish(manifest, manifest.next_file)
}

// Waits for this command's turn, and recovers from any crash of an earlier one. Recovery is just a
// checkpoint, which copies the log's whole changes to new files, so it's safe to interrupt.
pub fn Store.open(location: Location) -> Store {
  // No change goes into a log that a crash or a failure left unsealed.
  claim if succeeds {
    (any load(_) returned loaded { not loaded.needs_recovery }) or Store.checkpoint returned _
  }

  loaded = load(location)
  var store = take loaded.store
  if loaded.needs_recovery { store.checkpoint() }
  store.rebuild_outdated()
  store
}

// Recovers too, so that what it shows can't be lost later. It can still read from a full disk.
pub fn View.open(location: Location) -> View {
  claim if succeeds {
    any old_files.pin(_, pinned) returned _ { identical(pinned, result.snapshot.manifest) }
  }

  loaded = load(location)
  var store = take loaded.store
  if not loaded.needs_recovery or store.try_checkpoint() {
    store.rebuild_outdated() catch e { Log.line("picks: warning: rebuilding an index failed: {e}") }
  }

  pin = old_files.pin(store.snapshot.layout, store.snapshot.manifest)
  View { _pin: pin, snapshot: take store.snapshot }
}

unique type Loaded { store: Store, needs_recovery: Bool }

fn load(location: Location) -> Loaded {
  // Nothing is read until it's this command's turn.
  claim before Layout.read_log(layout, _) { has_turn(layout) }

  // The store is the manifest that was read, with the last state of each line in its log.
  claim if succeeds {
    any Layout.read_manifest(_) returned manifest {
      identical(result.store.snapshot.manifest, manifest)
    }
  }

  claim if succeeds {
    any Layout.read_log(_, manifest) returned replay {
      identical(manifest, result.store.snapshot.manifest)
        and result.needs_recovery == not replay.is_sealed
        and every id: Id {
          result.store.snapshot.logged(id) == replay.lines.filter(line => line.id == id).last()
        }
    }
  }

  var store = load_without_log(location)
  replay = store.snapshot.layout.read_log(store.snapshot.manifest)
  store.snapshot.apply(take replay.lines)
  Loaded { store, needs_recovery: not replay.is_sealed }
}

// Waits for this command's turn, and returns the store as its last checkpoint left it.
fn load_without_log(location: Location) -> Store {
  claim before Layout.read_manifest(layout) { has_turn(layout) }

  layout = location.layout else fail Refusal.no_store
  if not layout.has_store() { fail Refusal.no_store }
  turn = layout.folder.lock()

  // The last command may have been killed between renaming a new manifest and syncing its name.
  layout.folder.sync()

  Store { _turn: turn, snapshot: Snapshot(layout, layout.read_manifest()) }
}

// Uses up the store, since a failure may leave the log unsealed, and only `open` recovers from
// that.
fn Store.commit(take self, take change: Batch) {
  // It only succeeds once this very change is in the log.
  claim if succeeds {
    (old change).lines.is_empty()
      or any change_log.append(_, _, _, _, logged) returned _ { logged == old change }
  }

  spec was = old @snapshot
  claim before change_log.append(folder, log, receipt, key, _) {
    identical(folder, was.layout.folder)
      and key == was.manifest.log_key()
      and log == log_path(was.manifest.log_file)
      and receipt == receipt_path(was.manifest.log_file)
  }

  // A checkpoint replaces the log, so it has to be given this change as well as the earlier ones.
  claim before Store.checkpoint(store) {
    identical(store.snapshot.manifest, was.manifest) and every id: Id {
      store.snapshot.logged(id)
        == ((old change).lines.filter(line => line.id == id).last() else was.logged(id))
    }
  }

  if change.lines.is_empty() { return }
  layout = @snapshot.layout
  log_file = @snapshot.manifest.log_file
  log_key = @snapshot.manifest.log_key()
  change_log.append(layout.folder, log_path(log_file), receipt_path(log_file), log_key, change)
  @snapshot.apply(take change.lines)
  if @snapshot.logged_lines >= @snapshot.manifest.page_lines { _ = @try_checkpoint() }
}

fn Store.switch_to(edit self, take next: Snapshot) {
  // Files are only removed once the manifest that does without them has been published.
  claim before old_files.remove_unused(_, kept) {
    last Layout.publish(_, published, _) returned _ and identical(published, kept)
  }

  next.layout.publish(next.manifest, @snapshot.manifest.next_file)
  @snapshot = next
  old_files.remove_unused(@snapshot.layout, @snapshot.manifest) catch e {
    Log.line("picks: warning: old files weren't removed: {e}")
  }
}

// For after a command has run out of room, and has given up its turn.
pub fn clean_up(location: Location) {
  store = load_without_log(location)
  old_files.free_room(store.snapshot.layout, store.snapshot.manifest)
}
