// Removes the files that a store no longer uses, apart from those that a running query still needs.
//
// A query pins the pages that it may read. Page file N is pinned by a shared lock on byte N of the
// data folder. A lock takes no room on the disk, and ends with its process, however that ends.
import file_trees
import io
import system { Disk }
import ./layout { DataFile, Layout, data_folder, data_path, log_name, page_name, receipt_name }
import ./manifest { Manifest }

// Removes the pages, logs and receipts that the published manifest doesn't name, and what's left of
// any save that was interrupted. What a query still needs is left for a later command to remove.
pub fn remove_unused(layout: Layout, manifest: Manifest) {
  claim before io.Folder.remove(_, path, _) {
    last data_path(name) returned named and named == path and not is_in_use(name, manifest)
  }

  claim before io.Folder.remove(_, path, _) {
    last data_path(name) returned named
      and named == path
      and if DataFile.parse(name)?.page_number() is some(number) {
        any is_pinned(_, asked) returned false { asked == number }
      }
  }

  // A query from before pins locks the whole data folder, and doesn't say which files it needs.
  data = layout.folder.subfolder(data_folder)
  _no_unpinned_queries = data.lock(0s) catch io.Error { reason: :busy, .. } { return }

  var used = Set.of(manifest.page_files().map(page_name))
  used.add(log_name(manifest.log_file))
  used.add(receipt_name(manifest.log_file))
  for name in data.list_names() {
    if used.has(name) { continue }
    file = DataFile.parse(name)
    if file is none and not file_trees.is_unfinished(name) { continue }
    if file?.page_number() is some(number) and is_pinned(data, number) { continue }
    layout.folder.remove(data_path(name), durable: false)
  }

  layout.folder.sync(data_folder)
}

spec fn is_in_use(name: Str, manifest: Manifest) -> Bool {
  name == log_name(manifest.log_file)
    or name == receipt_name(manifest.log_file)
    or any file in manifest.page_files() { name == page_name(file) }
}

// Removes what was written to replace `manifest`, after that has failed. It could otherwise keep
// the disk full, and stop the checkpoint that would remove it.
pub fn free_room(layout: Layout, manifest: Manifest) {
  // A failed publish may still have replaced the manifest, so this goes by the one on the disk.
  claim before remove_unused(_, kept) {
    any Layout.read_manifest(_) returned saved { saved == kept }
  }

  if layout.read_manifest() == manifest { remove_unused(layout, manifest) }
}

pub unique type Pin { _folder: io.Folder }

// Keeps a manifest's pages from being removed, until the result is dropped. Its log isn't kept,
// since that's read just once.
pub fn pin(layout: Layout, manifest: Manifest) -> Pin {
  data = layout.folder.subfolder(data_folder)
  present = data.list_names().filter_map(name => DataFile.parse(name)?.page_number())
  Pin(data, Set.of(manifest.page_files().map(file => file.number)), present)
}

// The system compares each new lock with all the others, which takes seconds for 20,000 of them.
const max_locks = 1000

// Pins the `wanted` ones of the page files that are `present`. A run of them takes one lock, which
// also covers the numbers of files that are gone for good.
fn Pin.new(take folder: io.Folder, wanted: Set<Size>, present: [Size]) -> Pin {
  numbers = present.sorted()
  var spans = numbers
    .chunks_by(number => wanted.has(number))
    .filter(run => wanted.has(run[0]))
    .map(run => (run[0], run[run.size - 1]))

  // That keeps other files too, but only some that are here already.
  if spans.size > max_locks { spans = [(spans[0].0, spans[spans.size - 1].1)] }

  for (first, last) in spans {
    if Disk.lock(folder.handle, first, last - first + 1, :shared) is :failed(reason) {
      fail folder.error("", reason)
    }
  }

  Pin { _folder: folder }
}

fn is_pinned(folder: io.Folder, number: Size) -> Bool {
  match Disk.is_locked(folder.handle, number, 1) {
    :locked => true
    :unlocked => false
    :failed(reason) => fail folder.error("", reason)
  }
}
