// The files in a store's folder:
//
//     manifest        names the files below that are in use
//     data/N.page     one page of lines, which never changes once a manifest names it
//     data/N.log      the changes that the pages don't have yet
//     data/N.receipt  where that log's last change ends
//
// Every earlier version's stores still open. The code names a version by the first thing below that
// it lacked, and it lacked all of the later ones too. README.md has the advice for users.
//
//     before receipts       A log had no receipt (`read_receipt`, `change_log.replay`).
//     before salts          The manifest had no `log_salt`, and no `checksum` of each page. A
//                           receipt began empty (`read_receipt`, `read_page`, `Manifest.log_key`).
//     before pickers        No line was taken, or had an `assignment`.
//     before aisle order    Shelves were compared byte by byte (`Index.is_outdated`).
//     before pins           A query locked the whole data folder (`old_files.remove_unused`), and
//                           an item or a shelf could have a byte-order mark (`GivenLabel`).
import bytes
import file_trees
import io
import ./change_log { Replay }
import ./damage { Damaged }
import ./frame
import ./line { Batch, Line }
import ./manifest { Manifest, PageFile, first_log }

// The key of the manifest's frame. No page has it, since files are numbered from 1.
const manifest_key = 0

pub data Layout { folder: io.Folder }

// These paths are all below that folder.
const manifest_path = "manifest"
pub const data_folder = "data"

pub fn page_path(file: PageFile) -> Text { data_path(page_name(file)) }
pub fn log_path(number: Size) -> Text { data_path(log_name(number)) }
pub fn receipt_path(number: Size) -> Text { data_path(receipt_name(number)) }
pub fn data_path(name: Str) -> Text { "{data_folder}/{name}" }

// These names are all in the data folder.
pub fn page_name(file: PageFile) -> Text { "{file.number}.page" }
pub fn log_name(number: Size) -> Text { "{number}.log" }
pub fn receipt_name(number: Size) -> Text { "{number}.receipt" }

pub type Kind = page | log | receipt
pub data DataFile { number: u64, kind: Kind }

// Takes one of those names apart. Returns none for any other name.
pub fn DataFile.parse(name: Str) -> DataFile? {
  (number, kind) = name.cut('.')
  DataFile { number: try number.to_u64(), kind: try Kind.from_name(try kind) }
}

pub fn DataFile.page_number(self) -> Size? {
  if @kind is :page { Size.of(@number) } else { none }
}

// Whether there's more than an interrupted `init` leaves. A store that has lost its manifest
// counts.
pub fn Layout.has_store(self) -> Bool {
  if @folder.exists(manifest_path) { return true }
  entries = @folder.list(data_folder) catch io.Error { reason: :missing | :not_folder, .. } {
    return false
  }

  entries.any(entry => {
    entry.stat.size > 0
      and entry.name != receipt_name(first_log)
      and not file_trees.is_unfinished(entry.name)
  })
}

pub fn Layout.read_manifest(self) -> Manifest {
  path = manifest_path
  contents = @read_file(path)
  payload = frame.decode_file(contents, manifest_key) else fail @damaged(path)
  bytes.try_decode<Manifest>(payload) else fail @damaged(path)
}

pub fn Layout.read_page(self, file: PageFile) -> List<Line> {
  path = page_path(file)
  contents = @read_file(path)

  // A page that's whole may still be another store's, or another copy's.
  if file.checksum is not none and frame.checksum_in(contents) != file.checksum {
    fail @damaged(path)
  }

  payload = frame.decode_file(contents, file.number) else fail @damaged(path)
  batch = bytes.try_decode<Batch>(payload) else fail @damaged(path)
  batch.lines
}

pub fn Layout.read_log(self, manifest: Manifest) -> Replay {
  number = manifest.log_file
  contents = @read_file(log_path(number))
  receipt = @read_receipt(manifest)
  change_log.replay(contents, receipt, manifest.log_key()) catch damage {
    fail @damaged(match damage {
      :log => log_path(number)
      :receipt => receipt_path(number)
    })
  }
}

// Whether the log or its receipt is damaged or missing. A read that fails is neither.
pub fn Layout.is_log_damaged(self, manifest: Manifest) -> Bool {
  _ = @read_log(manifest) catch Damaged(_) { return true }
  false
}

pub fn Layout.salvage_log(self, manifest: Manifest) -> List<Line> {
  contents = @folder.read(log_path(manifest.log_file)) catch io.Error { reason: :missing, .. } {
    return []
  }

  change_log.salvage(contents, manifest.log_key())
}

fn Layout.read_receipt(self, manifest: Manifest) -> List<u8>? {
  path = receipt_path(manifest.log_file)
  if manifest.log_salt is none {
    // A log from before salts began with an empty receipt, and one from before receipts has none.
    receipt = @folder.read(path) catch io.Error { reason: :missing, .. } { return none }
    return if receipt.is_empty() { change_log.receipt_for(0, manifest.log_key()) } else { receipt }
  }

  // It's saved before a manifest names it, and then written in place. No crash changes its size.
  receipt = @read_file(path)
  if receipt.size != change_log.receipt_size { fail @damaged(path) }
  receipt
}

// Reads a file that the store has to have.
fn Layout.read_file(self, path: Str) -> List<u8> {
  @folder.read(path) catch io.Error { reason: :missing, .. } { fail @missing(path) }
}

pub fn Layout.missing(self, path: Str) -> Damaged { :missing(@full_name(path)) }
fn Layout.damaged(self, path: Str) -> Damaged { :file(@full_name(path)) }

// A file is reported under the same name whether or not the store's path ends in `/.`.
fn Layout.full_name(self, path: Str) -> Text {
  var folder = @folder.name[..]
  while folder.strip_suffix("/.") is some(shorter) { folder = shorter }
  "{folder}/{path}"
}

// The page isn't durable until `publish`. It replaces any file that a crash left with its number.
pub fn Layout.write_page(self, number: Size, page: Batch) -> PageFile {
  contents = frame.encode(bytes.encode(page), number, 0)
  file = PageFile { number, line_count: page.lines.size, checksum: frame.checksum_in(contents) }
  @folder.save(page_path(file), contents, durable: false)
  file
}

pub fn Layout.write_empty_log(self, number: Size, key: Size) {
  @folder.save(log_path(number), [])
  @folder.save(receipt_path(number), change_log.receipt_for(0, key))
}

// Switches the store to a manifest whose page files from `first_new_file` on were just written.
pub fn Layout.publish(self, manifest: Manifest, first_new_file: Size) {
  // Its callers acknowledge a change and remove the old files, so it can't hide a failed save.
  claim if succeeds {
    any io.Folder.save(_, path, _, _, _) returned _ { path == manifest_path }
  }

  // The manifest is saved durably, and after the syncs of the new pages and of their names.
  claim before io.Folder.save(_, _, _, _, is_durable) {
    is_durable and io.Folder.sync_all returned _ and io.Folder.sync returned _
  }

  claim before io.Folder.sync_all(_, paths) {
    every file in manifest.page_files() {
      if file.number >= first_new_file { paths.has(page_path(file)) }
    }
  }

  new_files = manifest.page_files().filter(file => file.number >= first_new_file)
  @folder.sync_all(new_files.map(file => page_path(file)))
  @folder.sync(data_folder)
  @folder.save(manifest_path, frame.encode(bytes.encode(manifest), manifest_key, 0))
}
