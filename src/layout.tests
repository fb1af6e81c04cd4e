import system { FakeDisk }
import ./samples { bolt_line }

with Fs, Disk, FileInfo, FileControl = FakeDisk.new()

fn open_layout() -> Layout { Layout { folder: io.Folder.open_or_create("db") } }

fn one_line() -> Batch { Batch { lines: [bolt_line(1)] } }

fn publish_one_page(layout: Layout) -> Manifest {
  layout.folder.make_folders(data_folder)
  var manifest = Manifest(10)
  layout.write_empty_log(manifest.log_file, manifest.log_key())
  number = manifest.new_file_number()
  manifest.history[0] = layout.write_page(number, one_line())
  layout.publish(manifest, number)
  manifest
}

test "what's published survives a power cut" {
  manifest = publish_one_page(open_layout())
  Disk.restart(each(0..10))
  layout = open_layout()
  expect layout.read_manifest() == manifest
  expect layout.read_page(manifest.history[0]) == one_line().lines
  expect layout.read_log(manifest) == Replay { lines: [], is_sealed: true }
}

test "a page under another page's name is damage" {
  layout = open_layout()
  _ = publish_one_page(layout)
  io.rename("db/data/2.page", "db/data/3.page")
  expect layout.read_page(PageFile { number: 3, line_count: 1 }) fails Damaged.file(
    "db/data/3.page"
  )
}
