// Gets a store working again when its log or its receipt is damaged.
part of store

// Gives up a damaged log from its first change that isn't whole. Returns how many lines the store
// then has, or none if the log is sound. Like recovery, it's a checkpoint, so it's safe to
// interrupt.
pub fn salvage(location: Location) -> Size? {
  claim before Layout.read_log(layout, _) { has_turn(layout) }
  claim before Layout.salvage_log(layout, _) { has_turn(layout) }

  // Only damage makes it give up a log, and never a read that failed.
  claim before Store.checkpoint(_) { Layout.read_log failed Damaged(_) }
  claim if succeeds {
    if result is none { Layout.read_log returned _ } else { Store.checkpoint returned _ }
  }

  // Nothing is given up until every page of the history has been read.
  claim before Store.checkpoint(store) {
    every _, file in store.snapshot.manifest.history {
      any Layout.read_page(_, checked) returned _ { checked == file }
    }
  }

  // The checkpoint is of the manifest that was read, with the last state of each salvaged line.
  claim before Store.checkpoint(store) {
    any Layout.read_manifest(_) returned manifest { identical(store.snapshot.manifest, manifest) }
  }

  claim before Store.checkpoint(store) {
    any Layout.salvage_log(_, manifest) returned lines {
      identical(manifest, store.snapshot.manifest) and every id: Id {
        store.snapshot.logged(id) == lines.filter(line => line.id == id).last()
      }
    }
  }

  var store = load_without_log(location)
  layout = store.snapshot.layout
  if not layout.is_log_damaged(store.snapshot.manifest) { return none }

  if not layout.folder.exists(data_folder) {
    // Any pages were lost along with the log, and can't be said to be kept.
    if store.snapshot.last_id > 0 { fail layout.missing(data_folder) }
    layout.folder.make_folders(data_folder)
  }

  // An old manifest's log looks lost too, and the checkpoint would remove every newer page.
  for _, file in store.snapshot.manifest.history { _ = layout.read_page(file) }

  store.snapshot.apply(layout.salvage_log(store.snapshot.manifest))
  store.checkpoint()
  store.snapshot.last_id
}
