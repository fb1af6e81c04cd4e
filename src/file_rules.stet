// The only routes by which the whole program reaches a store's files. The compiler checks these, so
// no new code can go around the claims on the functions that they name.
part of main

// A manifest is only published by these, and each claims that it leaves the indexes in step.
claim never uses Layout.publish except [
  store.create,
  Store.build_index,
  Store.drop_index,
  Store.checkpoint,
]

// Pages, logs and removals only come from these, whose claims say which files they may touch.
claim never uses Layout.write_page except [Store.build_index, Store.checkpoint]
claim never uses Layout.write_empty_log except [store.create, Store.checkpoint]
claim never uses old_files.remove_unused except [Store.switch_to, old_files.free_room]
claim never uses change_log.append except [Store.commit]

// Its callers claim which indexes the new manifest declares.
claim never uses Store.build_index except [Store.create_index, Store.rebuild_index]

// It's only safe during a command's turn, which each of these has.
claim never uses old_files.free_room except [
  Store.rebuild_outdated,
  Store.try_checkpoint,
  store.clean_up,
]

// How files are reached: only through an open folder, since a path can come to lead to another
// store.
claim never uses files except [
  Location.find,
  Location.create,
  Location.has_moved,
  io.Folder.subfolder,
  io.Folder.lock,
  io.Folder.exists,
  io.Folder.list,
  io.Folder.list_names,
  io.Folder.read,
  io.Folder.make_folders,
  io.Folder.save,
  io.Folder.remove,
  io.Folder.sync,
  io.Folder.sync_all,
  io.Folder.open_to_write,
  io.File.size,
  io.File.write_at,
  io.File.resize,
  io.File.sync,
  Disk.lock,
  Disk.is_locked,
]

// How files are changed: apart from folders, locks and syncs, only by the five functions whose
// callers are listed above.
claim never uses files except [
  files.read,
  Location.find,
  Location.create,
  Disk.lock,
  io.Folder.lock,
  io.Folder.sync,
  io.Folder.make_folders,
  change_log.append,
  Layout.write_page,
  Layout.write_empty_log,
  Layout.publish,
  old_files.remove_unused,
]
