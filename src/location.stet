// The folder that a command's path led to when the command began. It stays open, so the command
// keeps to that store even if the folder is moved, or the path comes to lead to another.
import io
import ./layout { Layout }

pub type Location {
  path: Path,
  pub readonly layout: Layout?,  // none if there was no folder
}

pub fn Location.find(path: Path) -> Location {
  folder = io.Folder.open_to_edit(path) catch io.Error { reason: :missing | :not_folder, .. } {
    return Location { path, layout: none }
  }

  Location { path, layout: Layout { folder } }
}

// Makes the folder if it's missing.
pub fn Location.create(path: Path) -> Location {
  Location { path, layout: Layout { folder: io.Folder.open_or_create(path) } }
}

// Whether the path no longer leads to the folder that was opened.
pub fn Location.has_moved(self) -> Bool {
  layout = @layout else return false
  opened = layout.folder.stat() else return true
  not (io.stat(@path) is some(now) and now.is_same_file(opened))
}
