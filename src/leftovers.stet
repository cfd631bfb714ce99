// Clears up after the program, whatever permissions it has put on what's in a workspace.
import file_details
import io
import ./paths { is_folder }

// Like `io.remove_tree`, this never follows a link.
pub fn remove(path: Path) {
  io.remove_tree(path, durable: false) catch io.Error { reason: :denied, .. } {
    unlock(path)
    io.remove_tree(path, durable: false)
  }
}

// Removes each thing below `top` that's unwanted, and each folder that's then empty. Returns
// whether that includes `top`.
pub fn remove_where(top: Path, is_unwanted: fn(Path, io.Entry) -> Bool fails io.Error) -> Bool {
  if (io.stat_no_follow(top) else return true).kind is not :folder { return false }
  file_details.chmod(top, 0o700)
  for entry in io.list(top) {
    path: Path = "{top}/{entry.name}"
    if is_unwanted(path, entry) { remove(path) } else { _ = remove_where(path, is_unwanted) }
  }

  io.remove_folder_if_empty(top, durable: false)
}

// Makes sure that there's a folder at `path`, and that this user may use it.
pub fn reclaim_folder(path: Path) {
  if not is_folder(path) {
    remove(path)
    io.make_folders(path, durable: false)
  }

  file_details.chmod(path, 0o700)
}

// Gives this user full rights to each folder in a tree.
fn unlock(top: Path) {
  var waiting: List<Path> = [top]
  while waiting.pop() is some(path) {
    if not is_folder(path) { continue }
    file_details.chmod(path, 0o700)
    for name in io.list_names(path) { waiting.push("{path}/{name}") }
  }
}
