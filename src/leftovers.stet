// Clears up after the program, whatever permissions it has put on what's in a workspace.
import file_details
import io

// Like `io.remove_tree`, this never follows a link.
pub fn remove(path: Path) {
  io.remove_tree(path, durable: false) catch io.Error { reason: :denied, .. } {
    unlock(path)
    io.remove_tree(path, durable: false)
  }
}

// Makes sure that there's a folder at `path`, and that this user may use it.
pub fn reclaim_folder(path: Path) {
  if io.stat_no_follow(path)?.kind != :folder {
    remove(path)
    io.make_folders(path, durable: false)
  }

  file_details.chmod(path, 0o700)
}

// Gives this user full rights to each folder in a tree.
fn unlock(top: Path) {
  var waiting: List<Path> = [top]
  while waiting.pop() is some(path) {
    if io.stat_no_follow(path)?.kind != :folder { continue }
    file_details.chmod(path, 0o700)
    for name in io.list_names(path) { waiting.push("{path}/{name}") }
  }
}
