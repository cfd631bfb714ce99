// Tells whether a file or a folder has changed, without reading its contents.
import bytes { Bytes }
import file_details
import file_trees
import io
import system { FileTime }
import tasks
import unix { Metadata }

// A mark for a path, and for each one below it.
pub type Fingerprint = List<Mark>

// The system sets `changed` at every change, even of the mode, and no program can set it back as it
// can `modified`. The other fields are for a disk that doesn't keep that time.
pub data Mark {
  path: List<u8>,
  inode: Int,
  size: Int,
  mode: Int,
  modified: FileTime,
  changed: FileTime,
}

pub Mark is Bytes

pub fn mark(path: [u8], found: Metadata) -> Mark {
  Metadata { inode, size, mode, modified, changed, .. } = found
  Mark { path, inode, size, mode, modified, changed }
}

// Fails with `denied` if there's a folder that can't be looked into.
pub fn of(path: Path) -> Fingerprint {
  var marks = Fingerprint()
  if io.stat_no_follow(path) is none { return marks }

  file_trees.walk_file_or_folder(path, entry => {
    if entry.event is :failed(reason) { fail file_trees.error_at(entry, reason) }
    if entry.event is :found(_) and file_trees.metadata_of(entry) is some(found) {
      marks.push(mark(entry.relative_path, found))
    }

    :enter
  })

  marks
}

// Like `of`, but leaves out the paths that `skips` picks, which are written like a/b, and what's in
// a folder that this user can't enter. It does fail for one that can be entered but not listed.
pub fn of_reachable(path: Path, skips: fn(Str) -> Bool) -> Fingerprint {
  // The limits would count `walk_file_or_folder` as a write.
  top = file_details.metadata(path, follow: false) else fail io.error(path, :missing)
  if top.kind is not :folder { return [mark([], top)] }

  var marks = Fingerprint()
  file_trees.walk(path, entry => {
    below = system.decode_file_name(entry.relative_path)
    if skips(below) { return :skip }
    if entry.event is :failed(reason)
        and not (reason is :denied and path.inside(below) is some(folder) and is_closed(folder)) {
      fail file_trees.error_at(entry, reason)
    }

    if entry.event is :found(_) {
      found = file_trees.metadata_of(entry) catch io.Error { reason: :denied, .. } { none }
      if found is some(details) { marks.push(mark(entry.relative_path, details)) }
    }

    :enter
  })

  marks
}

// No name can be looked up in a folder that can't be entered, whether it's there or not.
fn is_closed(folder: Path) -> Bool {
  _ = io.stat_no_follow("{folder}/any") catch io.Error { reason: :denied, .. } { return true }
  false
}

// Longer than a tick of any disk's clock. The slowest count in steps of 2 seconds.
const longest_tick = 3s

// A change in the same tick of the disk's clock as the one before it leaves `changed` as it was. So
// fingerprints only show the changes that come after this has returned. It makes and removes a file
// at `probe`, to read that clock.
pub fn wait_for_tick(probe: Path) {
  began = Clock.monotonic()
  first = disk_time(probe)
  while disk_time(probe) == first and Clock.monotonic() - began < longest_tick {
    if tasks.sleep(1ms) is not :woke { fail io.error(probe, :canceled) }
  }
}

fn disk_time(probe: Path) -> FileTime {
  time = file_details.metadata_of(io.open_to_write(probe, durable: false)).changed
  io.remove(probe, durable: false)
  time
}
