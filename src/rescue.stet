// Moves what the program left in a workspace to rescued-N/trial-M, in the records. It removes and
// overwrites nothing, and follows no link.
import bytes { Bytes }
import file_details
import io
import system
import ./paths { is_folder, join }

// What the launcher made in a workspace, by paths like "a/b". The rest is the program's.
pub data Layout {
  // The folders of add-ons. Nothing in these is kept, unless it's in one of `folders`.
  addon_folders: Set<Text> = Set(),
  // The other folders, and where each one's files go in the trial's folder, as in "" or "/a/b".
  folders: Map<Text, Text> = Map(),
  // The links in those, and their targets.
  links: Map<Text, Text> = Map(),
}

// All that it takes to rescue one trial's files.
pub data Ledger { run: Int, trial: Size, layout: Layout }

pub Ledger is Bytes { is_saved = true }

// The paths in a workspace that couldn't be moved or looked through, and why.
pub type Stuck = Map<Text, system.FsError>

// `shelter` is the folder in the records that got files, if any did.
pub data Outcome { shelter: Text? = none, stuck: Stuck = Map() }

pub fn move_strays(workspace: Path, ledger: Ledger, top: Path) -> Outcome {
  claim never uses files except [
    files.read,
    io.rename_new,
    io.sync,
    file_details.make_folder,
    file_details.chmod,
  ]

  var outcome = Outcome {}
  for folder, destination in ledger.layout.folders {
    strays = find_strays(workspace, folder, ledger.layout) catch e {
      outcome.stuck[folder] = e.reason
      continue
    }

    if strays.is_empty() { continue }
    (shelter, to) = make_destination(top, ledger, destination) catch e {
      for name in strays { outcome.stuck[join(folder, name)] = e.reason }
      continue
    }

    for name in strays {
      move(at(workspace, join(folder, name)), to, name) catch e {
        outcome.stuck[join(folder, name)] = e.reason
        continue
      }

      outcome.shelter = shelter
    }

    // Until the moves are on the disk, removing the old folder could lose them in a power cut.
    io.sync(to) catch e { outcome.stuck[folder] = e.reason }
  }

  outcome
}

// Whether a folder of rescued files could have this name.
pub fn is_shelter_name(name: Str) -> Bool {
  (name.strip_prefix("rescued-") else return false).split('-')
    .all(part => part.to_u64() is not none)
}

// Returns the name of the run's folder, and the path of `destination` in the trial's.
fn make_destination(top: Path, ledger: Ledger, destination: Str) -> (Text, Path) {
  shelter = make_way(top, "rescued-{ledger.run}", mode: 0o700)
  var to: Path = "{top}/{shelter}"
  for name in "trial-{ledger.trial}{destination}".split('/') { to = "{to}/{make_way(to, name)}" }
  (shelter, to)
}

fn at(workspace: Path, path: Str) -> Path {
  if path.is_empty() { return workspace }
  workspace.inside(path) else fail io.error(workspace, :invalid)
}

// Returns the names of what the program has left in one of the launcher's folders.
fn find_strays(workspace: Path, folder: Str, layout: Layout) -> List<Text> {
  if not reach(workspace, folder, 0o700) { return [] }
  io.list_names(at(workspace, folder))
    .filter(name => is_stray(workspace, join(folder, name), layout) catch _ { true })
}

fn is_stray(workspace: Path, path: Str, layout: Layout) -> Bool {
  entry = at(workspace, path)
  if layout.links.get(path) is some(made) {
    target = file_details.link_target(entry) catch _ { [] }
    if system.decode_file_name(target) == made { return false }
  }

  if not is_folder(entry) { return true }
  not layout.folders.has(path) and not layout.addon_folders.has(path) and holds_files(entry)
}

// Gives this user these rights to a folder, and the right to get there. Returns false if the
// program has removed the folder or one above it, or put something else there.
fn reach(workspace: Path, folder: Str, rights: Int) -> Bool {
  (above, name) = folder.cut_last('/')
  parent = if name is none { "" } else { above }
  if not folder.is_empty() and not reach(workspace, parent, 0o500) { return false }

  path = at(workspace, folder)
  found = file_details.metadata(path, follow: false) else return false
  if found.kind is not :folder {
    // That's a stray in the folder above, but the workspace itself has none.
    if folder.is_empty() { fail io.error(path, :not_folder) }
    return false
  }

  if (found.mode & rights) != rights { file_details.chmod(path, found.mode | rights) }
  true
}

// Whether there's anything below a folder but other folders.
fn holds_files(folder: Path) -> Bool {
  var waiting: List<Path> = [folder]
  while waiting.pop() is some(path) {
    if not is_folder(path) { return true }
    for name in io.list_names(path) { waiting.push("{path}/{name}") }
  }

  false
}

// Returns the name of a folder in `parent`, which is `name` unless a file or a link has that.
fn make_way(parent: Path, name: Str, mode: Int = 0o777) -> Text {
  with_free_name(name, choice => {
    file_details.make_folder("{parent}/{choice}", mode) catch e {
      if not is_folder("{parent}/{choice}") { fail e }
    }
  })
}

// The build warns that it can't trace these paths to the `may edit` line in package.stet, since
// they come from `at` and `make_destination`. That's harmless: both are in the records folder,
// which is on that line, and the runtime still checks each one.
fn move(from: Path, folder: Path, name: Str) {
  found = file_details.metadata(from, follow: false) else fail io.error(from, :missing)

  // A folder has to be writable to get a new parent.
  is_locked = found.kind is :folder and (found.mode & 0o200) == 0
  if is_locked { file_details.chmod(from, found.mode | 0o200) }
  given = with_free_name(name, choice => io.rename_new(from, "{folder}/{choice}", durable: false))
  if is_locked { file_details.chmod("{folder}/{given}", found.mode) }
}

// Tries `name`, then name-2 and so on, until `create` finds one that isn't taken.
fn with_free_name(name: Str, create: fn(Str) fails io.Error) -> Text {
  var choice: Text = name, count = 1
  loop {
    create(choice) catch io.Error { reason: :exists, .. } {
      count += 1
      choice = "{name.first_bytes(230)}-{count}"  // A name can't have more than 255 bytes.
      continue
    }

    return choice
  }
}
