// A run's temporary folder. It's in the records and not in /tmp, which may be too small for the
// add-ons, or mounted so that their libraries can't be loaded.
//
//     temporary-addons/workspace-X/         the workspace, where X can't be guessed
//     temporary-addons/workspace-X.ledger   says that a launcher made it, and outlasts it
//
// Anything else in temporary-addons is the user's.
import codec
import file_details
import io
import system
import tasks
import ./leftovers

type Workspace { place: Path, name: Text }

const prefix = "workspace-"
const random_bytes = 16

fn Workspace.path(self) -> Path { "{@place}/{@name}" }

fn Workspace.ledger(self) -> Path { "{@place}/{@name}.ledger" }

// Calls `work` with an empty folder, and removes that afterward.
pub fn with_new<T: Owned, E>(top: Path, work: fn(Path) -> T fails E | io.Error) -> T {
  place: Path = "{top}/temporary-addons"
  io.make_folders(place)
  clear_up_abandoned(place)

  _in_use = io.lock("{place}/", shared: true)
  workspace = Workspace { place, name: prefix + codec.hex(Random.bytes(random_bytes)) }
  answer = {
    _ = io.open_to_write(workspace.ledger())
    file_details.make_folder(workspace.path(), 0o700, durable: false)
    work(workspace.path())
  } catch e {
    tasks.uncanceled(forever, () => workspace.clear_up())
    fail e
  }

  tasks.uncanceled(forever, () => workspace.clear_up())
  answer
}

// A launcher that was killed leaves its workspace behind. One that's running holds a shared lock.
fn clear_up_abandoned(place: Path) {
  _alone = io.lock("{place}/", 0s) catch io.Error { reason: :busy, .. } { return }
  for entry in io.list_names(place) {
    name = if predates_ledgers(place, entry) {
      entry[..]
    } else {
      owner_of_ledger(entry) else continue
    }

    Workspace { place, name }.clear_up()
  }
}

fn owner_of_ledger(file_name: Str) -> Str? {
  name = try file_name.strip_suffix(".ledger")
  if codec.from_hex(try name.strip_prefix(prefix))?.size == random_bytes { name } else { none }
}

// An older launcher's workspace is known by its folders of copies, which repeat its random name.
fn predates_ledgers(place: Path, name: Str) -> Bool {
  name.starts_with("tmp-")
    and name.ends_with("~")
    and is_folder("{place}/{name}")
    and ["trial", "spare"].any(side => is_folder("{place}/{name}/{side}/.copies-{name}"))
}

fn is_folder(path: Path) -> Bool {
  (io.stat_no_follow(path) catch _ { none })?.kind == :folder
}

// A failure is only reported, and a later launch tries again.
fn Workspace.clear_up(self) {
  {
    leftovers.remove(@path())
    io.remove(@ledger(), durable: false)
  } catch e {
    // A signal makes file calls fail too, which isn't worth reporting.
    if tasks.is_canceled() { return }
    Log.line("safe-mode: can't clear up {system.unquoted_line(e.unquoted())}")
  }
}
