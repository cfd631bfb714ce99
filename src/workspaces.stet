// A run's temporary folder. It's in the records and not in /tmp, which may be too small for the
// add-ons, or mounted so that their libraries can't be loaded.
//
//     temporary-addons/workspace-X/         the workspace, where X can't be guessed
//     temporary-addons/workspace-X.ledger   says that a launcher made it, and outlasts it
//
// From before a program starts until its files are rescued, the ledger holds what a later launch
// would need to do that. Otherwise it's empty.
//
// Anything else in temporary-addons is the user's.
import bytes
import codec
import file_details
import io
import system
import tasks
import ./leftovers
import ./rescue { Ledger }

// `shown` is how to write `top` for the user, and `named` has the folders of rescued files that
// they've been told of.
type Site { top: Path, shown: Text, named: Set<Text> = Set() }

pub type Workspace { site: Site, name: Text, ledger: Ledger? = none }

const prefix = "workspace-"
const random_bytes = 16

fn new_name() -> Text { prefix + codec.hex(Random.bytes(random_bytes)) }

fn Site.place(self) -> Path { "{@top}/temporary-addons" }

fn Site.path_of(self, name: Str) -> Path { "{@place()}/{name}" }

fn Site.ledger_of(self, name: Str) -> Path { "{@place()}/{name}.ledger" }

pub fn Workspace.path(self) -> Path { @site.path_of(@name) }

// Calls `work` with an empty workspace, and clears that up afterward. `typed` is how the user wrote
// `top`, if they chose it.
pub fn with_new<T: Owned, E>(
  top: Path,
  typed: Str?,
  work: fn(edit Workspace) -> T fails E | io.Error,
) -> T {
  io.make_folders(top)
  var site = Site { top, shown: typed else io.real_path(top) }
  io.make_folders(site.place())
  site.clear_up_abandoned()

  _in_use = io.lock("{site.place()}/", shared: true)
  var workspace = Workspace { site, name: new_name() }
  answer = {
    workspace.site.write_ledger(workspace.name, [])
    file_details.make_folder(workspace.path(), 0o700, durable: false)
    work(edit workspace)
  } catch e {
    workspace.close()
    fail e
  }

  workspace.close()
  answer
}

fn Workspace.close(edit self) {
  tasks.uncanceled(forever, () => @site.clear_up(@name, @ledger))
}

// This has to come before the trial's program is started.
pub fn Workspace.begin_trial(edit self, ledger: Ledger) {
  @site.write_ledger(@name, bytes.encode(ledger))
  @ledger = ledger
}

// Leaves nothing of the latest trial's in the workspace that has to be kept. Its program has to
// have ended.
pub fn Workspace.vacate(edit self) {
  ledger = @ledger else return
  stuck = tasks.uncanceled(forever, () => @site.rescue_from(@name, ledger))
  if stuck.values().first() is some(reason) { fail io.error(@path(), reason) }

  @ledger = none
  @site.write_ledger(@name, [])
}

// It's written in place, since a save that's killed would leave a file that nobody clears up. No
// program is running meanwhile, so one that's cut short can count as empty.
fn Site.write_ledger(self, name: Str, contents: [u8]) {
  io.make_folders(@place(), durable: false)  // The program may have removed even that.
  file = io.open_to_write(@ledger_of(name))
  file.resize(0)
  file.write_at(0, contents)
  file.sync()
}

// Returns what's stuck in the workspace, and why.
fn Site.rescue_from(edit self, name: Str, ledger: Ledger) -> Map<Text, system.FsError> {
  outcome = rescue.move_strays(@path_of(name), ledger, @top)
  if outcome.shelter is some(shelter) and not @named.has(shelter) {
    @named.add(shelter)
    io.print_error(
      "What the program leaves outside its add-on folder is kept in {@shown}/{shelter} for you to put back."
    )
  }

  outcome.stuck
}

// A launcher that was killed leaves its workspace behind. One that's running holds a shared lock.
fn Site.clear_up_abandoned(edit self) {
  _alone = io.lock("{@place()}/", 0s) catch io.Error { reason: :busy, .. } { return }
  for entry in io.list_names(@place()) {
    if predates_ledgers(@place(), entry) { @clear_up(entry, none) }
    name = owner_of_ledger(entry) else continue
    @clear_up(name, bytes.try_decode<Ledger>(io.read(@ledger_of(name))))
  }
}

fn owner_of_ledger(file_name: Str) -> Str? {
  name = try file_name.strip_suffix(".ledger")
  if codec.from_hex(try name.strip_prefix(prefix))?.size == random_bytes { name } else { none }
}

// An older launcher's workspace is known by its folders of copies, which repeat its random name.
fn predates_ledgers(place: Path, name: Str) -> Bool {
  name.starts_with("tmp-")
    and name.ends_with("~")
    and is_folder("{place}/{name}")
    and ["trial", "spare"].any(side => is_folder("{place}/{name}/{side}/.copies-{name}"))
}

fn is_folder(path: Path) -> Bool {
  (io.stat_no_follow(path) catch _ { none })?.kind == :folder
}

// A failure is only reported, and a later launch tries again.
fn Site.clear_up(edit self, name: Str, ledger: Ledger?) {
  if ledger is some(latest) and not @rescue_from(name, latest).is_empty() { return }
  {
    leftovers.remove(@path_of(name))
    io.remove(@ledger_of(name), durable: false)
  } catch e {
    // A signal makes file calls fail too, which isn't worth reporting.
    if tasks.is_canceled() { return }
    Log.line("safe-mode: can't clear up {system.unquoted_line(e.unquoted())}")
  }
}
