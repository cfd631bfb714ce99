// A run's temporary folder. It's in the records and not in /tmp, which may be too small for the
// add-ons, or mounted so that their libraries can't be loaded.
//
//     temporary-addons/workspace-X/         the workspace, where X can't be guessed
//     temporary-addons/workspace-X.ledger   says that a launcher made it, and outlasts it
//
// From before a program starts until its files are rescued, the ledger holds what a later launch
// would need to do that. Otherwise it's empty.
//
// A workspace outlasts its run if the launcher is killed, or if it's set aside with files that
// couldn't be rescued. Anything else in temporary-addons is the user's.
import bytes
import codec
import file_details
import io
import tasks
import ./complaints { complain }
import ./leftovers
import ./older_launchers
import ./paths { part_below }
import ./records_folder { RecordsFolder }
import ./rescue { Ledger, Stuck }
import ./workspace_names { clock_file, copies_name }

// `named` has the folders of rescued files that the user has been told of.
type Site { top: RecordsFolder, named: Set<Text> = Set() }

pub type Workspace { site: Site, name: Text, ledger: Ledger? = none }

const place_name = "temporary-addons"
const prefix = "workspace-"
const ledger_suffix = ".ledger"
const random_bytes = 16

fn new_name() -> Text { prefix + codec.hex(Random.bytes(random_bytes)) }

pub fn place_in(top: Path) -> Path { "{top}/{place_name}" }

fn Site.place(self) -> Path { place_in(@top.path) }

fn Site.path_of(self, name: Str) -> Path { "{@place()}/{name}" }

fn Site.ledger_of(self, name: Str) -> Path { "{@place()}/{name}{ledger_suffix}" }

fn Site.show(self, name: Str) -> Text { @top.show("{place_name}/{name}") }

pub fn Workspace.path(self) -> Path { @site.path_of(@name) }

// Calls `work` with an empty workspace, and clears that up afterward.
pub fn with_new<T: Owned, E>(
  top: RecordsFolder,
  work: fn(edit Workspace) -> T fails E | io.Error,
) -> T {
  var site = Site { top }
  io.make_folders(site.place())
  site.clear_up_abandoned()

  _in_use = io.lock("{site.place()}/", shared: true)
  var workspace = Workspace { site, name: new_name() }
  answer = {
    workspace.site.write_ledger(workspace.name, [])
    file_details.make_folder(workspace.path(), 0o700, durable: false)
    work(edit workspace)
  } catch e {
    workspace.close()
    fail e
  }

  workspace.close()
  answer
}

fn Workspace.close(edit self) {
  tasks.uncanceled(forever, () => @site.clear_up(@name, @ledger) catch e { complain_of(e) })
}

// This has to come before the trial's program is started.
pub fn Workspace.begin_trial(edit self, ledger: Ledger) {
  @site.write_ledger(@name, bytes.encode(ledger))
  @ledger = ledger
}

// Rescues the files that the latest trial left, so that the workspace can safely be reset. If some
// can't be moved, the whole folder is set aside under a new name, and the caller has to make it
// again. The trial's program has to have ended.
pub fn Workspace.vacate(edit self) {
  claim if succeeds and old @ledger is some(latest) {
    is_all_rescued(latest) or io.rename_new(old @path(), _, _) returned _
  }

  ledger = @ledger else return
  stuck = @site.rescue_from(@name, ledger)

  // The next trial mustn't see what's stuck, so the whole workspace is set aside.
  if not stuck.is_empty() {
    aside = new_name()
    @site.write_ledger(aside, bytes.encode(ledger))
    io.rename_new(@path(), @site.path_of(aside))
    @site.leave_behind(aside, ledger, stuck)
  }

  @ledger = none
  @site.write_ledger(@name, [])
}

spec fn is_all_rescued(ledger: Ledger) -> Bool {
  last rescue.move_strays(_, given, _) returned outcome
    and given == ledger
    and outcome.stuck.is_empty()
}

// It's written in place, since a save that's killed would leave a file that nobody clears up. No
// program is running meanwhile, so one that's cut short can count as empty.
fn Site.write_ledger(self, name: Str, contents: [u8]) {
  io.make_folders(@place(), durable: false)  // The program may have removed even that.
  file = io.open_to_write(@ledger_of(name))
  file.resize(0)
  file.write_at(0, contents)
  file.sync()
}

fn Site.rescue_from(edit self, name: Str, ledger: Ledger) -> Stuck {
  outcome = tasks.uncanceled(forever, () => rescue.move_strays(@path_of(name), ledger, @top.path))
  if outcome.shelter is some(shelter) and not @named.has(shelter) {
    @named.add(shelter)
    io.print_error(
      "What the program leaves outside its add-on folder is kept in {@top.show(shelter)} for you to put back."
    )
  }

  outcome.stuck
}

// Says where the stuck files are. The copies are large, so they go unless they hold one of those.
fn Site.leave_behind(self, name: Str, ledger: Ledger, stuck: Stuck) {
  for path, reason in stuck {
    complain("can't rescue {@show(name)}/{path} ({reason}), so it stays there")
  }

  for folder in ledger.layout.addon_folders {
    if stuck.any((path, _) => path.is_empty() or overlaps(path, folder)) { continue }
    leftovers.remove(@path_of(name).inside(folder) else continue) catch e { complain_of(e) }
  }
}

fn overlaps(a: Str, b: Str) -> Bool { part_below(a, b) is not none or part_below(b, a) is not none }

// A launcher that was killed leaves its workspace behind. One that's running holds a shared lock.
fn Site.clear_up_abandoned(edit self) {
  _alone = io.lock("{@place()}/", 0s) catch io.Error { reason: :busy, .. } { return }
  entries = io.list_names(@place())
  for name in entries.filter(entry => older_launchers.is_workspace(@place(), entry)) {
    @strip(name) catch e { complain_of(e) }
  }

  for entry in entries.filter(entry => is_own_name(entry)) {
    name = entry.strip_suffix(ledger_suffix) else continue
    @clear_up_by_ledger(name) catch e { complain_of(e) }
  }
}

fn Site.clear_up_by_ledger(edit self, name: Str) {
  if bytes.try_decode<Ledger>(io.read(@ledger_of(name))) is some(ledger) {
    return @clear_up(name, ledger)
  }

  @strip(name)
  io.remove(@ledger_of(name), durable: false)
}

// Whether a workspace or a ledger could have this name.
pub fn is_own_name(name: Str) -> Bool {
  digits = name.trim_suffix(ledger_suffix).strip_prefix(prefix) else return false
  codec.from_hex(digits)?.size == random_bytes
}

// If anything stays, so does the ledger, and a later launch tries again.
fn Site.clear_up(edit self, name: Str, ledger: Ledger?) {
  claim before Site.discard(_, _) {
    if ledger is some(latest) { is_all_rescued(latest) }
  }

  if ledger is some(latest) {
    stuck = @rescue_from(name, latest)
    if not stuck.is_empty() { return @leave_behind(name, latest, stuck) }
  }

  @discard(name)
}

fn Site.discard(self, name: Str) {
  leftovers.remove(@path_of(name))
  io.remove(@ledger_of(name), durable: false)
}

// Clears up another launcher's workspace that has no layout on record. Outside the copies, a
// launcher makes only folders, absolute links and an empty file named clock, so all else stays.
fn Site.strip(self, name: Str) {
  is_gone = leftovers.remove_where(@path_of(name), (path, entry) => match entry.stat.kind {
    :folder => entry.name.starts_with(copies_name(name))
    :link => file_details.link_target(path).starts_with("/")
    else => entry.name == clock_file and entry.stat.size == 0
  })

  if not is_gone {
    complain("some files can't be traced to a trial, so they stay in {@show(name)}")
  }
}

fn complain_of(failure: io.Error) { complain("can't clear up {failure.unquoted()}") }
