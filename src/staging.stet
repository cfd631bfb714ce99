// Builds the add-on folder for each trial, out of links. A program can write through a link, so the
// links lead to a copy of the installed add-ons, and never to the originals.
//
// An add-on may link to or into one that's left out, and go up from there. So that one's copy is
// put in a view: a folder that otherwise has just links to the trial's add-ons.
import file_details
import io
import system
import unix { Metadata }
import ./fingerprints { Fingerprint }
import ./leftovers
import ./paths
import ./rescue { Layout }
import ./routes
import ./staging/area { Area }
import ./staging/neighbors { Neighbors }
import ./staging/stand_ins { Root, StandIns }
import ./trials { Addons }
import ./workspace_names { clock_file, spare_folder, targets_folder, trial_folder }

type Mode = Int where 0 <= it <= 0o7777

pub type Stage {
  area: Area,
  neighbors: Neighbors,
  // The installed folder's mode, which a program may check before it loads anything from there.
  folder_mode: Mode,
  // How each add-on's copy looked when it was fresh.
  fresh: Map<Text, Fingerprint> = Map(),
  // Where each add-on's copy is, in the workspace.
  places: Map<Text, Text> = Map(),
  // Where the latest trial's views are.
  views: Set<Text> = Set(),
  // For each add-on, those that its links lead to or into.
  targets: Map<Text, Addons> = Map(),
  // For each add-on that's just a link to another, that other.
  aliases: Map<Text, Text> = Map(),
  // The links and stand-ins in each add-on's copy.
  stand_ins: Map<Text, StandIns> = Map(),
  // What the copies lack, such as an unreadable file or a broken link, and why.
  pub readonly uncopied: Map<Text, system.FsError> = Map(),
  // For each outside folder that a link leads to, the folders from there on that need stand-ins.
  surveys: Map<Text, Set<Text>?> = Map(),
  // The links that the copies lack because no stand-in could be made.
  pub readonly withheld: Set<Text> = Set(),
  // The add-ons of which there's nothing to load, so that no trial can have them.
  pub readonly absent: Addons = Set(),
}

// `workspace` is an empty folder, and `names` are the installed add-ons.
pub fn Stage.new(installed: Path, workspace: Path, records: Path, names: [Text]) -> Stage {
  folder = file_details.metadata(installed, follow: true) else fail io.error(installed, :missing)
  area = Area.new(installed, workspace)
  var stage = Stage {
    area,
    neighbors: Neighbors.new(area, records),
    folder_mode: mode_of_copy(folder),
  }

  stage.reset_workspace()
  for name in names { stage.copy_addon(name) }
  stage.link_targets()

  // One add-on may be a link to another, so this has to wait until all are copied.
  for name in names {
    if stage.has_copy(name) { continue }
    stage.absent.add(name)
    if not stage.withheld.has(name) { _ = stage.uncopied.get_or_insert(name, :missing) }
  }

  stage
}

// Returns the path of a folder that has just these add-ons, as they were installed. The program of
// the trial before has to have ended.
pub fn Stage.prepare(edit self, addons: Addons) -> Text {
  // It links each of these add-ons and no other, once it has cleared up after the trial before.
  claim if succeeds {
    every name in addons { Stage.offer(_, name) returned _ }
  }

  claim before Stage.offer(_, name) {
    addons.has(name) and Stage.reset_workspace returned _ and Stage.undo_changes returned _
  }

  @reset_workspace()
  @undo_changes()
  for name in @fresh.keys() {
    @move_copy(
      name,
      "{if addons.has(name) { @area.copies_folder } else { @area.spares_folder }}/{name}",
    )
  }

  @make_views(addons)
  @link_targets()
  io.make_folders(@area.own(@area.links_folder), durable: false)
  @neighbors.offer(@area)

  // Some disks list a folder in the order that it was filled, and that may be the load order.
  for name in addons.keys().sorted() { @offer(name) }
  for folder in @views.keys() + [@area.links_folder, @area.copies_folder] {
    file_details.chmod(@area.own(folder), @folder_mode | 0o700)
  }

  fingerprints.wait_for_tick(@area.own(clock_file))
  @area.absolute(@area.links_folder)
}

// What's in the workspace, as it was last prepared.
pub fn Stage.layout(self) -> Layout {
  var layout = Layout {
    addon_folders: Set.of(@homes() + [@area.links_folder]),
    links: @target_links(),
  }

  layout.folders[trial_folder] = ""
  @neighbors.add_to(edit layout)
  for name, inside in @stand_ins { inside.add_to(edit layout, @place(name)) }

  layout.folders[""] = "/higher-up"
  for folder in [spare_folder, targets_folder] { layout.folders[folder] = "/higher-up/{folder}" }
  layout
}

// Whether the trials go without what's beside the installed folder, as far as is known yet.
pub fn Stage.lacks_neighbors(self) -> Bool { @neighbors.are_withheld }

// Brings `lacks_neighbors` up to date, without waiting for a trial to do so. This may be slow.
pub fn Stage.survey_neighbors(edit self) { _ = @neighbors.survey() }

// Returns those of these add-ons that a trial can have.
pub fn Stage.candidates(self, names: [Text]) -> List<Text> {
  names.filter(name => not @absent.has(name))
}

fn Stage.place(self, name: Str) -> Text { @places.get(name) else panic("the add-on was copied") }

// The folders that may have copies in them.
fn Stage.homes(self) -> List<Text> { @views.keys() + [@area.copies_folder, @area.spares_folder] }

fn Stage.move_copy(edit self, name: Str, place: Str) {
  if place == @place(name) { return }
  from = @area.own(@place(name))
  to = @area.own(place)
  @places[name] = place
  moved = file_details.metadata(from, follow: false) else return

  // A folder has to be writable to get a new parent.
  if moved.kind is :folder { file_details.chmod(from, 0o700) }
  io.rename(from, to, durable: false)
  if moved.kind is :folder { match_details(to, moved) }
  @fresh[name] = @fingerprint(name)
}

// Each view has a link to every add-on, so with hundreds, a view for each copy would take seconds.
const view_link_budget = 1000

// Replaces the views, which have to be empty.
fn Stage.make_views(edit self, addons: Addons) {
  for view in replace(edit @views, Set()) { leftovers.remove(@area.own(view)) }
  names = addons.keys().sorted()
  view_count = view_link_budget.ceil_div(names.size + 1)
  for at, target in @reached_from(addons).difference(addons).keys() {
    // A copy that can take the name of a link to it is one of the trial's, so those share a view.
    // Any other gets a hidden name, which keeps its ending for a loader that goes by that.
    alias = names.first_where(name => @aliases.get(name) == target)
    view = "{@area.copies_folder}-{if alias is none { at % view_count + 1 } else { 0 }}"
    hidden = "{paths.last_name(@area.copies_folder)}-{at}-{target.last_bytes(100)}"
    @views.add(view)
    io.make_folders(@area.own(view), durable: false)
    @move_copy(target, "{view}/{alias else hidden}")
  }

  taken = Set.of(@places.values())
  for view in @views {
    for name in names {
      if taken.has("{view}/{name}") { continue }
      @area.link("{view}/{name}", @area.absolute("{@area.copies_folder}/{name}"))
    }
  }
}

// These add-ons, and all the copied ones that their links lead to or into, however indirectly.
fn Stage.reached_from(self, addons: Addons) -> Addons {
  var reached = Addons(), waiting = addons.keys()
  while waiting.pop() is some(name) {
    if reached.has(name) or not @places.has(name) { continue }
    reached.add(name)
    if @targets.get(name) is some(targets) { waiting += targets.keys() }
  }

  reached
}

fn Stage.link_targets(self) {
  io.make_folders(@area.own(targets_folder), durable: false)
  for path, target in @target_links() { @area.link(path, target) }
}

fn Stage.target_links(self) -> Map<Text, Text> {
  var links = Map<Text, Text>()
  for _, targets in @targets {
    for name in targets {
      links["{targets_folder}/{name}"] = @area.absolute(@places.get(name) else continue)
    }
  }

  links
}

// An add-on may have been uninstalled by the time that it has to be copied again. A trial without
// it mustn't pass for one with it.
fn Stage.offer(self, name: Str) {
  if not @has_copy(name) { fail io.error(@area.original(name), :missing) }
  @area.link("{@area.links_folder}/{name}", @area.absolute("{@area.copies_folder}/{name}"))
}

fn Stage.has_copy(self, name: Str) -> Bool {
  io.stat(@area.own("{@area.copies_folder}/{name}").any_links()) is not none
}

// Leaves nothing in the workspace but the copies. It goes from the top down, since a trial
// may have put a link in place of any folder.
fn Stage.reset_workspace(self) {
  homes = @homes()
  clear_except(@area.workspace, name => name == trial_folder or name == spare_folder)
  for folder in [trial_folder, spare_folder] {
    clear_except(@area.own(folder), name => homes.has("{folder}/{name}"))
  }

  places = Set.of(@places.values())
  for home in homes {
    clear_except(@area.own(home), name => places.has("{home}/{name}"))
  }
}

fn clear_except(folder: Path, is_kept: fn(Str) -> Bool) {
  leftovers.reclaim_folder(folder)
  for name in io.list_names(folder) {
    if not is_kept(name) { leftovers.remove(paths.below(folder, name)) }
  }
}

// Keeps what one trial did to the copies from deciding the next.
fn Stage.undo_changes(edit self) {
  for name in @fresh.keys() {
    if @is_fresh(name) { continue }
    leftovers.remove(@area.own(@place(name)))
    @copy_addon(name)
  }
}

fn Stage.is_fresh(self, name: Str) -> Bool {
  now = @fingerprint(name) catch io.Error { reason: :denied, .. } { return false }
  @fresh.get(name) == now
}

fn Stage.fingerprint(self, name: Str) -> Fingerprint { fingerprints.of(@area.own(@place(name))) }

fn Stage.copy_addon(edit self, name: Str) {
  @places[name] = "{@area.copies_folder}/{name}"
  _ = @aliases.swap_remove(name)
  var waiting: List<Text> = [name], folders = List<(Text, Metadata)>()
  while waiting.pop() is some(path) {
    original = @examine(path) catch e {
      @uncopied[path] = routes.dead_end_reason(e)
      continue
    }

    match original {
      :file(details) => {
        io.copy_file(
          @area.original(path),
          @area.own("{@area.copies_folder}/{path}"),
          durable: false,
        )
        match_details(@area.own("{@area.copies_folder}/{path}"), details)
      }
      :folder(details, names) => {
        io.make_folders(@area.own("{@area.copies_folder}/{path}"), durable: false)
        folders.push((path, details))
        for inner in names { waiting.push("{path}/{inner}") }
      }
      :link(target) => @copy_link(path, target)
    }
  }

  // Filling a folder changes its time, and its mode may not allow that.
  for (path, details) in folders {
    match_details(@area.own("{@area.copies_folder}/{path}"), details)
  }

  @fresh[name] = @fingerprint(name)
}

fn match_details(path: Path, original: Metadata) {
  file_details.set_times(path, original.modified, original.accessed)
  file_details.chmod(path, mode_of_copy(original))
}

// A copy belongs to this user, who has to be able to read it. No copied file is set-user-ID.
fn mode_of_copy(original: Metadata) -> Mode {
  if original.kind is :folder {
    (original.mode & 0o7777) | 0o500
  } else {
    (original.mode & 0o777) | 0o400
  }
}

type Original = file(Metadata) | folder(Metadata, names: List<Text>) | link(real_target: Text)

// Fails unless this path in the installed folder can be read.
fn Stage.examine(self, path: Str) -> Original {
  original = @area.original(path)
  details = file_details.metadata(original, follow: false) else fail io.error(original, :missing)
  match details.kind {
    :folder => :folder(details, io.list_names(original))
    :link => :link(io.real_path(original.any_links()))
    else => {
      _ = file_details.open_regular_file(original)
      :file(details)
    }
  }
}

fn Stage.copy_link(edit self, link: Str, target: Str) {
  leading_back = @survey(target) else {
    @withheld.add(link)
    return
  }

  (owner, _) = link.cut('/')
  plan = routes.plan_stand_in(target, leading_back, @area.real_installed, at: link[owner.size..])
  for (path, part) in plan {
    match part {
      :way_back(place) => @note_target(owner, path, place)
      :same_as(other) => @note_target(owner, path, "/{owner}{other}")
      :dead_end(reason) => @uncopied["{owner}{path}"] = reason
      :folder(_) | :way_out(_) => {}
    }
  }

  root = Root {
    place: @place(owner),
    address: "{targets_folder}/{owner}",
    way: "/{paths.last_name(@area.real_installed)}/{owner}",
  }

  @stand_ins.get_or_insert(owner, StandIns.new()).build(@area, root, plan, place => {
    if place.is_empty() { copy @area.copies_folder } else { "{targets_folder}{place}" }
  })
}

// Notes that an add-on has a link at `path`, to `place` in the installed folder. Both are written
// like "" or "/a/b".
fn Stage.note_target(edit self, owner: Str, path: Str, place: Str) {
  (name, inner) = (place.strip_prefix("/") else return).cut('/')
  @targets.get_or_insert(owner, Set()).add(name)
  if path.is_empty() and inner is none { @aliases[owner] = name }
}

fn Stage.survey(edit self, target: Str) -> Set<Text>? {
  if @surveys.get(target) is some(known) { return known }
  if paths.part_below(target, @area.real_installed) is not none
      or io.stat(system.any_path(target))?.kind != :folder {
    return Set()
  }

  found = routes.folders_leading_back(target, @area.bounds())
  @surveys[target] = found
  found
}
