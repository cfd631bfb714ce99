// Builds the add-on folder for each trial, out of links. A program can write through a link, so the
// links lead to a copy of the installed add-ons, and never to the originals.
//
//     trial/FOLDER/NAME      a link to the copy of each add-on that's in this trial
//     trial/.copies-X/NAME   those copies and no others, since an add-on may look beside itself
//     trial/.copies-X-N/     a view, which is described below
//     trial/NEIGHBOR         what's beside the installed folder, whose name is FOLDER
//     spare/.copies-X/NAME   the copies that this trial has no use for
//     targets/NAME           a link to a copy, wherever it is, for the add-ons' own links to use
//
// Those are in the workspace. X is its name, which can't be guessed, so no neighbor is in the way.
//
// An add-on may link to or into one that's left out, and go up from there. So that one's copy is
// put in a view: a folder that otherwise has just links to the trial's add-ons.
//
// An add-on's own link may lead to a folder outside, from which the originals can be reached. Its
// copy is then a stand-in: a folder of links to what that one holds, with each way back redirected.
// In the same way, trial/ stands in for the folder that holds the installed one.
import file_details
import io
import system
import unix { Metadata }
import ./fingerprints { Fingerprint }
import ./leftovers
import ./paths
import ./rescue { Layout }
import ./routes
import ./trials { Addons }

type Mode = Int where 0 <= it <= 0o7777

pub type Stage {
  installed: Path,
  workspace: Path,
  // The same two folders and that of the records, as absolute paths that have no links in them.
  real_installed: Text,
  real_workspace: Text,
  real_records: Text,
  // Where three folders are, in the workspace.
  links_folder: Text,
  copies_folder: Text,
  spares_folder: Text,
  // The installed folder's mode, which a program may check before it loads anything from there.
  folder_mode: Mode,
  // How each add-on's copy looked when it was fresh.
  fresh: Map<Text, Fingerprint> = Map(),
  // Where each add-on's copy is, in the workspace.
  places: Map<Text, Text> = Map(),
  // Where the latest trial's views are.
  views: Set<Text> = Set(),
  // For each add-on, those that its links lead to or into.
  targets: Map<Text, Addons> = Map(),
  // For each add-on that's just a link to another, that other.
  aliases: Map<Text, Text> = Map(),
  // The links and stand-ins that the latest trial has outside the copies.
  surroundings: Layout = Layout {},
  // The stand-ins in each add-on's copy, by paths like "" or "/a/b" from there.
  stand_ins: Map<Text, Layout> = Map(),
  // What the copies lack, such as an unreadable file or a broken link, and why.
  pub readonly uncopied: Map<Text, system.FsError> = Map(),
  // For each outside folder that a link leads to, the folders from there on that need stand-ins.
  surveys: Map<Text, Set<Text>?> = Map(),
  // The links that the copies lack because no stand-in could be made.
  pub readonly withheld: Set<Text> = Set(),
  // The add-ons of which there's nothing to load, so that no trial can have them.
  pub readonly absent: Addons = Set(),
  // Whether the trials go without what's beside the installed folder.
  pub readonly lacks_neighbors: Bool = false,
}

// `workspace` is an empty folder, and `names` are the installed add-ons.
pub fn Stage.new(installed: Path, workspace: Path, records: Path, names: [Text]) -> Stage {
  folder = file_details.metadata(installed, follow: true) else fail io.error(installed, :missing)
  real_installed = io.real_path(installed)
  real_workspace = io.real_path(workspace)
  hidden = ".copies-{paths.last_name(real_workspace)}"
  var stage = Stage {
    installed,
    workspace,
    real_installed,
    real_workspace,
    real_records: io.real_path(records),
    links_folder: "trial/{paths.last_name(real_installed)}",
    copies_folder: "trial/{hidden}",
    spares_folder: "spare/{hidden}",
    folder_mode: mode_of_copy(folder),
  }

  stage.reset_workspace()
  for name in names { stage.copy_addon(name) }
  stage.link_targets()

  // One add-on may be a link to another, so this has to wait until all are copied.
  for name in names {
    if stage.has_copy(name) { continue }
    stage.absent.add(name)
    if not stage.withheld.has(name) { _ = stage.uncopied.get_or_insert(name, :missing) }
  }

  stage
}

// Returns the path of a folder that has just these add-ons, as they were installed. The program of
// the trial before has to have ended.
pub fn Stage.prepare(edit self, addons: Addons) -> Text {
  // It links each of these add-ons and no other, once it has cleared up after the trial before.
  claim if succeeds {
    every name in addons { Stage.offer(_, name) returned _ }
  }

  claim before Stage.offer(_, name) {
    addons.has(name) and Stage.reset_workspace returned _ and Stage.undo_changes returned _
  }

  @reset_workspace()
  @surroundings = Layout {}
  @undo_changes()
  for name in @fresh.keys() {
    @move_copy(name, "{if addons.has(name) { @copies_folder } else { @spares_folder }}/{name}")
  }

  @make_views(addons)
  @link_targets()
  io.make_folders(@own(@links_folder), durable: false)
  @link_neighbors()

  // Some disks list a folder in the order that it was filled, and that may be the load order.
  for name in addons.keys().sorted() { @offer(name) }
  for folder in @views.keys() + [@links_folder, @copies_folder] {
    file_details.chmod(@own(folder), @folder_mode | 0o700)
  }

  fingerprints.wait_for_tick(@own("clock"))
  "{@real_workspace}/{@links_folder}"
}

// What's in the workspace, as it was last prepared.
pub fn Stage.layout(self) -> Layout {
  var layout = Layout { ..@surroundings, addon_folders: Set.of(@homes() + [@links_folder]) }
  layout.folders["trial"] = ""
  for name, inside in @stand_ins {
    for rest, destination in inside.folders { layout.folders[@place(name) + rest] = destination }
    for rest, target in inside.links { layout.links[@place(name) + rest] = target }
  }

  layout.folders[""] = "/higher-up"
  for folder in ["spare", "targets"] { layout.folders[folder] = "/higher-up/{folder}" }
  layout
}

// A real folder's path from the one that holds the installed folder, or `way` if it's not in there.
fn Stage.destination(self, real: Str, way: Str) -> Text {
  paths.part_below(real, paths.parent_of(@real_installed)) else way
}

// Returns those of these add-ons that a trial can have.
pub fn Stage.candidates(self, names: [Text]) -> List<Text> {
  names.filter(name => not @absent.has(name))
}

fn Stage.place(self, name: Str) -> Text { @places.get(name) else panic("the add-on was copied") }

// The folders that may have copies in them.
fn Stage.homes(self) -> List<Text> { @views.keys() + [@copies_folder, @spares_folder] }

fn Stage.move_copy(edit self, name: Str, place: Str) {
  if place == @place(name) { return }
  from = @own(@place(name))
  to = @own(place)
  @places[name] = place
  moved = file_details.metadata(from, follow: false) else return

  // A folder has to be writable to get a new parent.
  if moved.kind is :folder { file_details.chmod(from, 0o700) }
  io.rename(from, to, durable: false)
  if moved.kind is :folder { match_details(to, moved) }
  @fresh[name] = @fingerprint(name)
}

// Each view has a link to every add-on, so with hundreds, a view for each copy would take seconds.
const view_link_budget = 1000

// Replaces the views, which have to be empty.
fn Stage.make_views(edit self, addons: Addons) {
  for view in replace(edit @views, Set()) { leftovers.remove(@own(view)) }
  names = addons.keys().sorted()
  view_count = view_link_budget.ceil_div(names.size + 1)
  for at, target in @reached_from(addons).difference(addons).keys() {
    // A copy that can take the name of a link to it is one of the trial's, so those share a view.
    // Any other gets a hidden name, which keeps its ending for a loader that goes by that.
    alias = names.first_where(name => @aliases.get(name) == target)
    view = "{@copies_folder}-{if alias is none { at % view_count + 1 } else { 0 }}"
    hidden = "{paths.last_name(@copies_folder)}-{at}-{target.last_bytes(100)}"
    @views.add(view)
    io.make_folders(@own(view), durable: false)
    @move_copy(target, "{view}/{alias else hidden}")
  }

  taken = Set.of(@places.values())
  for view in @views {
    for name in names {
      if taken.has("{view}/{name}") { continue }
      @link("{view}/{name}", "{@real_workspace}/{@copies_folder}/{name}")
    }
  }
}

// These add-ons, and all the copied ones that their links lead to or into, however indirectly.
fn Stage.reached_from(self, addons: Addons) -> Addons {
  var reached = Addons(), waiting = addons.keys()
  while waiting.pop() is some(name) {
    if reached.has(name) or not @places.has(name) { continue }
    reached.add(name)
    if @targets.get(name) is some(targets) { waiting += targets.keys() }
  }

  reached
}

fn Stage.link_targets(edit self) {
  io.make_folders(@own("targets"), durable: false)
  for name in Set.of(@targets.values().flat_map(targets => targets.keys())) {
    if @places.get(name) is some(place) {
      @link_outside("targets/{name}", "{@real_workspace}/{place}")
    }
  }
}

// An add-on may have been uninstalled by the time that it has to be copied again. A trial without
// it mustn't pass for one with it.
fn Stage.offer(self, name: Str) {
  if not @has_copy(name) { fail io.error(paths.below(@installed, name), :missing) }
  @link("{@links_folder}/{name}", "{@real_workspace}/{@copies_folder}/{name}")
}

fn Stage.has_copy(self, name: Str) -> Bool {
  io.stat(@own("{@copies_folder}/{name}").any_links()) is not none
}

// Leaves nothing in the workspace but the copies. It goes from the top down, since a trial
// may have put a link in place of any folder.
fn Stage.reset_workspace(self) {
  homes = @homes()
  clear_except(@workspace, name => name is "trial" | "spare")
  for folder in ["trial", "spare"] {
    clear_except(@own(folder), name => homes.has("{folder}/{name}"))
  }

  places = Set.of(@places.values())
  for home in homes {
    clear_except(@own(home), name => places.has("{home}/{name}"))
  }
}

fn clear_except(folder: Path, is_kept: fn(Str) -> Bool) {
  leftovers.reclaim_folder(folder)
  for name in io.list_names(folder) {
    if not is_kept(name) { leftovers.remove(paths.below(folder, name)) }
  }
}

// Keeps what one trial did to the copies from deciding the next.
fn Stage.undo_changes(edit self) {
  for name in @fresh.keys() {
    if @is_fresh(name) { continue }
    leftovers.remove(@own(@place(name)))
    @copy_addon(name)
  }
}

fn Stage.is_fresh(self, name: Str) -> Bool {
  now = @fingerprint(name) catch io.Error { reason: :denied, .. } { return false }
  @fresh.get(name) == now
}

fn Stage.fingerprint(self, name: Str) -> Fingerprint { fingerprints.of(@own(@place(name))) }

fn Stage.copy_addon(edit self, name: Str) {
  @places[name] = "{@copies_folder}/{name}"
  _ = @aliases.swap_remove(name)
  var waiting: List<Text> = [name], folders = List<(Text, Metadata)>()
  while waiting.pop() is some(path) {
    original = @examine(path) catch e {
      @uncopied[path] = routes.dead_end_reason(e)
      continue
    }

    match original {
      :file(details) => {
        io.copy_file(paths.below(@installed, path), @own("{@copies_folder}/{path}"), durable: false)
        match_details(@own("{@copies_folder}/{path}"), details)
      }
      :folder(details, names) => {
        io.make_folders(@own("{@copies_folder}/{path}"), durable: false)
        folders.push((path, details))
        for inner in names { waiting.push("{path}/{inner}") }
      }
      :link(target) => @copy_link(path, target)
    }
  }

  // Filling a folder changes its time, and its mode may not allow that.
  for (path, details) in folders { match_details(@own("{@copies_folder}/{path}"), details) }
  @fresh[name] = @fingerprint(name)
}

fn match_details(path: Path, original: Metadata) {
  file_details.set_times(path, original.modified, original.accessed)
  file_details.chmod(path, mode_of_copy(original))
}

// A copy belongs to this user, who has to be able to read it. No copied file is set-user-ID.
fn mode_of_copy(original: Metadata) -> Mode {
  if original.kind is :folder {
    (original.mode & 0o7777) | 0o500
  } else {
    (original.mode & 0o777) | 0o400
  }
}

type Original = file(Metadata) | folder(Metadata, names: List<Text>) | link(real_target: Text)

// Fails unless this path in the installed folder can be read.
fn Stage.examine(self, path: Str) -> Original {
  original = paths.below(@installed, path)
  details = file_details.metadata(original, follow: false) else fail io.error(original, :missing)
  match details.kind {
    :folder => :folder(details, io.list_names(original))
    :link => :link(io.real_path(original.any_links()))
    else => {
      _ = file_details.open_regular_file(original)
      :file(details)
    }
  }
}

fn Stage.copy_link(edit self, link: Str, target: Str) {
  leading_back = @survey(target) else {
    @withheld.add(link)
    return
  }

  (owner, _) = link.cut('/')
  for (rest, part) in routes.plan_stand_in(target, leading_back, @real_installed) {
    path = "{link}{rest}"
    inner = path[owner.size..]
    leads_to = match part {
      :folder(real) => {
        io.make_folders(@own("{@copies_folder}/{path}"), durable: false)
        destination = @destination(real, "/{paths.last_name(@real_installed)}/{path}")
        @stand_ins.get_or_insert(owner, Layout {}).folders[inner] = destination
        continue
      }
      :way_out(real) => copy real
      :way_back(place) => @among_copies(path, place)
      :same_as(other) => @among_copies(path, "/{link}{other}")
      :dead_end(reason) => {
        @uncopied[path] = reason
        continue
      }
    }

    @link("{@copies_folder}/{path}", leads_to)
    @stand_ins.get_or_insert(owner, Layout {}).links[inner] = leads_to
  }
}

// Enough for the folder of a program's settings, and few enough to search in about a second.
pub const max_surveyed_folders = 10_000

fn Stage.survey(edit self, target: Str) -> Set<Text>? {
  if @surveys.get(target) is some(known) { return known }
  if paths.part_below(target, @real_installed) is not none
      or io.stat(system.any_path(target))?.kind != :folder {
    return Set()
  }

  found = routes.folders_leading_back(target, @bounds())
  @surveys[target] = found
  found
}

// The neighbors are surveyed for every trial, since the one before may have added a file that an
// add-on needs, or a way back. Once that has been given up on, it isn't tried again.
fn Stage.link_neighbors(edit self) {
  for (rest, part) in @survey_neighbors() {
    path = "trial{rest}"
    if path == @links_folder { continue }
    match part {
      :folder(real) => {
        io.make_folders(@own(path), durable: false)
        @surroundings.folders[path] = @destination(real, rest)
      }
      :way_out(real) => @link_outside(path, real)
      :way_back(place) => @link_outside(path, "{@real_workspace}/{@links_folder}{place}")
      :same_as(other) => @link_outside(path, "{@real_workspace}/trial{other}")
      :dead_end(_) => {}
    }
  }
}

// If it can't, no trial of this run gets them.
pub fn Stage.can_offer_neighbors(edit self) -> Bool {
  _ = @survey_neighbors()
  not @lacks_neighbors
}

fn Stage.survey_neighbors(edit self) -> List<(Text, routes.Part)> {
  if @lacks_neighbors { return [] }
  routes.plan_neighbors(routes.Bounds { ..@bounds(), uncounted: @real_records }) else {
    @lacks_neighbors = true
    return []
  }
}

fn Stage.bounds(self) -> routes.Bounds {
  routes.Bounds {
    installed: @real_installed,
    workspace: @real_workspace,
    max_folders: max_surveyed_folders,
  }
}

// Returns where `link` has to lead, for a place in the installed folder such as "" or "/a/b".
fn Stage.among_copies(edit self, link: Str, place: Str) -> Text {
  (name, inner) =
    (place.strip_prefix("/") else return "{@real_workspace}/{@copies_folder}").cut('/')
  (owner, _) = link.cut('/')
  @targets.get_or_insert(owner, Set()).add(name)
  if link == owner and inner is none { @aliases[owner] = name }
  "{@real_workspace}/targets{place}"
}

// Makes a link that isn't among the add-ons, and so has to be told from one that the program
// leaves.
fn Stage.link_outside(edit self, path: Str, target: Str) {
  @link(path, target)
  @surroundings.links[path] = target
}

fn Stage.link(self, path: Str, target: Str) {
  io.Folder.open_to_edit(@workspace).with_parent(path, (parent, name) => {
    match FileControl.any_link_in(
      system.raw_name_bytes(target),
      parent.handle,
      system.raw_name_bytes(name),
    ) {
      :done => {}
      :failed(reason) => fail parent.error(name, reason)
    }
  })
}

fn Stage.own(self, path: Str) -> Path { paths.below(@workspace, path) }
