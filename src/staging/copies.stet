// Makes the temporary copies of the installed add-ons, moves them about the workspace, and makes
// one again if a trial has changed it.
import file_details
import io
import system
import unix { Metadata }
import ../fingerprints { Fingerprint }
import ../leftovers
import ../paths { last_name, part_below }
import ../rescue { Layout }
import ../routes
import ../trials { Addons }
import ../workspace_names { targets_folder }
import ./area { Area }
import ./stand_ins { Root, StandIns }

pub type Copies {
  area: Area,
  by_name: Map<Text, AddonCopy> = Map(),
  // For each outside folder that a link leads to, the folders from there on that need stand-ins.
  surveys: Map<Text, Set<Text>?> = Map(),
  // What the copies lack, such as an unreadable file or a broken link, and why.
  pub readonly uncopied: Map<Text, system.FsError> = Map(),
  // The links that the copies lack because no stand-in could be made.
  pub readonly withheld: Set<Text> = Set(),
}

type AddonCopy {
  // Where it is in the workspace.
  place: Text,
  // How it looked when it was put there.
  fresh: Fingerprint = [],
  // What it has in place of the original's links.
  stand_ins: StandIns,
  // The add-ons that those lead to or into.
  targets: Addons = Set(),
  // If it's just a link to another add-on, that other.
  alias_of: Text? = none,
}

pub fn Copies.new(area: Area) -> Copies { Copies { area } }

fn Copies.get(self, name: Str) -> edit AddonCopy {
  @by_name.get(name) else panic("the add-on was copied")
}

// Copies these installed add-ons, and returns those of which there's nothing to load.
pub fn Copies.add_all(edit self, names: [Text]) -> Addons {
  for name in names { @add(name) }
  @link_targets()

  // One add-on may be a link to another, so this has to wait until all are copied.
  absent = Set.of(names.filter(name => not @can_load(name)))
  for name in absent.difference(@withheld) { _ = @uncopied.get_or_insert(name, :missing) }
  absent
}

// Copies an add-on, or copies it again, to the folder of the trial's copies.
fn Copies.add(edit self, name: Str) {
  place = "{@area.copies_folder}/{name}"
  edit addon = @by_name.get_or_insert(name, AddonCopy { place, stand_ins: StandIns.new() })
  addon.place = place
  addon.alias_of = none

  var waiting: List<Text> = [name], folders = List<(Text, Metadata)>()
  while waiting.pop() is some(path) {
    original = examine(@area.original(path)) catch e {
      @uncopied[path] = routes.dead_end_reason(e)
      continue
    }

    match original {
      :file(details) => {
        io.copy_file(@area.original(path), @copy_of(path), durable: false)
        match_details(@copy_of(path), details)
      }
      :folder(details, names) => {
        io.make_folders(@copy_of(path), durable: false)
        folders.push((path, details))
        for inner in names { waiting.push("{path}/{inner}") }
      }
      :link(target) => @copy_link(name, path[name.size..], target)
    }
  }

  // Filling a folder changes its time, and its mode may not allow that.
  for (path, details) in folders { match_details(@copy_of(path), details) }
  @note_fresh(name)
}

// Where a path in the installed folder is among the trial's copies.
fn Copies.copy_of(self, path: Str) -> Path { @area.own("{@area.copies_folder}/{path}") }

// Whether there's something to load by this name among the trial's copies.
pub fn Copies.can_load(self, name: Str) -> Bool { io.stat(@copy_of(name).any_links()) is not none }

type Original = file(Metadata) | folder(Metadata, names: List<Text>) | link(real_target: Text)

// Fails unless it can be read.
fn examine(original: Path) -> Original {
  details = file_details.metadata(original, follow: false) else fail io.error(original, :missing)
  match details.kind {
    :folder => :folder(details, io.list_names(original))
    :link => :link(io.real_path(original.any_links()))
    else => {
      _ = file_details.open_regular_file(original)
      :file(details)
    }
  }
}

fn match_details(path: Path, original: Metadata) {
  file_details.set_times(path, original.modified, original.accessed)
  file_details.chmod(path, mode_of_copy(original))
}

pub type Mode = Int where 0 <= it <= 0o7777

// A copy belongs to this user, who has to be able to read it. No copied file is set-user-ID.
pub fn mode_of_copy(original: Metadata) -> Mode {
  if original.kind is :folder {
    (original.mode & 0o7777) | 0o500
  } else {
    (original.mode & 0o777) | 0o400
  }
}

// `link` is a path in the add-on `owner`, such as "" or "/a/b".
fn Copies.copy_link(edit self, owner: Str, link: Str, target: Str) {
  leading_back = @survey(target) else {
    @withheld.add("{owner}{link}")
    return
  }

  plan = routes.plan_stand_in(target, leading_back, @area.real_installed, at: link)
  for (path, part) in plan {
    match part {
      :way_back(place) => @get(owner).note_target(path, place)
      :same_as(other) => @get(owner).note_target(path, "/{owner}{other}")
      :dead_end(reason) => @uncopied["{owner}{path}"] = reason
      :folder(_) | :way_out(_) => {}
    }
  }

  root = Root {
    place: @get(owner).place,
    address: "{targets_folder}/{owner}",
    way: "/{last_name(@area.real_installed)}/{owner}",
  }

  @get(owner).stand_ins.build(@area, root, plan, place => {
    if place.is_empty() { copy @area.copies_folder } else { "{targets_folder}{place}" }
  })
}

// Notes that the link at `path` leads to `place` in the installed folder, such as "" or "/a/b".
fn AddonCopy.note_target(edit self, path: Str, place: Str) {
  (name, inner) = (place.strip_prefix("/") else return).cut('/')
  @targets.add(name)
  if path.is_empty() and inner is none { @alias_of = name }
}

fn Copies.survey(edit self, target: Str) -> Set<Text>? {
  if @surveys.get(target) is some(known) { return known }
  if part_below(target, @area.real_installed) is not none
      or io.stat(system.any_path(target))?.kind != :folder {
    return Set()
  }

  found = routes.folders_leading_back(target, @area.bounds())
  @surveys[target] = found
  found
}

// Keeps what one trial did to the copies from deciding the next.
pub fn Copies.undo_changes(edit self) {
  for name in @names() {
    if @is_fresh(name) { continue }
    leftovers.remove(@area.own(@get(name).place))
    @add(name)
  }
}

fn Copies.is_fresh(self, name: Str) -> Bool {
  now = @fingerprint(name) catch io.Error { reason: :denied, .. } { return false }
  @get(name).fresh == now
}

fn Copies.note_fresh(edit self, name: Str) { @get(name).fresh = @fingerprint(name) }

fn Copies.fingerprint(self, name: Str) -> Fingerprint {
  fingerprints.of(@area.own(@get(name).place))
}

pub fn Copies.names(self) -> List<Text> { @by_name.keys() }

pub fn Copies.places(self) -> Set<Text> { Set.of(@by_name.map((_, addon) => copy addon.place)) }

pub fn Copies.move(edit self, name: Str, place: Str) {
  if place == @get(name).place { return }
  from = @area.own(@get(name).place)
  to = @area.own(place)
  @get(name).place = place
  moved = file_details.metadata(from, follow: false) else return

  // A folder has to be writable to get a new parent.
  if moved.kind is :folder { file_details.chmod(from, 0o700) }
  io.rename(from, to, durable: false)
  if moved.kind is :folder { match_details(to, moved) }
  @note_fresh(name)
}

// For each add-on that some of these are just links to, returns the first of those.
pub fn Copies.aliases_among(self, names: [Text]) -> Map<Text, Text> {
  var aliases = Map<Text, Text>()
  for name in names {
    if @by_name.get(name)?.alias_of is some(target) { _ = aliases.get_or_insert(target, name) }
  }

  aliases
}

// These add-ons, and all the copied ones that their links lead to or into, however indirectly.
pub fn Copies.reached_from(self, addons: Addons) -> Addons {
  var reached = Addons(), waiting = addons.keys()
  while waiting.pop() is some(name) {
    if reached.has(name) { continue }
    addon = @by_name.get(name) else continue
    reached.add(name)
    waiting += addon.targets.keys()
  }

  reached
}

// A copy's link to another goes by way of the targets folder, since that other may be moved. This
// fills that folder, which has to be empty, for where the copies are now.
pub fn Copies.link_targets(self) {
  io.make_folders(@area.own(targets_folder), durable: false)
  for path, target in @target_links() { @area.link(path, target) }
}

fn Copies.target_links(self) -> Map<Text, Text> {
  var links = Map<Text, Text>()
  for _, addon in @by_name {
    for name in addon.targets {
      target = @by_name.get(name) else continue
      links["{targets_folder}/{name}"] = @area.absolute(target.place)
    }
  }

  links
}

// Adds the links and the stand-ins that were made for the copies.
pub fn Copies.add_to(self, edit layout: Layout) {
  for path, target in @target_links() { layout.links[path] = target }
  for _, addon in @by_name { addon.stand_ins.add_to(edit layout, addon.place) }
}
