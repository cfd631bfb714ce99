// Builds the add-on folder for each trial, out of links. A program can write through a link, so the
// links lead to a copy of the installed add-ons, and never to the originals.
//
// The modules in staging/ each do one part of that, and staging/area.stet has a map of the result.
import file_details
import io
import system
import ./fingerprints
import ./leftovers
import ./paths
import ./rescue { Layout }
import ./staging/area { Area }
import ./staging/copies { Copies, Mode, mode_of_copy }
import ./staging/neighbors { Neighbors }
import ./staging/views { make_views }
import ./trials { Addons }
import ./workspace_names { clock_file, spare_folder, targets_folder, trial_folder }

pub type Stage {
  area: Area,
  copies: Copies,
  neighbors: Neighbors,
  // Where the latest trial's views are.
  views: Set<Text> = Set(),
  // The installed folder's mode, which a program may check before it loads anything from there.
  folder_mode: Mode,
  // The add-ons of which there's nothing to load, so that no trial can have them.
  pub readonly absent: Addons = Set(),
}

// `workspace` is an empty folder, and `names` are the installed add-ons.
pub fn Stage.new(installed: Path, workspace: Path, records: Path, names: [Text]) -> Stage {
  folder = file_details.metadata(installed, follow: true) else fail io.error(installed, :missing)
  area = Area.new(installed, workspace)
  var stage = Stage {
    area,
    copies: Copies.new(area),
    neighbors: Neighbors.new(area, records),
    folder_mode: mode_of_copy(folder),
  }

  stage.reset_workspace()
  stage.absent = stage.copies.add_all(names)
  stage
}

// Returns those of these add-ons that a trial can have.
pub fn Stage.candidates(self, names: [Text]) -> List<Text> {
  names.filter(name => not @absent.has(name))
}

// What the trials go without because it couldn't be read, and why.
pub fn Stage.uncopied(self) -> read Map<Text, system.FsError> { @copies.uncopied }

// The links that the trials go without because they could lead back to the installed folder.
pub fn Stage.withheld(self) -> read Set<Text> { @copies.withheld }

// Whether the trials go without what's beside the installed folder, as far as is known yet.
pub fn Stage.lacks_neighbors(self) -> Bool { @neighbors.are_withheld }

// Brings `lacks_neighbors` up to date, without waiting for a trial to do so. This may be slow.
pub fn Stage.survey_neighbors(edit self) { _ = @neighbors.survey() }

// Returns the path of a folder that has just these add-ons, as they were installed. The program of
// the trial before has to have ended.
pub fn Stage.prepare(edit self, addons: Addons) -> Text {
  // It links each of these add-ons and no other, once it has cleared up after the trial before.
  claim if succeeds {
    every name in addons { Stage.offer(_, name) returned _ }
  }

  claim before Stage.offer(_, name) {
    addons.has(name) and Stage.reset_workspace returned _ and Copies.undo_changes returned _
  }

  @reset_workspace()
  @copies.undo_changes()
  @arrange_copies(addons)
  io.make_folders(@area.own(@area.links_folder), durable: false)
  @neighbors.offer(@area)

  // Some disks list a folder in the order that it was filled, and that may be the load order.
  for name in addons.keys().sorted() { @offer(name) }
  for folder in @views.keys() + [@area.links_folder, @area.copies_folder] {
    file_details.chmod(@area.own(folder), @folder_mode | 0o700)
  }

  fingerprints.wait_for_tick(@area.own(clock_file))
  @area.absolute(@area.links_folder)
}

// Leaves nothing in the workspace but the copies. It goes from the top down, since a trial
// may have put a link in place of any folder.
fn Stage.reset_workspace(self) {
  homes = @homes()
  clear_except(@area.workspace, name => name == trial_folder or name == spare_folder)
  for folder in [trial_folder, spare_folder] {
    clear_except(@area.own(folder), name => homes.has("{folder}/{name}"))
  }

  places = @copies.places()
  for home in homes {
    clear_except(@area.own(home), name => places.has("{home}/{name}"))
  }
}

// The folders that may have copies in them.
fn Stage.homes(self) -> List<Text> { @views.keys() + [@area.copies_folder, @area.spares_folder] }

fn clear_except(folder: Path, is_kept: fn(Str) -> Bool) {
  leftovers.reclaim_folder(folder)
  for name in io.list_names(folder) {
    if not is_kept(name) { leftovers.remove(paths.below(folder, name)) }
  }
}

// Puts each copy among the trial's, among the spares or in a view.
fn Stage.arrange_copies(edit self, addons: Addons) {
  for name in @copies.names() {
    home = if addons.has(name) { @area.copies_folder } else { @area.spares_folder }
    @copies.move(name, "{home}/{name}")
  }

  // No copy is left in the old views.
  for view in @views { leftovers.remove(@area.own(view)) }
  @views = make_views(@area, edit @copies, addons)
  @copies.link_targets()
}

// An add-on may have been uninstalled by the time that it has to be copied again. A trial without
// it mustn't pass for one with it.
fn Stage.offer(self, name: Str) {
  if not @copies.can_load(name) { fail io.error(@area.original(name), :missing) }
  @area.link("{@area.links_folder}/{name}", @area.absolute("{@area.copies_folder}/{name}"))
}

// What's in the workspace, as it was last prepared.
pub fn Stage.layout(self) -> Layout {
  var layout = Layout { addon_folders: Set.of(@homes() + [@area.links_folder]) }
  layout.folders[trial_folder] = ""  // It's there even if the neighbors aren't.
  @neighbors.add_to(edit layout)
  @copies.add_to(edit layout)
  layout.folders[""] = "/higher-up"
  for folder in [spare_folder, targets_folder] { layout.folders[folder] = "/higher-up/{folder}" }
  layout
}
