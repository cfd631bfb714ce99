// Builds the add-on folder for each trial, out of links. A program can write through a link, so the
// links lead to a copy of the installed add-ons, and never to the originals.
//
//     WORKSPACE/copies/NAME    a copy of each installed add-on
//     WORKSPACE/addons/NAME    a link to that copy, if the add-on is in this trial
import file_details
import io
import system
import unix
import ./fingerprints { Fingerprint }
import ./leftovers
import ./trials { Addons }

pub type Stage {
  installed: Path,
  workspace: Path,
  // The same two folders, as absolute paths that have no links in them.
  real_installed: Text,
  real_workspace: Text,
  // How each add-on's copy looked when it was fresh.
  fresh: Map<Text, Fingerprint> = Map(),
  // What the copies lack, such as an unreadable file or a broken link, and why.
  pub readonly uncopied: Map<Text, system.FsError> = Map(),
  // The add-ons of which there's nothing to load, so that no trial can have them.
  pub readonly absent: Addons = Set(),
}

// `workspace` is an empty folder, and `names` are the installed add-ons.
pub fn Stage.new(installed: Path, workspace: Path, names: [Text]) -> Stage {
  var stage = Stage {
    installed,
    workspace,
    real_installed: io.real_path(installed),
    real_workspace: io.real_path(workspace),
  }

  stage.reset_workspace()
  for name in names { stage.copy_addon(name) }

  // One add-on may be a link to another, so this has to wait until all are copied.
  for name in names {
    if stage.has_copy(name) { continue }
    stage.absent.add(name)
    _ = stage.uncopied.get_or_insert(name, :missing)
  }

  stage
}

// Returns the path of a folder that has just these add-ons, as they were installed. The program of
// the trial before has to have ended.
pub fn Stage.prepare(edit self, addons: Addons) -> Text {
  @reset_workspace()
  @undo_changes()
  io.make_folders(@own("addons"), durable: false)

  // Some disks list a folder in the order that it was filled, and that may be the load order.
  for name in addons.keys().sorted() { @offer(name) }
  fingerprints.wait_for_tick(@own("clock"))
  "{@real_workspace}/addons"
}

// An add-on may have been uninstalled by the time that it has to be copied again. A trial without
// it mustn't pass for one with it.
fn Stage.offer(self, name: Str) {
  if not @has_copy(name) { fail io.error(below(@installed, name), :missing) }
  @link("addons/{name}", "{@real_workspace}/copies/{name}")
}

fn Stage.has_copy(self, name: Str) -> Bool {
  io.stat(@own("copies/{name}").any_links()) is not none
}

// Leaves nothing in the workspace but the folder of copies.
fn Stage.reset_workspace(self) {
  leftovers.reclaim_folder(@workspace)
  leftovers.reclaim_folder(@own("copies"))
  for name in io.list_names(@workspace) {
    if name != "copies" { leftovers.remove(@own(name)) }
  }
}

// Keeps what one trial did to the copies from deciding the next.
fn Stage.undo_changes(edit self) {
  for name in io.list_names(@own("copies")) {
    if not @fresh.has(name) { leftovers.remove(@own("copies/{name}")) }
  }

  for name in @fresh.keys() {
    if @is_fresh(name) { continue }
    leftovers.remove(@own("copies/{name}"))
    @copy_addon(name)
  }
}

fn Stage.is_fresh(self, name: Str) -> Bool {
  now = @fingerprint(name) catch io.Error { reason: :denied, .. } { return false }
  @fresh.get(name) == now
}

fn Stage.fingerprint(self, name: Str) -> Fingerprint { fingerprints.of(@own("copies/{name}")) }

fn Stage.copy_addon(edit self, name: Str) {
  var waiting: List<Text> = [name]
  while waiting.pop() is some(path) {
    original = @examine(path) catch e {
      if e.reason is not :denied | :missing | :invalid | :not_folder | :not_file { fail e }
      @uncopied[path] = e.reason
      continue
    }

    match original {
      :file => {
        file_details.copy_with_times(below(@installed, path), @own("copies/{path}"), durable: false)
      }
      :folder(names) => {
        io.make_folders(@own("copies/{path}"), durable: false)
        for inner in names { waiting.push("{path}/{inner}") }
      }
      :link(target) => @link("copies/{path}", @redirect(target))
    }
  }

  @fresh[name] = @fingerprint(name)
}

type Original = file | folder(names: List<Text>) | link(real_target: Text)

// Fails unless this path in the installed folder can be read.
fn Stage.examine(self, path: Str) -> Original {
  original = below(@installed, path)
  stat = io.stat_no_follow(original) else fail io.error(original, :missing)
  match stat.kind {
    :folder => :folder(io.list_names(original))
    :link => :link(io.real_path(original.any_links()))
    else => {
      _ = file_details.open_regular_file(original)
      :file
    }
  }
}

// A link into the installed folder has to lead to the same place among the copies.
fn Stage.redirect(self, target: Str) -> Text {
  if target.strip_prefix(@real_installed) is some(rest) and (rest == "" or rest.starts_with("/")) {
    "{@real_workspace}/copies{rest}"
  } else {
    target
  }
}

fn Stage.link(self, path: Str, target: Str) {
  io.Folder.open_to_edit(@workspace).with_parent(path, (parent, name) => {
    match FileControl.any_link_in(
      system.raw_name_bytes(target),
      parent.handle,
      system.raw_name_bytes(name),
    ) {
      :done => {}
      :failed(reason) => fail parent.error(name, reason)
    }
  })
}

fn Stage.own(self, path: Str) -> Path { below(@workspace, path) }

fn below(folder: Path, path: Str) -> Path {
  folder.inside(path) else panic("the path is made of names from a listing")
}
