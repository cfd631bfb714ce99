// Where the stage puts things in a workspace, whose name is X.
//
//     trial/FOLDER/NAME      a link to the copy of each add-on that's in this trial
//     trial/.copies-X/NAME   those copies and no others, since an add-on may look beside itself
//     trial/.copies-X-N/     a view, for copies that are left out but are linked to
//     trial/NEIGHBOR         what's beside the installed folder, whose name is FOLDER
//     spare/.copies-X/NAME   the copies that this trial has no use for
//     targets/NAME           a link to a copy, wherever it is, for the add-ons' own links to use
import io
import system
import ../paths { below, last_name }
import ../routes { Bounds }
import ../workspace_names { copies_name, spare_folder, trial_folder }

pub data Area {
  installed: Path,
  workspace: Path,
  // The same two folders, as absolute paths that have no links in them.
  real_installed: Text,
  real_workspace: Text,
  links_folder: Text,   // trial/FOLDER
  copies_folder: Text,  // trial/.copies-X
  spares_folder: Text,  // spare/.copies-X
}

pub fn Area.new(installed: Path, workspace: Path) -> Area {
  real_installed = io.real_path(installed)
  real_workspace = io.real_path(workspace)
  hidden = copies_name(last_name(real_workspace))
  Area {
    installed,
    workspace,
    real_installed,
    real_workspace,
    links_folder: "{trial_folder}/{last_name(real_installed)}",
    copies_folder: "{trial_folder}/{hidden}",
    spares_folder: "{spare_folder}/{hidden}",
  }
}

// `path` is in the installed folder.
pub fn Area.original(self, path: Str) -> Path { below(@installed, path) }

// `path` is in the workspace, here and in the next two functions.
pub fn Area.own(self, path: Str) -> Path { below(@workspace, path) }

pub fn Area.absolute(self, path: Str) -> Text { "{@real_workspace}/{path}" }

pub fn Area.link(self, path: Str, target: Str) {
  io.Folder.open_to_edit(@workspace).with_parent(path, (parent, name) => {
    match FileControl.any_link_in(
      system.raw_name_bytes(target),
      parent.handle,
      system.raw_name_bytes(name),
    ) {
      :done => {}
      :failed(reason) => fail parent.error(name, reason)
    }
  })
}

pub fn Area.bounds(self) -> Bounds {
  Bounds { installed: @real_installed, workspace: @real_workspace }
}
