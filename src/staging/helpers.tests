// What the tests of the stage share.
import file_details
import io
import system { FakeDisk }
import ../staging { Stage }

pub fn installed_disk() -> FakeDisk {
  var disk = FakeDisk.new()
  for path in ["installed/fur/main.py", "installed/fur/data/tips", "installed/clay.so", "outside"] {
    disk.files[path] = path.bytes
  }

  disk
}

pub fn new_stage() -> Stage {
  io.make_folders("work")
  Stage.new("installed", "work", "work", io.list_names("installed"))
}

pub fn installed_now() -> List<(Text, io.Stat)> {
  io.walk("installed", _ => true).map(entry => (entry.name, entry.stat))
}

// What a program can see of one file or folder.
pub data Seen { path: Text, mode: Int, modified: system.FileTime, contents: List<u8>? }

// Describes all that's below a folder, as a program that follows links finds it.
pub fn seen_in(folder: Str, prefix: Str = "") -> List<Seen> {
  var seen = List<Seen>()
  for name in io.list_names(system.any_path(folder)) {
    path = system.any_path("{folder}/{name}")
    found = file_details.metadata(path, follow: true) else panic("{folder}/{name} is a broken link")
    contents = if found.kind is :file { some(io.read(path)) } else { none }
    seen.push(Seen { path: prefix + name, mode: found.mode, modified: found.modified, contents })
    if found.kind is :folder { seen += seen_in("{folder}/{name}", "{prefix}{name}/") }
  }

  seen
}

// Expects each file that can be read in a few steps from `original` to be the same from `staged`.
pub fn expect_same_files(original: Str, staged: Str, steps: Int) {
  found = (io.stat(system.any_path(original)) catch _ { none }) else return
  if found.kind is :file {
    expect io.read(system.any_path(staged)) == io.read(system.any_path(original))
  }

  if found.kind is not :folder or steps == 0 { return }
  for name in io.list_names(system.any_path(original)) {
    if name != "work" {
      expect_same_files("{original}/{name}", "{staged}/{name}", steps - 1)
    }
  }
}

// The add-ons that a generated trial may have. A test has to install the last two itself.
pub table Installed | name: Str {
  clay              | "clay.so"
  fur               | "fur"
  fur_alias         | "fur-alias"
  wax               | "wax"
}

pub type Choice = List<Installed> where it.size <= 4
