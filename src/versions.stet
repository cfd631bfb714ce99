// Tells which version of the program and of each add-on a run found, for a later run to compare.
import bytes
import file_details
import io
import sha256
import system { Stat, any_path }
import ./fingerprints { Fingerprint }
import ./paths
import ./records { Territory }
import ./routes
import ./staging { Stage }
import ./workspace_names { clock_file }

// The digest of a fingerprint.
pub type Version = [u8; 32]

// `program` also covers the watched paths. What can't be vouched for has no version, and so counts
// as changed.
pub data Versions { program: List<Version>?, addons: Map<Text, Version> }

pub fn Versions.has_same_program(self, other: Versions) -> Bool {
  @program is not none and @program == other.program
}

pub fn Versions.has_same_addon(self, other: Versions, name: Text) -> Bool {
  @addons.has(name) and @addons.get(name) == other.addons.get(name)
}

// Where everything is. `program` is none if its file couldn't be found.
pub data Sources {
  program: Path?,
  watched: List<Path>,
  installed: Path,
  addons: List<Text>,
  records: Path,
}

// Holds the versions that a run began with, for as long as its trials can be said to have had them.
pub type Tracker {
  program: List<Tracked>?,
  addons: Map<Text, Tracked>,
  // The links that the trials' copies lack, by their paths in the installed folder.
  withheld: List<Text> = [],
}

data Tracked { path: Path, skipped: Skipped, target: Stat, version: Version }

// What doesn't count as part of something: the folders with these real paths, or what launchers
// make.
type Skipped = folders(List<Text>) | own_records(Territory)

// Takes the versions, and then copies the add-ons. In that order, any later update shows in the
// next run, so this is the only way to get a tracker. `find_program` says where the program is by
// then.
pub fn track_and_copy(
  sources: Sources,
  workspace: Path,
  find_program: fn() -> Path?,
) -> (Tracker, Stage) {
  claim before Stage.new(_, _, _, _) { Tracker.new returned _ }

  var tracker = Tracker.new(sources, workspace)
  stage = Stage.new(sources.installed, workspace, sources.records, sources.addons)
  tracker.withheld = stage.withheld().keys().sorted()
  tracker.drop_swapped(find_program())
  (tracker, stage)
}

fn Tracker.new(sources: Sources, workspace: Path) -> Tracker {
  territory = Territory.of(sources.records)
  bounds = routes.Bounds {
    installed: io.real_path(sources.installed),
    workspace: io.real_path(workspace),
  }

  var addons = Map<Text, Tracked>()
  for name in sources.addons {
    path: Path = "{sources.installed}/{name}"
    if leads_too_far(path.any_links(), bounds) { continue }
    addons[name] = track(path.any_links(), :own_records(territory)) else continue
  }

  program = track_program(sources, :folders([bounds.installed, io.real_path(sources.records)]))
  fingerprints.wait_for_tick("{workspace}/{clock_file}")
  Tracker { program, addons }
}

fn track_program(sources: Sources, skipped: Skipped) -> List<Tracked>? {
  var parts: List<Tracked> = [try track(try sources.program, :folders([]))]
  for path in sources.watched { parts.push(try track(path, skipped)) }
  parts
}

// No trial gets an add-on that's a link to a folder such as /, so that needn't be looked through.
fn leads_too_far(addon: Path, bounds: routes.Bounds) -> Bool {
  real = io.real_path(addon) catch _ { return false }
  paths.part_below(bounds.installed, real) is not none
    and routes.folders_leading_back(real, bounds) is none
}

pub fn Tracker.versions(self) -> Versions {
  Versions {
    program: @program.map(parts => parts.map(part => part.version)),
    addons: Map.of_pairs(
      @addons.map((name, addon) => (copy name, @version_as_staged(name, addon.version)))
    ),
  }
}

// An add-on that's tried without some of its links isn't the same as one that has them.
fn Tracker.version_as_staged(self, name: Str, installed: Version) -> Version {
  lacking = @withheld.filter(link => paths.part_below(link, name) is not none)
  if lacking.is_empty() { return installed }
  sha256.sha256(concat([installed, lacking.join("\0")]))
}

// A change inside a file or a folder can't be undone unseen. But a path can be made to lead to
// another version and back again, as by a link above it. So this quick check follows each trial.
// `program` is where that's found now, since another may have come before it on PATH.
pub fn Tracker.drop_swapped(edit self, program: Path?) {
  if @program is some([first, ..]) and program?.display() != first.path.display() {
    @program = none
  }

  @retain(tracked => {
    now = io.stat(tracked.path) catch _ { none }
    now?.is_same_file(tracked.target) == true
  })
}

// Looks through everything again, and returns the versions that still hold.
pub fn Tracker.recheck(edit self) -> Versions {
  @drop_changed()
  @versions()
}

fn Tracker.drop_changed(edit self) {
  @retain(tracked => track(tracked.path, tracked.skipped)?.version == tracked.version)
}

fn Tracker.retain(edit self, is_same: fn(Tracked) -> Bool) {
  if @program is some(parts) and not parts.all(is_same) { @program = none }
  @addons.retain((_, addon) => is_same(addon))
}

// Returns none if it can't be looked through, for whatever reason. That only costs a later run some
// trials, so it mustn't stop this one.
fn track(path: Path, skipped: Skipped) -> Tracked? {
  {
    target = try io.stat(path)
    own = try file_details.metadata(path, follow: false)
    var marks = marks_below(io.real_path(path), skipped)
    if own.kind is :link { marks.push(fingerprints.mark([], own)) }
    some(Tracked { path, skipped, target, version: sha256.sha256(bytes.encode(marks)) })
  } catch _ {
    none
  }
}

fn marks_below(real: Str, skipped: Skipped) -> Fingerprint {
  match skipped {
    :folders(folders) => {
      if folders.any(folder => paths.part_below(real, folder) is not none) { return [] }
      fingerprints.of_reachable(any_path(real), below => folders.has(paths.join(real, below)))
    }
    :own_records(territory) => {
      var marks = fingerprints.of_reachable(
        any_path(real),
        below => territory.is_launchers(paths.join(real, below)),
      )

      // Every launch changes the times of the folders that it makes things in.
      marks.retain(mark => {
        below = system.decode_file_name(mark.path)
        not territory.is_shared(if below.is_empty() { copy real } else { paths.join(real, below) })
      })

      marks
    }
  }
}
