// Reads the command line, and refuses one that can't be carried out. Nothing is written yet.
import cli
import io
import settings
import system
import ./attempts { Job }
import ./favorites
import ./notes { Setup }
import ./old_runs
import ./paths
import ./program { Invocation }
import ./startup { Criteria }
import ./versions { Sources }

// Starts PROGRAM with as many of its add-ons as work, and explains each one that's left out.
// Write {addons} in an ARGUMENT where PROGRAM takes its add-on folder, or use --env.
pub data Options {
  addons: cli.File,            // the installed add-on folder, which is only read
  ready: ReadyMessage,         // what the program prints once it has started
  settle: Wait = 3s,           // how long the program then has to stay alive and silent
  timeout: Wait = 60s,         // how long it may take to get ready and fall silent
  env: cli.Setting?,           // a variable that tells the program where its add-ons are
  favorites: cli.File?,        // a list of add-ons, one to a line, with the most wanted first
  records: cli.File?,          // where to keep the records, in place of ~/.local/state/safe-mode
  keep_runs: old_runs.Count?,  // once the program has started, remove all but the newest N runs
  reuse: Bool,                 // build on the trials of the latest run like this one
  watch: List<cli.File>,       // a file or folder that counts as part of the program, for --reuse
  program: cli.Setting,
  arguments: cli.Rest,
}

pub Options is cli.Cli {
  addons as "--addons FOLDER"
  ready as "--ready TEXT"
  env as "--env NAME"
  favorites as "--favorites FILE"
  records as "--records FOLDER"
  keep_runs as "--keep-runs N"
  watch as "--watch PATH"
  program as "PROGRAM"
  arguments as "ARGUMENT"
}

pub type ReadyMessage = Text where not it.is_blank(), "can't be blank"
pub type Wait = Duration where it > 0s, "has to be more than 0s"

pub data Refusal { message: Text }

// What the user asked for, once it has been checked.
pub data Request { job: Job, setup: Setup, sources: Sources, reuse: Bool }

pub fn check(options: Options) -> Request {
  installed = options.addons.path()
  job = Job {
    invocation: invocation(options),
    criteria: Criteria { ready: options.ready, settle: options.settle, timeout: options.timeout },
    ranked: ranked_addons(installed, options.favorites?.path()),
    keep_runs: options.keep_runs,
  }

  // Copying the add-ons can take a while, so a mistyped program is reported first.
  program.check_exists(job.invocation)
  watched = watched_paths(options)

  // Everything that the launcher writes is in this folder.
  top = records_path(options)
  if overlaps(top, installed) {
    fail Refusal {
      message: "the add-ons and the records need separate folders, so choose another --records",
    }
  }

  if is_working_in(installed) {
    fail Refusal {
      message: "the program could leave files among the add-ons, so run this from another folder",
    }
  }

  sources = Sources {
    program: program.file_of(job.invocation),
    watched: watched.map(file => file.path()),
    installed,
    addons: job.ranked,
    records: top,
  }

  Request { job, setup: setup_of(options, job, watched), sources, reuse: options.reuse }
}

fn records_path(options: Options) -> Path {
  options.records?.path()
    else settings.path("XDG_STATE_HOME/safe-mode")
    else settings.path("HOME/.local/state/safe-mode")
    else fail Refusal { message: "HOME isn't set, so --records is needed" }
}

fn invocation(options: Options) -> Invocation {
  arguments = options.arguments.texts()
  if options.env is none and not arguments.any(argument => argument.contains(program.placeholder)) {
    fail Refusal {
      message: "the program has to be told which add-ons to load: put {program.placeholder} in one of its arguments, or use --env",
    }
  }

  if options.env is some(name) and (name.text().is_empty() or name.text().has('=')) {
    fail Refusal { message: "--env takes just the name of a variable" }
  }

  Invocation { program: options.program.setting(), arguments, variable: options.env?.setting() }
}

pub fn ranked_addons(installed: Path, favorites_file: Path?) -> List<Text> {
  // It has every installed add-on,
  claim if succeeds {
    any io.list_names returned listed { is_permutation(result, listed) }
  }

  // in the order that the favorites file gives.
  claim if succeeds and favorites_file is not none {
    any io.read returned file {
      any io.list_names returned listed { result == favorites.rank(listed, favorites.parse(file)) }
    }
  }

  names = io.list_names(installed)
  wanted = favorites.parse(io.read(favorites_file else return names))

  // An update may have removed a favorite, which is no reason not to start.
  for name in wanted {
    if not names.has(name) { Log.line("safe-mode: the favorite {name} isn't installed") }
  }

  favorites.rank(names, wanted)
}

fn overlaps(records_top: Path, installed: Path) -> Bool {
  // `is_within` only reads, but the limits count it as a write to any path that they can trace, and
  // `installed` has to stay off their `may edit` line.
  real = system.any_path(io.real_path(installed))
  io.is_within(records_top, real) or io.is_within(real, records_top)
}

// Returns none if the folder has been removed, or this user can't reach it.
fn working_folder() -> Text? {
  some(io.real_path(".")) catch io.Error { reason: :missing | :denied, .. } { none }
}

fn is_working_in(installed: Path) -> Bool {
  paths.part_below(working_folder() else return false, io.real_path(installed)) is not none
}

// Returns each watched path once, in an order that doesn't depend on the command line's.
fn watched_paths(options: Options) -> List<cli.File> {
  var watched = options.watch.sorted_by(file => file.text())
  watched.dedup_by(file => copy file.text())
  for file in watched {
    if io.stat(file.path()) is none { fail io.error(file.path(), :missing) }
  }

  watched
}

fn setup_of(options: Options, job: Job, watched: [cli.File]) -> Setup {
  Setup {
    installed: io.real_path(options.addons.path()),
    working_folder: working_folder(),
    program: options.program.text(),
    arguments: job.invocation.arguments,
    variable: options.env?.text(),
    criteria: job.criteria,
    watched: watched.map(file => copy file.text()),
  }
}
