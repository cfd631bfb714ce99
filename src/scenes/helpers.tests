// The tests in this folder and in main.tests run the real main on a simulated machine, whose
// programs follow a script. A program that really loads its add-ons is in test/.
import exec { Script }
import file_details
import tasks
import server/scenarios { run_command, start_command, write_file }
import ../main

with scenarios

pub const launch = "--addons addons --ready Ready --records records sculpt \{addons}"

pub fn works(code: Int = 0) -> Script {
  Script { steps: [:stdout("Ready\n"), :sleep(1m), :stdout("Bye\n")], code }
}

// Takes 20 seconds to get ready, and so is overtaken by a launch that begins later.
pub fn works_slowly() -> Script {
  Script { steps: [:sleep(20s), :stdout("Ready\n"), :sleep(5m)] }
}

pub fn crashes() -> Script { Script { steps: [:stdout("oops\n")], code: 1 } }

// The trials have both add-ons, neither, both, clay, fur, fur and then clay again.
pub fn blames_fur() -> List<Script> {
  [crashes(), works(), crashes(), works(), crashes(), crashes(), works()]
}

// The program plays these scripts in turn, one for each trial.
pub fn with_tool(scripts: [Script], scene: fn()) {
  scenarios.run(
    main.main,
    autostart: false,
    files: [("addons/clay", ""), ("addons/fur", "")],
    () => {
      Exec.only_scripts = true
      for script in scripts { Exec.register_once("sculpt", script) }
      scene()
    },
  )
}

// Leaves fur out in run-1, and then has the program play these scripts.
pub fn after_first_run(scripts: [Script], has_neighbors: Bool = true, scene: fn()) {
  with_tool(blames_fur() + scripts, () => {
    write_file("/usr/bin/sculpt", "1.0")
    file_details.chmod("/usr/bin/sculpt", 0o755)
    allow_neighbors(has_neighbors)
    expect run_command(launch).stdout.starts_with("Started with 1 of 2 add-ons (trial 7).")
    scene()
  })
}

// They can't be offered if their folder can't be listed.
pub fn allow_neighbors(are_allowed: Bool) {
  file_details.chmod("/here", if are_allowed { 0o755 } else { 0o311 })
}

// From now on, every call on just these paths fails.
pub fn deny(paths: List<Text>) {
  scenarios.main_host().edit_disk(disk => { disk.denied = paths })
}

// Runs a command, and stops it by SIGTERM during its first trial.
pub fn interrupt(command: Str) {
  process = start_command(command)
  _ = tasks.sleep(2s)
  process.signal(:term)
  expect process.wait_for_exit(1m) == 143
}

// The paths of all the files that have this in them.
pub fn files_with(part: Str) -> List<Text> {
  var paths = List<Text>()
  scenarios.main_host().edit_disk(disk => { paths = disk.files.keys() })
  paths.filter(path => path.contains(part)).sorted()
}
