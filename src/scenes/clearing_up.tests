// Clearing up a workspace loses none of the user's files, and none of the program's.
import exec { Script }
import file_details
import io
import system
import tasks
import server/scenarios { read_file, run_command, start_command, write_file }
import ./helpers { files_with, launch, with_tool, works }

with scenarios

// Most of these look like something that a launcher would make.
table Belonging    | path: Str {
  file             | "dragon"
  hidden           | ".dragon"
  folder           | "mine/dragon"
  like_a_name      | "tmp-1-2-3~/dragon"
  like_a_trial     | "tmp-1-2-3~/trial/addons/fur"
  like_copies      | "saved/trial/.copies-tmp-1-2-3~/fur"
  like_a_workspace | "workspace-0123456789abcdef0123456789abcdef/spare/fur"
  like_a_ledger    | "mine.ledger"
}

type Belongings = List<Belonging> where it.size <= 4

test "a launch clears up a killed launcher's copies, and none of the user's files" (
  belongings: Belongings,
  is_linked: Bool,
  is_killed: Bool,
) {
  with_tool([works(), works()], () => {
    place = if is_linked { "records/shelf" } else { "records/temporary-addons" }
    mine = Set.of(belongings.map(file => "{place}/{file.path}") + ["{place}/first"]).keys().sorted()
    for path in mine { write_file(path, "art") }
    if is_linked {
      file_details.make_symlink("shelf", "records/temporary-addons")
    }

    if is_killed {
      process = start_command(launch)
      _ = tasks.sleep(10s)
      process.signal(:kill)
      _ = process.wait_for_exit(1m)
    }

    expect run_command("--keep-runs 1 {launch}").exit_code == 0
    expect files_with("{place}/") == mine
  })
}

// Where the program may leave something, from its add-on folder, and where that belongs. A link to
// the add-ons makes a stand-in of projects, and wax/up leads to the folder above them.
table Spot        | way: Str              | path: Str {
  beside          | "../dragon"           | "dragon"
  over_a_neighbor | "../prefs"            | "prefs"
  in_a_stand_in   | "../projects/knight"  | "projects/knight"
  by_an_addon     | "wax/../../troll"     | "troll"
  through_a_link  | "wax/up/goblin"       | "goblin"
  further_through | "wax/up/projects/elf" | "projects/elf"
  higher_up       | "../../clock"         | "higher-up/clock"
  among_targets   | "../../targets/orc"   | "higher-up/targets/orc"
}

type Form = file | folder | locked_folder | link
type Leavings = List<(Spot, Form)> where it.size <= 3
type Finish = quits | interrupted | killed

// Does this in place of the program that's running. A link leads to the file named `contents`.
fn leave(leavings: Map<Spot, Form>, contents: Str) {
  addons = (Exec.calls.last() else panic("a trial has begun"))[1]
  for spot, form in leavings {
    path = system.any_path("{addons}/{spot.way}")
    expect io.exists(path) == (spot is :over_a_neighbor)
    io.remove(path)
    match form {
      :file => io.save(path, contents)
      :link => file_details.make_symlink(system.any_path("/here/{contents}"), path)
      :folder | :locked_folder => {
        io.make_folders(path)
        io.save("{path}/inner", contents)
        if form is :locked_folder { file_details.chmod(path, 0o500) }
      }
    }
  }
}

fn expect_rescued(leavings: Map<Spot, Form>, trial: Int, contents: Str) {
  folder = "records/rescued-1/trial-{trial}"
  expect io.exists(system.any_path(folder)) == (not leavings.is_empty())
  if leavings.is_empty() { return }

  found = io.walk(system.any_path(folder), _ => true)
  expect found.count(entry => entry.stat.kind != :folder) == leavings.size
  for spot, form in leavings {
    inner = if form is :file | :link { "" } else { "/inner" }
    expect io.read_text(system.any_path("{folder}/{spot.path}{inner}")) == contents
  }
}

test "whatever the program leaves outside its add-on folder is kept, however its trial ends" (
  in_search: Leavings,
  in_session: Leavings,
  finish: Finish,
) {
  // The trials have all the add-ons, none and then all again.
  with_tool([Script { steps: [:sleep(10s)], code: 1 }, works(), works(), works()], () => {
    for name in ["first", "last", "prefs", "projects/old", "addons/wax/main"] {
      write_file(name, name)
    }

    file_details.make_symlink("../addons", "projects/brushes")
    file_details.make_symlink("../..", "addons/wax/up")

    process = start_command(launch)
    _ = tasks.sleep(5s)
    leave(Map.of_pairs(in_search), "first")
    _ = tasks.sleep(30s)
    leave(Map.of_pairs(in_session), "last")
    if finish is :interrupted { process.signal(:term) }
    if finish is :killed { process.signal(:kill) }
    expect (process.wait_for_exit(5m) == 0) == (finish is :quits)

    later = run_command("--keep-runs 1 {launch}")
    is_left_to_it = finish is :killed and not in_session.is_empty()
    expect later.exit_code == 0 and later.stderr.contains("rescued-1") == is_left_to_it
    expect_rescued(Map.of_pairs(in_search), 1, "first")
    expect_rescued(Map.of_pairs(in_session), 3, "last")
    expect files_with("temporary-addons") == []
  })
}

test "what can't be rescued stays where the user is told, out of the next trial's sight" {
  with_tool([Script { steps: [:sleep(10s)], code: 1 }, works(), works(), works()], () => {
    // Nothing can be renamed out of another disk.
    io.make_folders("records/temporary-addons")
    scenarios.main_host().edit_disk(disk => disk.mount("records/temporary-addons"))
    (first, _) = tasks.all(
      () => run_command(launch),
      () => {
        for (wait, contents) in [(5s, "first"), (30s, "last")] {
          _ = tasks.sleep(wait)
          leave(Map.of_pairs([(:beside, :file)]), contents)
        }
      },
    )

    expect first.stdout.starts_with("Started with 2 of 2 add-ons (trial 3).")
    for result in [first, run_command("--keep-runs 1 {launch}")] {
      kept = files_with("/dragon")
      expect result.exit_code == 0 and kept.all(path => result.stderr.contains(path))
      expect kept.filter_map(path => read_file(path)).sorted() == ["first", "last"]
    }

    expect files_with(".copies-") == []
  })
}
