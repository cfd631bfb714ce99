// Command lines that are refused before any trial.
import file_details
import server/scenarios { CommandResult, run_command }
import ./helpers { launch, with_tool, works }

with scenarios

fn refusal(message: Str) -> CommandResult {
  CommandResult { exit_code: 2, stderr: "safe-mode: {message}\n" }
}

test "a mistake in the command line blames no add-on" {
  with_tool([], () => {
    expect run_command(launch) == refusal("can't run sculpt: no such file or folder")
    expect run_command("--addons gone --ready R --records records --env A sculpt")
      == refusal("gone: no such file or folder")
    expect run_command("--addons addons --ready R --env A=b sculpt")
      == refusal("--env takes just the name of a variable")
    expect run_command("--addons addons --ready R sculpt").stderr.contains("has to be told")
    expect run_command("--settle 0s {launch}").stderr.contains("more than 0s")
    expect run_command("--addons addons --ready= --env A sculpt").stderr.contains("can't be blank")
  })
}

test "the records can't be among the add-ons, or the other way around" {
  with_tool([works()], () => {
    folder = each("addons", "addons/records", ".")
    expect run_command("--addons addons --ready R --records {folder} --env A sculpt")
      == refusal("the add-ons and the records need separate folders, so choose another --records")
  })
}

test "no program is started in the installed folder, however that's named" {
  with_tool([works()], () => {
    scenarios.main_host().edit_disk(disk => {
      with Fs, Disk, FileInfo, FileControl = edit disk { file_details.make_symlink(".", "alias") }
    })

    folder = each(".", "/here", "addons/..", "alias", "alias/")
    result = run_command("--addons {folder} --ready Ready --records /tmp/records --env A sculpt")
    expect Exec.calls == [] and result.exit_code == 2
  })
}

test "a watched path that's missing is named and refused" {
  with_tool([works()], () => {
    expect run_command("--watch addons --watch nowhere {launch}")
      == refusal("nowhere: no such file or folder")
  })
}
