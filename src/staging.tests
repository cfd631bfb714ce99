// The folder that a trial is given. The other subjects are in staging/.
import ./staging/helpers { installed_disk, new_stage }

with Fs, Disk, FileInfo, FileControl = installed_disk()

test "each trial's folder has links to just its add-ons" {
  var stage = new_stage()
  expect stage.prepare(Set.of(["fur", "clay.so"])) == "/here/work/trial/installed"
  expect io.list("work/trial/installed").map(entry => (entry.name, entry.stat.kind))
    == [("clay.so", :link), ("fur", :link)]
  expect io.read_text("work/trial/installed/fur/data/tips") == "installed/fur/data/tips"

  _ = stage.prepare(Set.of(["clay.so"]))
  expect io.list_names("work/trial/installed") == ["clay.so"]
  _ = stage.prepare(Set())
  expect io.list_names("work/trial/installed") == []
}

test "the add-on folder is as private as the installed one" {
  mode = each(0o700, 0o750, 0o775)
  file_details.chmod("installed", mode)
  var stage = new_stage()
  _ = stage.prepare(Set.of(["fur"]))
  for folder in ["work/trial/installed", "work/trial/installed/fur/.."] {
    real = system.any_path(io.real_path(system.any_path(folder)))
    expect file_details.metadata(real, follow: true)?.mode == mode
  }
}
