// Makes sense of what earlier builds of the launcher left in the records. Nothing that this build
// writes needs any of it.
import ./paths { is_folder }
import ./report
import ./workspace_names { copies_name, spare_folder, trial_folder }

// Before there were ledgers, a workspace was named like tmp-1-2-3~. It's told from a folder of the
// user's by its folders of copies, which repeat that random name.
pub fn is_workspace(place: Path, name: Str) -> Bool {
  if not name.starts_with("tmp-") or not name.ends_with("~") { return false }
  if not (is_folder("{place}/{name}") catch _ { false }) { return false }
  [trial_folder, spare_folder].any(side => {
    is_folder("{place}/{name}/{side}/{copies_name(name)}") catch _ { false }
  })
}

// Notes didn't always say whether each trial had the neighbors. For those, the answer is taken from
// the wording of the run's report, and is no if that can't be read.
pub fn had_neighbors(report_file: [u8]?) -> Bool {
  report_file is some(text) and not text.contains(report.isolation_warning)
}
