// The folder that --records names. records.stet says what's in it.
import io

// `shown` is how to write `path` for the user.
pub data RecordsFolder { path: Path, shown: Text }

// Makes the folder if it's missing. `typed` is how the user wrote it, if they chose it.
pub fn RecordsFolder.open(path: Path, typed: Str? = none) -> RecordsFolder {
  io.make_folders(path)
  RecordsFolder { path, shown: typed else io.real_path(path) }
}

// How to write something in the folder for the user.
pub fn RecordsFolder.show(self, inner: Str) -> Text { "{@shown}/{inner}" }
