// Small helpers for paths. Those that take text go by its spelling, and don't look at the disk.
import io

// Returns what `path` has after `folder`, as in "" or "/a/b", or none if it's somewhere else.
pub fn part_below(path: Str, folder: Str) -> Str? {
  if path == folder { return "" }
  rest = try path.strip_prefix(folder.trim_suffix("/"))
  if rest.starts_with("/") { rest } else { none }
}

pub fn parent_of(path: Str) -> Str {
  (above, _) = path.cut_last('/')
  if above.is_empty() { "/" } else { above }
}

pub fn last_name(path: Str) -> Str { path.cut_last('/').1 else panic("the path has a slash") }

// An empty `folder` is the one that relative paths start from.
pub fn join(folder: Str, name: Str) -> Text {
  if folder.is_empty() { name } else { "{folder.trim_suffix("/")}/{name}" }
}

pub fn below(folder: Path, path: Str) -> Path {
  folder.inside(path) else panic("the path is made of names from a listing")
}

// A link to a folder doesn't count.
pub fn is_folder(path: Path) -> Bool { io.stat_no_follow(path)?.kind == :folder }
