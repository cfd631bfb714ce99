// Finds the ways from a folder outside the installed one back into it. Every path here is absolute,
// and has no links in it, except perhaps as its last name.
import file_details
import io
import system { any_path }
import ./paths { join, parent_of, part_below }

// Whether a program that goes to a path would be turned away for the same reason.
fn is_dead_end(reason: system.FsError) -> Bool {
  reason is :denied | :missing | :invalid | :not_folder | :not_file
}

// A trial can do without what the program couldn't read either. Any other failure is passed on.
pub fn dead_end_reason(failure: io.Error) -> system.FsError {
  if not is_dead_end(failure.reason) { fail failure }
  failure.reason
}

// Enough for the folder of a program's settings, and few enough to search in about a second.
pub const max_surveyed_folders = 10_000

// The search never enters `installed`, or `workspace`, whose links are known to be safe. It does
// enter `uncounted`, but that and the folders in it don't count toward `max_folders`.
pub data Bounds {
  installed: Text,
  workspace: Text,
  max_folders: Size = max_surveyed_folders,
  uncounted: Text? = none,
}

fn Bounds.counts(self, folder: Str) -> Bool {
  part_below(folder, @uncounted else return true) is none
}

// Of the folders that can be reached from `start`, returns those from which the installed folder
// can be. It returns none if it can't tell, or if there's a way back and more than `max_folders` to
// look through, since a link to / would have it search every disk.
pub fn folders_leading_back(start: Str, bounds: Bounds) -> Set<Text>? {
  // For each folder that has been found, the folders that lead straight to it.
  var sources = Map<Text, List<Text>>.of_pairs([(start, [])])
  var waiting: List<Text> = [start], entrances = List<Text>(), count = 1
  while waiting.pop() is some(folder) {
    if part_below(folder, bounds.workspace) is not none { continue }

    // The installed folder can be reached by name from above, even if nothing can be listed there.
    if part_below(bounds.installed, folder) is not none { entrances.push(folder) }

    for next in try exits(folder) {
      if part_below(next.path, bounds.installed) is not none {
        entrances.push(folder)
      } else if next.is_folder {
        if not sources.has(next.path) {
          waiting.push(next.path)
          if bounds.counts(next.path) { count += 1 }
        }

        sources.get_or_insert(next.path, []).push(folder)
      }
    }

    if not entrances.is_empty() and count > bounds.max_folders { return none }
  }

  var leading_back = Set<Text>()
  while entrances.pop() is some(folder) {
    if leading_back.has(folder) { continue }
    leading_back.add(folder)
    entrances.extend(sources.get(folder) else panic("every folder that was found is a key"))
  }

  leading_back
}

// What a stand-in has at one of its paths. Those are written like "" or "/a/b", and so are places.
pub type Part =
  | folder(real: Text)     // a folder of links, in place of this one
  | way_out(real: Text)    // a link to something from which there's no way back
  | way_back(place: Text)  // a link in place of one to the installed folder, or into it
  | same_as(path: Text)    // a link to another of the stand-in's folders
  | dead_end(system.FsError)

// Lays out what stands in for `start`, with each folder before what it holds. Only the folders in
// `leading_back` are rebuilt, so if `start` isn't one of them, that's just a link. `at` is the
// path of the first part.
pub fn plan_stand_in(
  start: Str,
  leading_back: Set<Text>,
  installed: Str,
  at: Str = "",
) -> List<(Text, Part)> {
  // Links can go in circles, so each folder is rebuilt just once.
  var rebuilt = Map<Text, Text>(), waiting = Deque<(Text, Text)>(), parts = List<(Text, Part)>()
  waiting.push_back((at, start))
  while waiting.pop_front() is some((path, real)) {
    if rebuilt.get(real) is some(other) {
      parts.push((path, :same_as(other)))
      continue
    }

    if not leading_back.has(real) {
      place = part_below(real, installed)
      parts.push((path, if place is some(rest) { :way_back(rest) } else { :way_out(real) }))
      continue
    }

    names = io.list_names(any_path(real)) catch e {
      parts.push((path, :dead_end(dead_end_reason(e))))
      continue
    }

    parts.push((path, :folder(real)))
    rebuilt[real] = path
    for name in names {
      inner = io.real_path(any_path(join(real, name))) catch e {
        parts.push(("{path}/{name}", :dead_end(dead_end_reason(e))))
        continue
      }

      waiting.push_back(("{path}/{name}", inner))
    }
  }

  parts
}

// Lays out a stand-in for the folder that holds the installed one. It returns none if that can't be
// searched, or leads to more than `max_folders` other folders.
pub fn plan_neighbors(bounds: Bounds) -> List<(Text, Part)>? {
  parent = parent_of(bounds.installed)
  leading_back =
    try folders_leading_back(parent, Bounds { ..bounds, max_folders: bounds.max_folders + 1 })
  parts = plan_stand_in(parent, leading_back, bounds.installed) catch _ { return none }
  if parts.first() is some((_, :folder(_))) { parts } else { none }
}

data Place { path: Text, is_folder: Bool }

// Returns a folder's subfolders and the places that its links lead to, or none if it can't tell.
fn exits(folder: Str) -> List<Place>? {
  entries = reachable_entries(folder) catch e {
    return if is_dead_end(e.reason) { some([]) } else { none }
  }

  var places = List<Place>()
  for entry in entries {
    path = join(folder, entry.name)
    if entry.stat.kind is :folder { places.push(Place { path, is_folder: true }) }
    if entry.stat.kind is not :link { continue }
    places.push(destination(path) catch e {
      if is_dead_end(e.reason) { continue }
      return none
    })
  }

  places
}

// `io.list` is quicker, but fails if any one name can't be looked up.
fn reachable_entries(folder: Str) -> List<io.Entry> {
  io.list(any_path(folder)) catch e {
    if not is_dead_end(e.reason) { fail e }
    io.list_names(any_path(folder)).filter_map(name => {
      stat = io.stat_no_follow(any_path(join(folder, name))) catch failure {
        if not is_dead_end(failure.reason) { fail failure }
        none
      }

      some(io.Entry { name, stat: try stat })
    })
  }
}

// A write through a broken link makes the file that it names, so that has a destination too.
fn destination(link: Str) -> Place {
  if io.stat(any_path(link)) is some(found) {
    return Place { path: io.real_path(any_path(link)), is_folder: found.kind is :folder }
  }

  (parent, some(name)) = link.cut_last('/') else panic("the path is absolute")
  if io.stat_no_follow(any_path(link))?.kind != :link {
    return Place { path: join(io.real_path(any_path("{parent}/")), name), is_folder: false }
  }

  // This ends, because `io.stat` fails on a loop of links.
  target = system.decode_file_name(file_details.link_target(any_path(link)))
  destination(if target.starts_with("/") { target } else { "{parent}/{target}" })
}
