// What a run is called, and where it is in the records.
//
// A name is read in two ways, since a mistake costs more in one than in the other. Only a name that
// a launcher could have written may be removed as a run. But numbering a new run after a name that
// only looks like one does no harm.
//
//                      number_in    number_to_follow
//     run-12           12           12
//     run-007, run-+7  none         7
//     run-5000000000   5000000000   none

pub fn name_of(run: Int) -> Text { "run-{run}" }

// `top` is the records folder.
pub fn folder_of(top: Path, run: Int) -> Path { "{top}/{name_of(run)}" }

// The path by which a run's folder is locked. Without the slash, locking a missing folder would
// leave a file in its place.
pub fn lock_path(folder: Path) -> Path { "{folder}/" }

// Returns none unless the name is just as a launcher would write it.
pub fn number_in(name: Str) -> Int? {
  number = try parse(name)
  if number >= 0 and name == name_of(number) { number } else { none }
}

// The number that a name counts as when the latest run is looked for, however it's written. One
// beyond 32 bits doesn't count, so counting on from the result can't overflow.
pub fn number_to_follow(name: Str) -> u32? { u32.of(try parse(name)) }

fn parse(name: Str) -> Int? { (try name.strip_prefix("run-")).to_int() }
