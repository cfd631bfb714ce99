// The names that a launcher uses in its workspace. staging/area.stet shows how they fit together.
// They're also how a killed launcher's workspace is cleared up, so they can't simply be changed.

pub const trial_folder = "trial"
pub const spare_folder = "spare"
pub const targets_folder = "targets"

// An empty file that's made for a moment, to read the disk's clock.
pub const clock_file = "clock"

// Each folder of copies has a name that begins with this. `workspace` is the workspace's own name,
// which can't be guessed, so no neighbor of the add-ons is in the way.
pub fn copies_name(workspace: Str) -> Text { ".copies-{workspace}" }
