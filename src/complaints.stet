// Tells the user of a problem that doesn't stop the launch.
import system
import tasks

pub fn complain(problem: Str) {
  // A signal makes file calls fail too, which isn't worth reporting.
  if not tasks.is_canceled() { Log.line("safe-mode: {system.unquoted_line(problem)}") }
}
