// Tells how other processes are doing, from /proc.
import io
import unix

// `state` is the letter that ps shows.
pub data Status { pid: Int, state: Text, group: Int, ignores_term: Bool }

pub fn Status.is_paused(self) -> Bool { @state is "T" | "t" }

// A process that has ended stays in /proc until its parent has waited for it.
pub fn Status.has_ended(self) -> Bool { @state is "Z" | "X" }

// Returns none if the process has gone, or is hidden from this user.
pub fn status(pid: Int) -> Status? {
  parse(pid, (io.read("/proc/{pid}/stat") catch _ { return none }).utf8_lossy())
}

// The other processes in the group that `leader` leads, as far as this user can see them.
pub fn followers(leader: Int) -> List<Status> {
  names = io.list_names("/proc") catch _ { return [] }
  names
    .filter_map(name => status(try name.to_int()))
    .filter(process => process.group == leader and process.pid != leader)
}

// The fields follow the process's name, which is in parentheses and may contain anything.
fn parse(pid: Int, line: Str) -> Status? {
  (_, after_name) = line.cut_last(')')
  fields = (try after_name).words().list()
  ignored_signals = try (try fields.get(30)).to_u64()
  Status {
    pid,
    state: try fields.get(0),
    group: try (try fields.get(2)).to_int(),
    ignores_term: ((ignored_signals >> (unix.SignalKind.term.number - 1)) & 1) == 1,
  }
}
