// Tells how other processes are doing, from /proc.
import io
import unix

// What a process does when it gets SIGTERM.
pub type Response = dies | ignores | handles

// `state` is the letter that ps shows.
pub data Status { pid: Int, state: Text, parent: Int, session: Int, on_term: Response }

pub fn Status.is_paused(self) -> Bool { @state is "T" | "t" }

// A process that has ended stays in /proc until its parent has waited for it.
pub fn Status.has_ended(self) -> Bool { @state is "Z" | "X" }

// Returns none if the process has gone, or is hidden from this user.
pub fn status(pid: Int) -> Status? {
  parse(pid, (io.read("/proc/{pid}/stat") catch _ { return none }).utf8_lossy())
}

// `savers` are the processes that handle SIGTERM, and all that those have started. `supports` are
// the rest, such as an inner wrapper or the `tee` that takes the output, with parents first.
pub data Followers { savers: List<Status> = [], supports: List<Status> = [] }

// The other processes in the session that `leader` leads, and all their descendants and its own, as
// far as this user can see them.
pub fn followers(leader: Int) -> Followers {
  names = io.list_names("/proc") catch _ { return Followers {} }
  all = names.filter_map(name => status(try name.to_int()))
  members = all.filter(process => process.session == leader)
  var waiting = members
    .filter(process => not members.any(other => other.pid == process.parent))
    .map(process => (process, false))

  var found = Followers {}, seen = Set<Int>()
  while waiting.pop() is some((process, is_under_saver)) {
    if seen.has(process.pid) { continue }
    seen.add(process.pid)

    is_saver = process.pid != leader and (is_under_saver or process.on_term is :handles)
    if is_saver {
      found.savers.push(process)
    } else if process.pid != leader {
      found.supports.push(process)
    }

    for child in all {
      if child.parent == process.pid { waiting.push((child, is_saver)) }
    }
  }

  found
}

// The fields follow the process's name, which is in parentheses and may contain anything.
fn parse(pid: Int, line: Str) -> Status? {
  (_, after_name) = line.cut_last(')')
  fields = (try after_name).words().list()
  [blocked, ignored, caught] = try fields.slice(29, 32) else return none
  Status {
    pid,
    state: fields[0],
    parent: try fields[1].to_int(),
    session: try fields[3].to_int(),
    on_term: response(try has_term(ignored), try has_term(caught), try has_term(blocked)),
  }
}

fn has_term(signals: Str) -> Bool? {
  (((try signals.to_u64()) >> (unix.SignalKind.term.number - 1)) & 1) == 1
}

// A program that reads its signals from a descriptor blocks them.
table response(is_ignored: Bool, is_caught: Bool, is_blocked: Bool) -> Response {
  true  | _     | _     => :ignores
  false | false | false => :dies
  false | _     | _     => :handles
}
