// Starts the user's program, watches it and stops it.
import exec
import io
import net
import sockets
import system
import tasks
import unix
import ./processes { Status }
import ./startup { Criteria, Startup }
import ./trials { Ending, Outcome }

// In an argument, this stands for the temporary add-on folder.
pub const placeholder = "\{addons}"

// How long the program has to clean up, between SIGTERM and SIGKILL.
const grace = 5s

// Stopping the program has five waits, and each may take that long.
pub const longest_stop = grace * 5

// A failing add-on can print without end, and it's the last words that explain a crash.
pub const kept_output_bytes = 1 << 20

// `variable` names an environment variable to set to the temporary add-on folder.
pub data Invocation { program: Setting, arguments: List<Text>, variable: Setting? }

// The program couldn't be run at all, which says nothing about any add-on.
pub data CannotRun { reason: Text }

// The launcher was told to stop, so what the program did next says nothing either.
pub data Interrupted {}

pub data Observation { outcome: Outcome, output: List<u8> }

// Dropping this kills the program, and everything that it started.
pub type Running { child: exec.Child, terminal: net.ConnId, is_terminal_open: Bool = true }

pub spec fn Running.is_same_process(self, other: Running) -> Bool {
  identical(@child, other.child) and @terminal == other.terminal
}

pub fn check_exists(invocation: Invocation) {
  exec.check_exists(exec.any_program(invocation.program, invocation.arguments)) catch cause {
    fail CannotRun { reason: "{cause}" }
  }
}

// The file that `start` would run.
pub fn file_of(invocation: Invocation) -> Path? { exec.which(invocation.program) }

pub fn start(invocation: Invocation, addon_folder: Str) -> Running {
  var modes = exec.TerminalModes {}
  modes.set([:opost], false)  // This keeps "\n" from becoming "\r\n".

  // Most programs hold back what they print to a pipe, so the ready message would never arrive.
  var options = exec.Start {
    input: :terminal,
    output: :terminal,
    error: :terminal,
    terminal_modes: modes,
    rows: 24,
    columns: 80,
    // Helpers die at once with the program. If they were given time, the program would count as
    // running until they had gone, and a crash late in the settling period would be missed.
    group: :tree(0s),
    limits: [exec.ResourceLimit { resource: :core, soft: 0, hard: 0 }],
  }

  if invocation.variable is some(name) {
    options.env.push(exec.Variable { name, value: addon_folder })
  }

  arguments = invocation.arguments.map(argument => argument.replace(placeholder, addon_folder))
  child = match exec.start(exec.any_program(invocation.program, arguments), options) {
    :started(started) => started
    :not_runnable => fail CannotRun { reason: "it isn't a program" }
    :failed(:canceled) => fail Interrupted {}
    :failed(cause) => fail CannotRun { reason: "{cause}" }
  }

  terminal = Exec.stream(child, :input) else panic("the input is a terminal")
  Running { child, terminal }
}

// All that has been read from the program so far.
spec fn output_read() -> [u8] { Running.read.calls.flat_map(call => call.result else []) }

// Two readings of the clock were this far apart.
spec fn has_time_passed(period: Duration) -> Bool {
  any Clock.monotonic returned from {
    any Clock.monotonic returned end { end >= from + period }
  }
}

// A long gap between two looks at the program means that the launcher was paused, as by Ctrl-Z.
// That time isn't counted, since the program's output went unread, and may have held it up.
const look_interval = 100ms
const longest_gap = 250ms

// Watches the program until it has started or failed. It may still be running either way.
pub fn Running.watch(edit self, criteria: Criteria) -> Observation {
  // A program has only started if it printed the ready message,
  claim if succeeds and result.outcome is :started { startup.says(output_read(), criteria.ready) }

  // and a whole settling period passed after each piece of its output,
  claim if succeeds and result.outcome is :started {
    after Running.read returned piece { piece.size == 0 or has_time_passed(criteria.settle) }
  }

  // and it was still alive after that.
  claim if succeeds and result.outcome is :started {
    after Clock.monotonic returned _ { last Exec.has_ended(@child) returned false }
  }

  // No output gets past those claims by being read in some other way.
  claim never uses Net except [Running.read, Running.read_to_end]
  claim if succeeds and result.outcome is :started { Running.read_to_end never called }

  // It has only failed if it ended, or missed its time to get ready or to fall silent.
  claim if succeeds {
    match result.outcome {
      :started => true
      :ended_before_ready(_) | :ended_while_settling(_) => Exec.has_ended(@child) returned true
      :never_ready | :never_quiet => has_time_passed(criteria.timeout)
    }
  }

  claim if succeeds and result.outcome is :never_ready and criteria.ready.size > 0 {
    not startup.says(output_read(), criteria.ready)
  }

  // `now` is how long the program has been watched, and `moment` is when it was last looked at.
  var now = 0s, moment = Clock.monotonic()
  var progress = Startup.new(criteria), output = List<u8>()
  spec began = moment
  spec var heard_at = moment
  loop {
    invariant progress.criteria == criteria and progress.heard == output_read()
    invariant 0s <= progress.last_output_at <= now <= moment - began
    invariant now - progress.last_output_at <= moment - heard_at
    invariant Clock.monotonic returned began and Clock.monotonic returned heard_at
    invariant after Running.read returned piece {
      piece.size == 0 or Clock.monotonic returned heard_at
    }

    piece = @read(min(progress.deadline() - now, look_interval))
    if tasks.is_canceled() { fail Interrupted {} }

    earlier = replace(edit moment, Clock.monotonic())
    if moment < earlier { panic("a monotonic clock never goes back") }
    now += min(moment - earlier, longest_gap)
    if not piece.is_empty() {
      progress.hear(piece, now)
      spec heard_at = moment
    }

    output.extend(piece)
    if output.size > 2 * kept_output_bytes { output = copy output.last_items(kept_output_bytes) }

    outcome = if not Exec.has_ended(@child) {
      progress.outcome(now) else continue
    } else {
      last_words = @read_to_end()
      progress.hear(last_words, now)
      output.extend(last_words)
      progress.outcome_after(@ending())
    }

    prove if outcome is :started { moment >= heard_at + criteria.settle }
    prove after Running.read returned _ { Clock.monotonic returned moment }
    return Observation { outcome, output: copy output.last_items(kept_output_bytes) }
  }
}

// Passes on what the program prints, until it ends.
pub fn Running.follow(edit self) -> Ending {
  while not Exec.has_ended(@child) {
    pass_on(@read(forever))
    if tasks.is_canceled() { fail Interrupted {} }
  }

  pass_on(@read_to_end())
  @ending()
}

// The user may have unsaved work in the program, so it runs on even if nobody takes its output.
fn pass_on(output: [u8]) {
  io.write_stdout(output) catch _ {}
}

// Returns once the program and all that it started have gone, even in a canceled task.
pub fn Running.stop(self) {
  claim exec.wait_for_end(@child) returned _

  // Once the launcher has been told to stop, a further Ctrl-C would kill it and the program at
  // once.
  repeats: List<unix.SignalKind> = if tasks.is_canceled() { [:int] } else { [] }
  sockets.ignore_signals(repeats, () => tasks.uncanceled(forever, () => {
    // A program that prints as it shuts down would block if its terminal weren't read.
    _ = tasks.all(() => terminate(@child), () => discard(@terminal))
    _ = exec.wait_for_end(@child)  // A large program can take a while to die, even by SIGKILL.
  }))
}

// A wrapper script dies at once on SIGTERM, which would cut the real program's clean-up short, as
// by the SIGHUP that follows. So the child and the supports are kept paused until the savers have
// had their time, and then have their own.
fn terminate(child: exec.Child) {
  if Exec.has_ended(child) { return }

  leader = Exec.pid(child)
  others = processes.followers(leader)
  if others == processes.Followers {} {
    _ = exec.stop(child, :term, grace)
    return
  }

  // SIGTERM would overtake a SIGSTOP that hadn't taken effect yet.
  _ = Exec.signal(child, :stop, false)
  wait_until(() => not is_running(leader))

  // A shell with job control mustn't see its job paused, so parents stop first and resume last.
  paused = others.supports.filter(process => send(process, :stop))
  wait_until(() => not paused.any(process => is_running(process.pid)))

  _ = Exec.signal(child, :term, true)  // This reaches the whole tree.
  wait_until_gone(others.savers)
  for process in reverse paused { _ = send(process, :cont) }
  wait_until_gone(others.supports)
  _ = exec.stop(child, :cont, grace)
}

// Returns false if the process has gone, or is another user's.
fn send(process: Status, signal: unix.SignalKind) -> Bool {
  ProcessControl.signal(process.pid, signal) is :done
}

fn is_alive(pid: Int) -> Bool { processes.status(pid)?.has_ended() == false }

fn is_running(pid: Int) -> Bool {
  is_alive(pid) and processes.status(pid)?.is_paused() == false
}

// It doesn't wait for those that ignore SIGTERM.
fn wait_until_gone(signaled: [Status]) {
  wait_until(
    () => signaled.all(process => process.on_term is :ignores or not is_alive(process.pid))
  )
}

// Gives up after `grace`.
fn wait_until(is_done: fn() -> Bool) {
  began = Clock.monotonic()
  while not is_done() and Clock.monotonic() - began < grace { _ = tasks.sleep(10ms) }
}

fn discard(terminal: net.ConnId) {
  var piece = List<u8>()
  tasks.limit_waits(longest_stop, () => {
    while Net.read(terminal, edit piece, piece_bytes) is :ok(_) { piece.clear() }
  })
}

const piece_bytes = 1 << 16

// Returns the next piece of output, which is empty if the time runs out or the program ends first.
fn Running.read(edit self, wait: Duration) -> List<u8> {
  var piece = List<u8>()
  if not @is_terminal_open {
    _ = tasks.limit_waits(wait, () => Exec.wait_without_reaping(@child))
    return piece
  }

  (answer, _) = tasks.limit_waits(wait, () => {
    tasks.race(
      () => Net.read(@terminal, edit piece, piece_bytes),
      () => Exec.wait_without_reaping(@child),
    )
  })

  match answer {
    :ok(_) => {}
    :closed | :malformed => @is_terminal_open = false
    // Output that's already waiting mustn't be taken for silence.
    :timed_out | :canceled => _ = Net.read_some(@terminal, edit piece, piece_bytes)
  }

  piece
}

// Returns what a program that has ended left in its terminal.
fn Running.read_to_end(self) -> List<u8> {
  var rest = List<u8>()
  while Net.read_some(@terminal, edit rest, piece_bytes) is :ok(count) and count > 0 {}
  rest
}

fn Running.ending(self) -> Ending {
  match exec.wait_for_end(@child) {
    :exited(code) => :exited(code)
    :killed(signal) => :killed(signal)
    :timed_out => fail Interrupted {}
    :gone => panic("the program is only waited for once")
  }
}
