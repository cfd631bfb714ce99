import exec { FakeExec, FakeStreams, Script, ScriptStep, Scripts }
import sim
import system { FakeDisk }

with Exec, Scripts = FakeExec.new(), Net = FakeStreams.new()
with Fs, Disk, FileInfo, FileControl = FakeDisk.new(), Signals = sockets.FakeSignals.new()

const criteria = Criteria { ready: "Ready", settle: 3s, timeout: 10s }

fn sculpt() -> Invocation {
  Invocation {
    program: "sculpt",
    arguments: ["--addons={placeholder}", "bust.obj"],
    variable: none,
  }
}

fn observe(steps: List<ScriptStep>, code: Int = 0) -> Observation {
  Exec.register("sculpt", Script { steps, code })
  var running = start(sculpt(), "/trial")
  running.watch(criteria)
}

test "a program that's ready and stays quiet has started" {
  sim.set_max_delay(0ms)
  began = Clock.monotonic()
  expect observe([:stdout("Rea"), :sleep(1s), :stderr("dy\n"), :sleep(1h)])
    == Observation { outcome: :started, output: "Ready\n".bytes }
  expect Clock.monotonic() - began == 4s
  expect Exec.calls == [["sculpt", "--addons=/trial", "bust.obj"]]
}

test "each way to fail is told apart" {
  expect observe([:stdout("oops\n")], code: 1)
    == Observation { outcome: :ended_before_ready(:exited(1)), output: "oops\n".bytes }
  expect observe([:stdout("Ready\n")]).outcome == :ended_while_settling(:exited(0))
  expect observe([:stdout("Ready\n"), :sleep(2999ms)], code: 9).outcome
    == :ended_while_settling(:exited(9))
  expect observe([:sleep(1h)]).outcome == :never_ready

  chatter: List<ScriptStep> = [:stdout("Ready\n"), :sleep(2s)]
  expect observe(List.filled(20, chatter).flat_map(steps => steps)).outcome == :never_quiet
}

type Pause = Int where 0 <= it <= 4
type Speech = List<(Pause, Bool)> where it.size <= 6

// The program pauses for some seconds before each line, and the Bool says if that's "Ready".
test "the verdict and its time agree with a plain timeline" (speech: Speech, last_pause: Pause) {
  sim.set_max_delay(0ms)
  var steps = List<ScriptStep>(), lines = List<(Duration, Bool)>(), end = 0s
  for (pause, is_ready) in speech {
    // The extra 10 ms keep any two events from falling at the same moment.
    end += 1s * pause + 10ms
    lines.push((end, is_ready))
    steps += [:sleep(1s * pause + 10ms), :stdout(if is_ready { "Ready\n" } else { "Loading\n" })]
  }

  end += 1s * last_pause + 10ms
  steps.push(:sleep(1s * last_pause + 10ms))
  settled = lines.filter_map(((time, _)) => {
    was_ready = lines.any(((earlier, is_ready)) => is_ready and earlier <= time)
    is_quiet = end > time + 3s and not lines.any(((later, _)) => time < later <= time + 3s)
    if was_ready and is_quiet and time <= 10s { some(time + 3s) } else { none }
  })

  began = Clock.monotonic()
  has_started = observe(steps).outcome is :started
  expect settled.first() == if has_started { some(Clock.monotonic() - began) } else { none }
}

test "only the end of a flood of output is kept" {
  flood = "x".repeat(3 * kept_output_bytes)
  output = observe([:stdout(flood), :stdout("the end")], code: 1).output
  expect output.size == kept_output_bytes and output.ends_with("the end")
}

test "an interrupted trial has no outcome" {
  expect tasks.limit_waits(1s, () => observe([:sleep(1h)])) fails Interrupted {}
}

test "a file that isn't a program has no outcome" {
  Exec.register("sculpt", Script { runnable: false })
  expect start(sculpt(), "/trial") fails CannotRun { .. }
}

test "a program that ignores SIGTERM is killed" {
  Exec.register("sculpt", Script { steps: [:sleep(1h)], ignores_signals: true })
  running = start(sculpt(), "/trial")
  running.stop()
  expect Exec.signals == [:term, :cont, :kill] and Exec.has_ended(running.child)
}
