import exec { FakeExec, FakeStreams, Script, ScriptStep, Scripts }
import sim

with Exec, Scripts = FakeExec.new(), Net = FakeStreams.new()

const criteria = Criteria { ready: "Ready", settle: 3s, timeout: 10s }

fn sculpt() -> Invocation {
  Invocation {
    program: "sculpt",
    arguments: ["--addons={placeholder}", "bust.obj"],
    variable: none,
  }
}

fn observe(steps: List<ScriptStep>, code: Int = 0) -> Observation {
  Exec.register("sculpt", Script { steps, code })
  var running = start(sculpt(), "/trial")
  running.watch(criteria)
}

test "a program that's ready and stays quiet has started" {
  sim.set_max_delay(0ms)
  began = Clock.monotonic()
  expect observe([:stdout("Rea"), :sleep(1s), :stderr("dy\n"), :sleep(1h)])
    == Observation { outcome: :started, output: "Ready\n".bytes }
  expect Clock.monotonic() - began == 4s
  expect Exec.calls == [["sculpt", "--addons=/trial", "bust.obj"]]
}

test "each way to fail is told apart" {
  expect observe([:stdout("oops\n")], code: 1)
    == Observation { outcome: :ended_before_ready(:exited(1)), output: "oops\n".bytes }
  expect observe([:stdout("Ready\n")]).outcome == :ended_while_settling(:exited(0))
  expect observe([:stdout("Ready\n"), :sleep(2999ms)], code: 9).outcome
    == :ended_while_settling(:exited(9))
  expect observe([:sleep(1h)]).outcome == :never_ready

  chatter: List<ScriptStep> = [:stdout("Ready\n"), :sleep(2s)]
  expect observe(List.filled(20, chatter).flat_map(steps => steps)).outcome == :never_quiet
}

test "only the end of a flood of output is kept" {
  flood = "x".repeat(3 * kept_output_bytes)
  output = observe([:stdout(flood), :stdout("the end")], code: 1).output
  expect output.size == kept_output_bytes and output.ends_with("the end")
}

test "an interrupted trial has no outcome" {
  expect tasks.limit_waits(1s, () => observe([:sleep(1h)])) fails Interrupted {}
}

test "a file that isn't a program has no outcome" {
  Exec.register("sculpt", Script { runnable: false })
  expect start(sculpt(), "/trial") fails CannotRun { .. }
}

test "a program that ignores SIGTERM is killed" {
  Exec.register("sculpt", Script { steps: [:sleep(1h)], ignores_signals: true })
  running = start(sculpt(), "/trial")
  running.stop()
  expect Exec.signals == [:term, :cont, :kill] and Exec.has_ended(running.child)
}
