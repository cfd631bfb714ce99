import ./search { Clash }

const crash: Outcome = :ended_before_ready(:killed(11))

fn trial(number: Size, addons: [Text], outcome: Outcome = :started) -> Trial {
  Trial { number, addons: Set.of(addons), outcome }
}

test "each omission is explained, with its trials" {
  kept = trial(20, ["clay", "wax", "wire"])
  fur = Omission {
    addon: "fur",
    rejection: trial(9, ["clay", "wax", "wire", "fur"], :never_ready),
    clash: Clash {
      control: trial(2, []),
      failure: Trial { ..trial(11, ["fur"], crash), last_line: "loading fur" },
    },
  }

  glaze = Omission {
    addon: "glaze",
    rejection: trial(10, ["clay", "wax", "wire", "glaze"], :never_quiet),
    clash: Clash {
      control: trial(15, ["wax", "clay"]),
      failure: trial(14, ["clay", "wax", "glaze"], :ended_while_settling(:exited(3))),
    },
  }

  history = [
    trial(3, ["fur"], :never_ready),
    trial(4, ["clay", "wax", "wire", "fur"], crash),
    trial(5, ["clay", "wax", "glaze"]),
    trial(6, ["clay", "wax", "glaze"], crash),
    trial(7, ["clay", "wax", "wire", "glaze"], crash),
    trial(8, ["clay", "wax"], crash),
  ]

  expect explain_plan(Plan { launch: kept, omissions: [fur, glaze] }, 5, history) == """
    Started with 3 of 5 add-ons (trial 20).

    Left out fur, which fails on its own.
      Trial 11, with only fur: the program was killed by SIGSEGV before it was ready.
        It last printed: loading fur
        It also failed in trial 3.
      Trial 9, with fur and all that were kept: the program didn't print its ready message in time.
        It also failed in trial 4.

    Left out glaze, which clashes with clay and wax together.
      Trial 14, with only these: the program exited with code 3 just after it was ready.
        It also failed in trial 6.
      Trial 15, with only clay and wax: the program started.
      Trial 10, with glaze and all that were kept: the program was ready, but didn't go quiet in time.
        It also failed in trial 7.

    The same add-ons started in trial 5 and failed in trial 6, so another run may come out differently.

    """
}

test "the user is told if the same add-ons both started and failed" {
  bare = trial(3, [], crash)
  expect explain_bare_failure(bare, [trial(1, ["fur"], crash), trial(2, []), bare]) == """
    The program fails with no add-ons, so none is blamed.
      Trial 3, with no add-ons: the program was killed by SIGSEGV before it was ready.

    The same add-ons started in trial 2 and failed in trial 3, so another run may come out differently.

    """
}

fn of_run(run: Int, original: Trial) -> Trial { Trial { ..original, run } }

test "a reused trial is named with its run, and isn't compared with this run's" {
  bare = of_run(1, trial(2, []))
  failure = of_run(1, trial(3, ["fur"], crash))
  rejection = trial(3, ["clay", "fur"], crash)
  launch = trial(4, ["clay"])
  history = [
    of_run(1, trial(1, ["fur"], crash)),
    bare,
    failure,
    of_run(2, trial(8, ["clay"], crash)),
    of_run(2, trial(9, ["clay", "fur"], crash)),
    rejection,
    launch,
  ]

  fur = Omission { addon: "fur", rejection, clash: Clash { control: bare, failure } }
  expect explain_plan(Plan { launch, omissions: [fur] }, 2, history) == """
    Started with 1 of 2 add-ons (trial 4).

    Left out fur, which fails on its own.
      Trial 3 of run-1, with only fur: the program was killed by SIGSEGV before it was ready.
        It also failed in trial 1 of run-1.
      Trial 3, with fur and all that were kept: the program was killed by SIGSEGV before it was ready.
        It also failed in trial 9 of run-2.

    """
}

test "reuse is mentioned just when the report cites a reused trial" {
  partners: List<Text> = if each(false, true) { ["clay"] } else { [] }
  var history = [
    trial(1, partners + ["fur"], crash),
    trial(2, ["clay", "wax", "fur"], crash),
    trial(3, partners),
    trial(4, ["wax"]),
    trial(5, partners + ["fur"], crash),
    trial(6, ["clay", "wax", "fur"], crash),
  ]

  history[each(0..4)].run = 1
  clash = Clash { control: history[2], failure: history[4] }
  plan = Plan {
    launch: trial(7, ["clay", "wax"]),
    omissions: [Omission { addon: "fur", rejection: history[5], clash }],
  }

  expect mention_reuse(plan, history).is_empty() != explain_plan(plan, 3, history).contains("run-1")
}

test "the runs that are cited are just those that the report names" {
  partners: List<Text> = each([], ["clay"])
  sets = [["wax"], partners + ["fur"], ["clay", "wax", "fur"], partners]
  var history = List<Trial>()
  for at, addons in sets + sets[1..3] {
    outcome = if addons.has("fur") { crash } else { :started }
    history.push(Trial { ..trial(1, addons, outcome), run: at + 1 })
  }

  clash = Clash { control: history[3], failure: history[4] }
  plan = Plan {
    launch: trial(1, ["clay", "wax"]),
    omissions: [Omission { addon: "fur", rejection: history[5], clash }],
  }

  text = explain_plan(plan, 3, history)
  for run in 1..=6 {
    expect cited_runs(plan, history).has(run) == text.contains("of run-{run}")
  }
}

test "links that were withheld are listed" {
  expect explain_withheld(Set()) == ""
  expect explain_withheld(Set.of(["wine/z:"]))
    == "\nThese links could lead back to the installed add-ons, so the trials ran without them:\n  wine/z:\n"
}

test "a name can't forge a line of a record" {
  expect record_heading(trial(1, ["b\nc", "a"]))
    == "Trial 1, with 2 add-ons: the program started.\n\nAdd-ons:\n  a\n  b\u{fffd}c\n\nOutput:\n"
}

test "the last line is quoted without its colors" {
  expect last_line("one\n50%\r\u{1b}[1;31mtwo\u{1b}[0m\n\u{1b}[0m\n \n") == "two"
  expect last_line("one\n\u{1b}[2 qtwo\u{1b}(B\u{1b}[>4;\nm\n\u{1b}(B") == "two"
  expect last_line("a\u{1b}[é\u{7}") == "a"
  expect last_line("a\u{1b}é\u{7}") == "a\u{fffd}é\u{fffd}"
  expect last_line("") == ""
}

test "any output gives a line that's safe to show" (output: List<u8>) {
  expect last_line(output).chars.all(char => not char.is_unsafe_to_print())
}
