// The plans that `steps` prints, and what `replay` does with them.
import server/scenarios { CommandResult, run_command }
import ../report_model
import ../samples { Fragment, spelled }
import ../steps { Step }
import ../steps_model
import ./tool { as_file, decimal_option, sorted_text, with_tool }

const mix: Str = "track 10\ntrack 2\ntrack 3\ntrack 1\n"
const repeats: Str = "b\nsay \"hi\", after \"b\"\na\nb\n\nb\nc\n"
const slides: Str = "s 1\ns 20\ns 6\ns 21\ns 23\ns 22\ns 2\ns 3\ns 4\ns 5\ns 7\ns 8\n"
const late_tracks: Str = "track 10\ntrack 11\ntrack 1\ntrack 2\ntrack 3\n"

const mix_plan: List<Text> = [
  `list "mix"`,
  `  step 1: move "track 1" from line 4 to line 1, at the top`,
  `  step 2: move "track 10" from line 2 to line 4, after "track 3"`,
  "  steps: 2, items to move: 2 of 4",
]

fn run_replay(plan: Str, list: Str) -> CommandResult {
  scenarios.write_file("plan", plan)
  run_command("replay plan -", input: list)
}

fn refusal(message: Str) -> CommandResult {
  CommandResult { exit_code: 2, stderr: "twoten: plan: {message}\n" }
}

// Printing a plan

test "steps prints a plan for each list" with scenarios {
  expected = """
    list "mix"
      step 1: move "track 1" from line 4 to line 1, at the top
      step 2: move "track 10" from line 2 to line 4, after "track 3"
      steps: 2, items to move: 2 of 4
    list "tracks"
      step 1: move "track 10" from line 1 to line 5, after "track 3"
      step 2: move "track 11" from line 1 to line 5, after "track 10"
      steps: 2, items to move: 2 of 5
    list "done"
      steps: 0, items to move: 0 of 2
    list "none"
      steps: 0, items to move: 0 of 0

    """
  with_tool(() => {
    scenarios.write_file("mix", mix)
    scenarios.write_file("tracks", late_tracks)
    scenarios.write_file("done", "item2\nitem 10\n")
    scenarios.write_file("none", "")
    expect run_command("steps mix tracks done none") == CommandResult { stdout: expected }
  })
}

test "steps quotes its names, and tells repeated ones apart by their lines" with scenarios {
  expected = """
    list "-"
      step 1: move "" from line 5 to line 1, at the top
      step 2: move "b" from line 2 to line 6, after "b"
      step 3: move "say \\"hi\\", after \\"b\\"" from line 2 to line 7, after "c"
      steps: 3, items to move: 3 of 7

    """
  with_tool(() => {
    expect run_command("steps -", input: repeats) == CommandResult { stdout: expected }
  })
}

test "--blocks takes along the items that are neighbors by then, and stay so" with scenarios {
  expected = """
    list "tracks"
      step 1: move "track 10" and the next 1 from line 1 to line 4, after "track 3"
      steps: 1, items to move: 2 of 5
    list "slides"
      step 1: move "s 6" from line 3 to line 10, after "s 5"
      step 2: move "s 20" and the next 1 from line 2 to line 11, after "s 8"
      step 3: move "s 22" from line 3 to line 12, after "s 21"
      step 4: move "s 23" from line 2 to line 12, after "s 22"
      steps: 4, items to move: 5 of 12

    """
  with_tool(() => {
    scenarios.write_file("tracks", late_tracks)
    scenarios.write_file("slides", slides)
    expect run_command("steps tracks slides --blocks") == CommandResult { stdout: expected }
  })
}

test "--undo gives the way back, and says where each item is put back" with scenarios {
  expected = """
    list "mix"
      step 1: move "track 10" from line 4 to line 2, after "track 1"
      step 2: move "track 1" from line 1 to line 4, after "track 3"
      steps: 2, items to move: 2 of 4
    list "slides"
      step 1: move "s 23" from line 12 to line 2, after "s 1"
      step 2: move "s 22" from line 12 to line 3, after "s 23"
      step 3: move "s 20" and the next 1 from line 11 to line 2, after "s 1"
      step 4: move "s 6" from line 10 to line 3, after "s 20"
      steps: 4, items to move: 5 of 12

    """
  with_tool(() => {
    scenarios.write_file("mix", mix)
    scenarios.write_file("slides", slides)
    expect run_command("steps --undo --blocks mix slides") == CommandResult { stdout: expected }
  })
}

test "without --blocks, --undo puts neighbors back one at a time, last first" with scenarios {
  expected = """
    list "-"
      step 1: move "p 11" from line 5 to line 1, at the top
      step 2: move "p 10" from line 5 to line 1, at the top
      steps: 2, items to move: 2 of 5

    """
  with_tool(() => {
    expect run_command("steps --undo -", input: "p 10\np 11\np 1\np 2\np 3\n")
      == CommandResult { stdout: expected }
  })
}

// Replaying a plan

test "replay makes steps that go anywhere, and reads their lines as a list's" with scenarios {
  plan: [Str] = [
    `list "last week"`,
    `  step 1: move "say \"hi\", after \"b\"" and the next 1 from line 2 to line 6, after "c"`,
    `  step 2: move "a" from line 7 to line 1, at the top`,
    `  step 3: move "c" from line 6 to line 5, after ""`,
    "  steps: 3, items to move: 4 of 7",
  ]
  (between, last) = each(("\r\n", "\r\n"), ("\n", ""), ("\r\r\n\u{feff}", "\n\u{feff}"))
  with_tool(() => {
    expect run_replay(plan.join(between) + last, repeats)
      == CommandResult { stdout: "a\nb\nb\n\nc\nb\nsay \"hi\", after \"b\"\n" }
  })
}

test "a plan that's cut short shows the list halfway" with scenarios {
  plan = """
    list "slides"
      step 1: move "s 6" from line 3 to line 10, after "s 5"
      step 2: move "s 20" and the next 1 from line 2 to line 11, after "s 8"

    """
  halfway = "s 1\ns 23\ns 22\ns 2\ns 3\ns 4\ns 5\ns 6\ns 7\ns 8\ns 20\ns 21\n"
  with_tool(() => {
    scenarios.write_file("slides", slides)
    expect run_command("replay - slides", input: plan) == CommandResult { stdout: halfway }
    expect run_replay(`list ""`, slides) == CommandResult { stdout: slides }
  })
}

test "a step may leave its items where they are" with scenarios {
  plan = """
    list "-"
      step 1: move "b" from line 2 to line 2, after "a"
      step 2: move "a" and the next 1 from line 1 to line 1, at the top
      steps: 2, items to move: 3 of 2
    """
  with_tool(() => expect run_replay(plan, "a\nb\n") == CommandResult { stdout: "a\nb\n" })
}

test "a plan needn't sort its list" with scenarios {
  plan = """
    list "any"
      step 1: move "b" from line 2 to line 2, after "a"
      step 2: move "a" and the next 1 from line 1 to line 2, after "c"
      steps: 2, items to move: 3 of 3

    """
  with_tool(() => expect run_replay(plan, "a\nb\nc\n") == CommandResult { stdout: "c\na\nb\n" })
}

// Refusing a plan that doesn't fit

test "last week's plan is refused if today's list differs" with scenarios {
  (today, message) = each(
    (
      "track 10\ntrack 2\ntrack 03\ntrack 1\n",
      `line 3: the step has the wrong ending: its item would be after "track 03"`,
    ),
    (
      "track 10\ntrack 2\ntrack 3\ntrack 1\ntrack 4\n",
      "line 4: the totals should read steps: 2, items to move: 2 of 5",
    ),
    (
      "track 10\ntrack 2\ntrack 3\nTrack\x1b1\n",
      `line 2: the step names the wrong item: the list has "Track\x1b1" there`,
    ),
    ("", "line 2: the step goes past the end of the list, which has 0 items"),
  )
  with_tool(() => expect run_replay(as_file(mix_plan), today) == refusal(message))
}

test "replay says what's wrong with the first bad line, even above a zero byte" with scenarios {
  (kept, line, problem) = each(
    (0, mix_plan[1], `a plan has to start with list "NAME"`),
    (1, "", "this isn't a step or the totals, as the steps command writes them"),
    (1, "\0", "this isn't a step or the totals, as the steps command writes them"),
    (2, mix_plan[0], "a plan can be for only one list"),
    (1, mix_plan[2], "this should be step 1"),
    (2, mix_plan[1], "this should be step 2"),
    (2, mix_plan[3], "the totals should read steps: 1, items to move: 1 of 4"),
    (
      3,
      "  steps: 2, items to move: 3 of 4",
      "the totals should read steps: 2, items to move: 2 of 4",
    ),
    (4, mix_plan[3], "nothing can follow the totals"),
    (4, "", "nothing can follow the totals"),
    (
      1,
      `  step 1: move "track 1" and the next 1 from line 4 to line 1, at the top`,
      "the step goes past the end of the list, which has 4 items",
    ),
    (
      1,
      `  step 1: move "track 10" and the next 1 from line 1 to line 4, after "track 1"`,
      "the step goes past the end of the list, which has 4 items",
    ),
    (
      1,
      `  step 1: move "track \x31" from line 4 to line 1, at the top`,
      `the step names the wrong item: the list has "track 1" there`,
    ),
    (
      1,
      `  step 1: move "track 1" from line 4 to line 1, after ""`,
      "the step has the wrong ending: its item would be at the top",
    ),
    (
      1,
      `  step 1: move "track 1" from line 4 to line 2, at the top`,
      `the step has the wrong ending: its item would be after "track 10"`,
    ),
  )
  plan = as_file(mix_plan[..kept]) + "{line}\n\0\n"
  with_tool(() => expect run_replay(plan, mix) == refusal("line {kept + 1}: {problem}"))
}

test "a plan that skips a number is refused, even if its steps fit" with scenarios {
  plan = """
    list "any"
      step 1: move "b" from line 2 to line 1, at the top
      step 3: move "c" from line 3 to line 1, at the top

    """
  with_tool(() => expect run_replay(plan, "a\nb\nc\n") == refusal("line 3: this should be step 2"))
}

test "an empty plan fails at line 1" with scenarios {
  with_tool(() => {
    expect run_replay("", mix) == refusal(`line 1: a plan has to start with list "NAME"`)
  })
}

// Drawn lists and plans, beside the model

// Each name is one fragment or none, so that a list has repeats, empty lines and names that read
// alike.
type ShortSpellings = List<Fragment?> where it.size <= 16

fn short_names(spellings: [Fragment?]) -> List<Text> {
  spellings.map(fragment => if fragment is some(one) { spelled([one]) } else { "" })
}

fn expect_the_model_steps(names: [Text], has_blocks: Bool, is_decimal: Bool) {
  sorted = report_model.sorted(names, is_decimal)
  saved = as_file(names)
  decimal = decimal_option(is_decimal)
  command = if has_blocks { "steps - --blocks{decimal}" } else { "steps -{decimal}" }
  moves = steps_model.moves_in(run_command("moves -{decimal}", input: saved).stdout)
  forward = steps_model.steps_for(names.size, moves, has_blocks)
  back = forward.reversed().map(step => Step { from: step.to, count: step.count, to: step.from })
  plan = as_file(steps_model.worded(names, forward).lines)
  undo = as_file(steps_model.worded(sorted, back).lines)
  expect run_command(command, input: saved) == CommandResult { stdout: plan }
  expect run_command("{command} --undo", input: saved) == CommandResult { stdout: undo }
  expect run_replay(plan, saved) == CommandResult { stdout: sorted_text(saved, is_decimal) }
  expect run_replay(undo, sorted_text(saved, is_decimal)) == CommandResult { stdout: saved }
}

test "steps words the model's steps, and replay follows them there and back" (
  spellings: ShortSpellings,
  has_blocks: Bool,
) with scenarios {
  with_tool(() => expect_the_model_steps(short_names(spellings), has_blocks, false))
}

test "with --decimal, the steps lead to what sort prints, and back" (
  spellings: ShortSpellings,
  has_blocks: Bool,
) with scenarios {
  names = short_names(spellings).map(end => "1.{end}")
  with_tool(() => expect_the_model_steps(names, has_blocks, true))
}

type Drags = List<(u8, u8, u8)> where it.size <= 6

test "replay makes any steps that fit, cut short after any line" (
  spellings: ShortSpellings,
  drags: Drags,
) with scenarios {
  names = short_names(spellings + [Fragment.letter])
  made = drags.map(((from, others, to)) => {
    count = others % names.size + 1
    Step { from: from % (names.size - count + 1), count, to: to % (names.size - count + 1) }
  })

  plan = steps_model.worded(names, made)
  with_tool(() => {
    for kept in 1..=plan.lines.size {
      expect run_replay(as_file(plan.lines[..kept]), as_file(names))
        == CommandResult { stdout: as_file(plan.stages[min(kept - 1, made.size)]) }
    }
  })
}
