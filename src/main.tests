// These tests run the real main on a simulated machine, with the real C code.
import server/scenarios { CommandResult, run_command, start_command }
import ./end_to_end/tool {
  as_file, decimal_option, mix, repeats, run_replay, slides, sorted_text, with_tool,
}
import ./report_model
import ./samples { Fragment, spelled }
import ./steps { Step }
import ./steps_model

test "sort prints a list in the new order" with scenarios {
  with_tool(() => {
    expect run_command("sort scans") == CommandResult { stdout: "scan 02\nscan 5\nscan 010\n" }
    expect run_command("sort -", input: "") == CommandResult {}
  })
}

// Both orders agree on these names, which are already in order.
fn expect_nothing_to_report(names: [Text]) {
  expected = """
    list "-"
      pairs that differ: 0 of {names.size * (names.size - 1) / 2}
      circles: 0
      items to move: 0 of {names.size}

    """
  with_tool(() => {
    expect run_command("report -", input: as_file(names)) == CommandResult { stdout: expected }
  })
}

fn split_at_bars(list: Str) -> List<Text> { list.split('|').map(name => copy name) }

// In these two lists, a | stands between each name and the next.
fn expect_sorted_as(saved: Str, sorted: Str, is_decimal: Bool = false) {
  with_tool(() => {
    expect sorted_text(as_file(split_at_bars(saved)), is_decimal) == as_file(split_at_bars(sorted))
  })
}

test "an item that was typed without its space needn't move" with scenarios {
  tracks = List.filled_by(100, at => if at % 5 == 4 { "track{at + 1}" } else { "track {at + 1}" })
  items: List<Text> = ["item 1", "item2", "item 10"]
  expect_nothing_to_report(each(items, tracks))
}

test "a number right after a letter sorts as if it had a space" with scenarios {
  expect_sorted_as(
    "item|item 10|café2|item(a)|item 2|item 02|item -3|item2|item-2|item4294967297|items|"
      + "café 10|item 99999999999999999999999|item a|item_3|Item2",
    "café2|café 10|item|item -3|Item2|item 02|item 2|item-2|item2|item_3|item 10|"
      + "item4294967297|item 99999999999999999999999|item a|item(a)|items",
  )
}

test "no space is read after a number, and a shorter word still goes first" with scenarios {
  expect_sorted_as(
    "12 Main St|12B Main St|1.10|1.9|vol 2|Chapter Notes|Chapter 2|Anna Fox|Ann Lee|vol. 10",
    "1.9|1.10|12 Main St|12B Main St|Ann Lee|Anna Fox|Chapter 2|Chapter Notes|vol 2|vol. 10",
  )
}

test "pairs reads a space before a number too" with scenarios {
  expected = """
    list "-"
      "item 2" < "item2", but the old code ties them
      "item 2" < "item(a)", but the old code reverses them
      "item2" < "item(a)", but the old code reverses them
      pairs that differ: 3 of 3

    """
  with_tool(() => {
    expect run_command("pairs -", input: "item(a)\nitem2\nitem 2\n")
      == CommandResult { stdout: expected }
  })
}

test "a report on names with and without the space has all three parts" with scenarios {
  expected = """
    list "-"
      "scan 02" < "scan010", but the old code reverses them
      pairs that differ: 1 of 3
      the old code has "scan 02" < "scan5" < "scan010" < "scan 02"
      circles: 1
      move "scan010" from line 1 to line 3
      items to move: 1 of 3

    """
  with_tool(() => {
    expect run_command("report -", input: "scan010\nscan 02\nscan5\n")
      == CommandResult { stdout: expected }
  })
}

test "an original that's before its copies needn't move" with scenarios {
  expect_nothing_to_report(["photo.jpg", "photo 2.jpg", "photo 10.jpg"])
}

test "a point goes before other separators only if a letter follows it" with scenarios {
  expect_sorted_as(
    "photo (1).jpg|photo.3.jpg|photo2.jpg|photo 2.1.jpg|photo 10.jpg|photo.tar.gz|photo copy.jpg|"
      + "photo.jpg|photo",
    "photo|photo.jpg|photo.tar.gz|photo (1).jpg|photo2.jpg|photo 2.1.jpg|photo.3.jpg|photo 10.jpg|"
      + "photo copy.jpg",
  )
}

test "a word ends in a letter, and an extension starts with one" with scenarios {
  expect_sorted_as(
    "C#2|C# 10|(a)2|(a) 10|backup.7z|backup 2.7z",
    "(a) 10|(a)2|backup 2.7z|backup.7z|C# 10|C#2",
  )
}

test "a folder's files that are together needn't move" with scenarios {
  expect_nothing_to_report(["trip/day 1", "trip/notes", "trip extras/map"])
}

test "a slash goes before every other separator" with scenarios {
  expect_sorted_as(
    "trip/2.jpg|trip/notes|trip.txt|trip|trip extras/map|Trip/map|trip2/a|trip/10.jpg|trip 10/a|"
      + "trip/.hidden",
    "trip|trip/.hidden|trip/2.jpg|trip/10.jpg|Trip/map|trip/notes|trip.txt|trip2/a|trip 10/a|"
      + "trip extras/map",
  )
}

test "subfolders that differ by a separator at their start stay apart" with scenarios {
  expect_nothing_to_report(["p/_build/a", "p/_build/c", "p/build/b"])
  expect_sorted_as(
    "p/build/b|p/.config/a|p/config/b|p/_build/c|p/.config/c|p/_build/a",
    "p/.config/a|p/.config/c|p/_build/a|p/_build/c|p/build/b|p/config/b",
  )
}

test "negative numbers in a folder needn't move" with scenarios {
  expect_nothing_to_report(["t/-10", "t/-2", "t/0", "t/1", "t/5"])
}

test "what follows a slash reads as the start of a name does" with scenarios {
  expect_sorted_as(
    "trip /ab|trip/_/b|trip/a|trip/.z|trip/-5|trip/ -7|trip/ b|trip//d|trip|trip/2|trip/-x|"
      + "trip.txt|trip/+1|trip/c|trip/",
    "trip|trip/|trip/_/b|trip//d|trip/.z|trip/-x|trip/ -7|trip/-5|trip/+1|trip/2|trip/a|trip /ab|"
      + "trip/ b|trip/c|trip.txt",
  )
}

test "a grid of tiles with negative coordinates needn't move" with scenarios {
  expect_nothing_to_report(List.filled_by(121, at => "tile {at / 11 - 5},{at % 11 - 5}"))
}

test "a sign may follow a comma, but not a colon" with scenarios {
  expect_sorted_as(
    "t:-10|x,0|t:-2|x,+1|t:0|x-2|x,-5|x,2|Song -03|x-10|x,-1|Song -01",
    "Song -03|Song -01|t:-2|t:-10|t:0|x-2|x-10|x,-5|x,-1|x,0|x,+1|x,2",
  )
}

test "one report finds nothing in subfolders, readings and tiles that are in order" with scenarios {
  expected = """
    list "folders"
      pairs that differ: 0 of 3
      circles: 0
      items to move: 0 of 3
    list "readings"
      pairs that differ: 0 of 10
      circles: 0
      items to move: 0 of 5
    list "tiles"
      pairs that differ: 0 of 28
      circles: 0
      items to move: 0 of 8

    """
  with_tool(() => {
    scenarios.write_file("folders", "p/_build/a\np/_build/c\np/build/b\n")
    scenarios.write_file("readings", "t/-10\nt/-2\nt/0\nt/1\nt/5\n")
    scenarios.write_file(
      "tiles",
      "tile -1,-10\ntile -1,-2\ntile -1,0\ntile -1,3\ntile 0,-10\ntile 0,-2\ntile 0,0\ntile 0,3\n",
    )
    expect run_command("report folders readings tiles") == CommandResult { stdout: expected }
  })
}

test "a number with a space before it needn't move" with scenarios {
  expect_nothing_to_report(["2", " 10"])
}

test "blanks at a name's start don't count, but other separators and signs do" with scenarios {
  expect_sorted_as(
    "  banana|_draft||apple|\t11|cherry| 10| |2| -5",
    "| |_draft| -5|2| 10|\t11|apple|  banana|cherry",
  )
}

test "one report finds nothing in four lists that the old code had right" with scenarios {
  expected = """
    list "items"
      pairs that differ: 0 of 3
      circles: 0
      items to move: 0 of 3
    list "photos"
      pairs that differ: 0 of 3
      circles: 0
      items to move: 0 of 3
    list "paths"
      pairs that differ: 0 of 3
      circles: 0
      items to move: 0 of 3
    list "numbers"
      pairs that differ: 0 of 1
      circles: 0
      items to move: 0 of 2

    """
  with_tool(() => {
    scenarios.write_file("items", "item 1\nitem2\nitem 10\n")
    scenarios.write_file("photos", "photo.jpg\nphoto 2.jpg\nphoto 10.jpg\n")
    scenarios.write_file("paths", "trip/day 1\ntrip/notes\ntrip extras/map\n")
    scenarios.write_file("numbers", "2\n 10\n")
    expect run_command("report items photos paths numbers") == CommandResult { stdout: expected }
  })
}

test "moves reports on each list" with scenarios {
  expected = """
    list "scans"
      move "scan 010" from line 1 to line 3
      items to move: 1 of 3
    list "-"
      move "file-1" from line 5 to line 1
      move "file-10" from line 1 to line 5
      items to move: 2 of 5

    """
  with_tool(() => {
    expect run_command("moves scans -", input: "file-10\nfile-2\nfile-2\nfile-3\nfile-1\n")
      == CommandResult { stdout: expected }
  })
}

test "pairs lists each kind of difference, and counts a repeated name once" with scenarios {
  input = "4294967297\n1\n2147483649\n1\nb\nx-10\nx-2\n"
  all = """
    list "-"
      "1" < "2147483649", but the old code contradicts itself
      "1" < "4294967297", but the old code ties them
      "2147483649" < "4294967297", but the old code contradicts itself
      "x-2" < "x-10", but the old code reverses them
      pairs that differ: 4 of 15

    """
  first = """
    list "-"
      "1" < "2147483649", but the old code contradicts itself
      pairs that differ: 4 of 15 (3 not shown)

    """
  with_tool(() => {
    expect run_command("pairs -", input: input) == CommandResult { stdout: all }
    expect run_command("pairs - --show 4", input: input) == CommandResult { stdout: all }
    expect run_command("pairs - --show 1", input: input) == CommandResult { stdout: first }
    expect run_command("pairs - --show -1", input: input).exit_code == 2
  })
}

test "circles shows one that comes from wrapping, and one from padding" with scenarios {
  input = "a 3000000000\na 1\na 1500000000\nb 010\nb 5\nb 02\n"
  expected = """
    list "-"
      the old code has "a 1" < "a 1500000000" < "a 3000000000" < "a 1"
      the old code has "b 02" < "b 5" < "b 010" < "b 02"
      circles: 2

    """
  with_tool(() => {
    expect run_command("circles -", input: input) == CommandResult { stdout: expected }
  })
}

test "each list has its own pairs and circles, and its own --show" with scenarios {
  // Mixed with scans, these two would be in more circles and pairs.
  input = "scan 03\nscan 011\n"
  expected = """
    list "scans"
      "scan 02" < "scan 010", but the old code reverses them
      pairs that differ: 1 of 3
      the old code has "scan 02" < "scan 5" < "scan 010" < "scan 02"
      circles: 1
      move "scan 010" from line 1 to line 3
      items to move: 1 of 3
    list "-"
      "scan 03" < "scan 011", but the old code reverses them
      pairs that differ: 1 of 1
      circles: 0
      items to move: 0 of 2

    """
  with_tool(() => {
    expect run_command("report scans - --show 1", input: input)
      == CommandResult { stdout: expected }
  })
}

test "pairs and circles escape their names too" with scenarios {
  input = "\x1b 010\n\x1b 02\n\x1b 5\n"
  with_tool(() => {
    expect run_command("report -", input: input).stdout.lines()[1..4] == [
      `  "\x1b 02" < "\x1b 010", but the old code reverses them`,
      "  pairs that differ: 1 of 3",
      `  the old code has "\x1b 02" < "\x1b 5" < "\x1b 010" < "\x1b 02"`,
    ]
  })
}

test "report has all three parts, and --show never hides a move" with scenarios {
  expected = """
    list "scans"
      pairs that differ: 1 of 3 (1 not shown)
      circles: 1 (1 not shown)
      move "scan 010" from line 1 to line 3
      items to move: 1 of 3
    list "-"
      pairs that differ: 0 of 0
      circles: 0
      items to move: 0 of 0

    """
  with_tool(() => {
    expect run_command("report --show 0 scans -", input: "") == CommandResult { stdout: expected }
  })
}

test "names that differ by a zero-width space can be told apart in a report" with scenarios {
  expected = """
    list "-"
      move "a\\xe2\\x80\\x8bb" from line 1 to line 2
      items to move: 1 of 3

    """
  with_tool(() => {
    expect run_command("moves -", input: "a\u{200b}b\nab\nb\n")
      == CommandResult { stdout: expected }
  })
}

fn expect_what_the_models_say(names: [Text], limit: Size?, is_decimal: Bool) {
  input = as_file(names)
  sorted = report_model.sorted(names, is_decimal)
  decimal = decimal_option(is_decimal)
  expect run_command("sort -{decimal}", input: input) == CommandResult { stdout: as_file(sorted) }

  heading = "list \"-\"\n"
  printed = run_command("moves -{decimal}", input: input).stdout
  lines = printed.lines()
  count = report_model.fewest_moves(names, is_decimal)
  expect lines.size == count + 2 and lines[count + 1] == "  items to move: {count} of {names.size}"
  expect report_model.after_moves(names, lines[1..count + 1]) == some(sorted)

  options = if limit is some(most) { "{decimal} --show {most}" } else { "{decimal}" }
  pairs = report_model.pairs(names, limit, is_decimal)
  circles = report_model.circles(names, limit, is_decimal)
  expect run_command("pairs -{options}", input: input) == CommandResult { stdout: heading + pairs }
  expect run_command("circles -{options}", input: input)
    == CommandResult { stdout: heading + circles }
  expect run_command("report -{options}", input: input)
    == CommandResult { stdout: heading + pairs + circles + printed.trim_prefix(heading) }
}

// Each name is any number of fragments. There are few names, since the model tries every triple.
type LongSpellings = List<List<Fragment>> where it.size <= 10
type SmallLimit = Int where 0 <= it <= 6

test "every command prints what the models say" (spellings: LongSpellings, limit: SmallLimit?)
    with scenarios {
  // These make circles among themselves, and with many of the generated names.
  circular: List<Text> = ["010", "5", "3000000000", "02", "1500000000"]
  names = spellings.map(fragments => spelled(fragments)) + circular
  with_tool(() => expect_what_the_models_say(names, limit, false))
}

test "with --decimal, every command prints what the models say" (
  spellings: LongSpellings,
  limit: SmallLimit?,
) with scenarios {
  // The old code has the first three in a circle, and --decimal changes which of them is first.
  measurements: List<Text> = ["0.02", "0.5", "0.010", "-0.50", "0.5.2"]
  names = spellings.map(fragments => spelled(fragments)) + measurements
  with_tool(() => expect_what_the_models_say(names, limit, true))
}

const late_tracks: Str = "track 10\ntrack 11\ntrack 1\ntrack 2\ntrack 3\n"

test "steps prints a plan for each list" with scenarios {
  expected = """
    list "mix"
      step 1: move "track 1" from line 4 to line 1, at the top
      step 2: move "track 10" from line 2 to line 4, after "track 3"
      steps: 2, items to move: 2 of 4
    list "tracks"
      step 1: move "track 10" from line 1 to line 5, after "track 3"
      step 2: move "track 11" from line 1 to line 5, after "track 10"
      steps: 2, items to move: 2 of 5
    list "done"
      steps: 0, items to move: 0 of 2
    list "none"
      steps: 0, items to move: 0 of 0

    """
  with_tool(() => {
    scenarios.write_file("mix", mix)
    scenarios.write_file("tracks", late_tracks)
    scenarios.write_file("done", "item2\nitem 10\n")
    scenarios.write_file("none", "")
    expect run_command("steps mix tracks done none") == CommandResult { stdout: expected }
  })
}

test "steps quotes its names, and tells repeated ones apart by their lines" with scenarios {
  expected = """
    list "-"
      step 1: move "" from line 5 to line 1, at the top
      step 2: move "b" from line 2 to line 6, after "b"
      step 3: move "say \\"hi\\", after \\"b\\"" from line 2 to line 7, after "c"
      steps: 3, items to move: 3 of 7

    """
  with_tool(() => {
    expect run_command("steps -", input: repeats) == CommandResult { stdout: expected }
  })
}

test "--blocks takes along the items that are neighbors by then, and stay so" with scenarios {
  expected = """
    list "tracks"
      step 1: move "track 10" and the next 1 from line 1 to line 4, after "track 3"
      steps: 1, items to move: 2 of 5
    list "slides"
      step 1: move "s 6" from line 3 to line 10, after "s 5"
      step 2: move "s 20" and the next 1 from line 2 to line 11, after "s 8"
      step 3: move "s 22" from line 3 to line 12, after "s 21"
      step 4: move "s 23" from line 2 to line 12, after "s 22"
      steps: 4, items to move: 5 of 12

    """
  with_tool(() => {
    scenarios.write_file("tracks", late_tracks)
    scenarios.write_file("slides", slides)
    expect run_command("steps tracks slides --blocks") == CommandResult { stdout: expected }
  })
}

test "--undo gives the way back, and says where each item is put back" with scenarios {
  expected = """
    list "mix"
      step 1: move "track 10" from line 4 to line 2, after "track 1"
      step 2: move "track 1" from line 1 to line 4, after "track 3"
      steps: 2, items to move: 2 of 4
    list "slides"
      step 1: move "s 23" from line 12 to line 2, after "s 1"
      step 2: move "s 22" from line 12 to line 3, after "s 23"
      step 3: move "s 20" and the next 1 from line 11 to line 2, after "s 1"
      step 4: move "s 6" from line 10 to line 3, after "s 20"
      steps: 4, items to move: 5 of 12

    """
  with_tool(() => {
    scenarios.write_file("mix", mix)
    scenarios.write_file("slides", slides)
    expect run_command("steps --undo --blocks mix slides") == CommandResult { stdout: expected }
  })
}

test "steps prints nothing if any list can't be read" with scenarios {
  with_tool(() => {
    run = run_command(each("steps scans x", "steps scans zero", "steps", "steps - -"))
    expect run.exit_code == 2 and run.stdout == ""
  })
}

const mix_plan: List<Text> = [
  `list "mix"`,
  `  step 1: move "track 1" from line 4 to line 1, at the top`,
  `  step 2: move "track 10" from line 2 to line 4, after "track 3"`,
  "  steps: 2, items to move: 2 of 4",
]

fn refusal(message: Str) -> CommandResult {
  CommandResult { exit_code: 2, stderr: "twoten: plan: {message}\n" }
}

test "replay makes steps that go anywhere, and reads their lines as a list's" with scenarios {
  plan: [Str] = [
    `list "last week"`,
    `  step 1: move "say \"hi\", after \"b\"" and the next 1 from line 2 to line 6, after "c"`,
    `  step 2: move "a" from line 7 to line 1, at the top`,
    `  step 3: move "c" from line 6 to line 5, after ""`,
    "  steps: 3, items to move: 4 of 7",
  ]
  (between, last) = each(("\r\n", "\r\n"), ("\n", ""), ("\r\r\n\u{feff}", "\n\u{feff}"))
  with_tool(() => {
    expect run_replay(plan.join(between) + last, repeats)
      == CommandResult { stdout: "a\nb\nb\n\nc\nb\nsay \"hi\", after \"b\"\n" }
  })
}

test "a plan that's cut short shows the list halfway" with scenarios {
  plan = """
    list "slides"
      step 1: move "s 6" from line 3 to line 10, after "s 5"
      step 2: move "s 20" and the next 1 from line 2 to line 11, after "s 8"

    """
  halfway = "s 1\ns 23\ns 22\ns 2\ns 3\ns 4\ns 5\ns 6\ns 7\ns 8\ns 20\ns 21\n"
  with_tool(() => {
    scenarios.write_file("slides", slides)
    expect run_command("replay - slides", input: plan) == CommandResult { stdout: halfway }
    expect run_replay(`list ""`, slides) == CommandResult { stdout: slides }
  })
}

test "a step may leave its items where they are" with scenarios {
  plan = """
    list "-"
      step 1: move "b" from line 2 to line 2, after "a"
      step 2: move "a" and the next 1 from line 1 to line 1, at the top
      steps: 2, items to move: 3 of 2
    """
  with_tool(() => expect run_replay(plan, "a\nb\n") == CommandResult { stdout: "a\nb\n" })
}

test "last week's plan is refused if today's list differs" with scenarios {
  (today, message) = each(
    (
      "track 10\ntrack 2\ntrack 03\ntrack 1\n",
      `line 3: the step has the wrong ending: its item would be after "track 03"`,
    ),
    (
      "track 10\ntrack 2\ntrack 3\ntrack 1\ntrack 4\n",
      "line 4: the totals should read steps: 2, items to move: 2 of 5",
    ),
    (
      "track 10\ntrack 2\ntrack 3\nTrack\x1b1\n",
      `line 2: the step names the wrong item: the list has "Track\x1b1" there`,
    ),
    ("", "line 2: the step goes past the end of the list, which has 0 items"),
  )
  with_tool(() => expect run_replay(as_file(mix_plan), today) == refusal(message))
}

test "replay says what's wrong with the first bad line, even above a zero byte" with scenarios {
  (kept, line, problem) = each(
    (0, mix_plan[1], `a plan has to start with list "NAME"`),
    (1, "", "this isn't a step or the totals, as the steps command writes them"),
    (1, "\0", "this isn't a step or the totals, as the steps command writes them"),
    (2, mix_plan[0], "a plan can be for only one list"),
    (1, mix_plan[2], "this should be step 1"),
    (2, mix_plan[1], "this should be step 2"),
    (2, mix_plan[3], "the totals should read steps: 1, items to move: 1 of 4"),
    (
      3,
      "  steps: 2, items to move: 3 of 4",
      "the totals should read steps: 2, items to move: 2 of 4",
    ),
    (4, mix_plan[3], "nothing can follow the totals"),
    (4, "", "nothing can follow the totals"),
    (
      1,
      `  step 1: move "track 1" and the next 1 from line 4 to line 1, at the top`,
      "the step goes past the end of the list, which has 4 items",
    ),
    (
      1,
      `  step 1: move "track 10" and the next 1 from line 1 to line 4, after "track 1"`,
      "the step goes past the end of the list, which has 4 items",
    ),
    (
      1,
      `  step 1: move "track \x31" from line 4 to line 1, at the top`,
      `the step names the wrong item: the list has "track 1" there`,
    ),
    (
      1,
      `  step 1: move "track 1" from line 4 to line 1, after ""`,
      "the step has the wrong ending: its item would be at the top",
    ),
    (
      1,
      `  step 1: move "track 1" from line 4 to line 2, at the top`,
      `the step has the wrong ending: its item would be after "track 10"`,
    ),
  )
  plan = as_file(mix_plan[..kept]) + "{line}\n\0\n"
  with_tool(() => expect run_replay(plan, mix) == refusal("line {kept + 1}: {problem}"))
}

test "an empty plan fails at line 1" with scenarios {
  with_tool(() => {
    expect run_replay("", mix) == refusal(`line 1: a plan has to start with list "NAME"`)
  })
}

test "replay needs a plan and a list that it can read, and only one can be -" with scenarios {
  with_tool(() => {
    scenarios.write_file("plan", `list "-"`)
    command =
      each("replay - -", "replay plan", "replay x scans", "replay plan x", "replay plan zero")
    run = run_command(command, input: `list "-"`)
    expect run.exit_code == 2 and run.stdout == ""
  })
}

// Each name is one fragment or none, so that a list has repeats, empty lines and names that read
// alike.
type ShortSpellings = List<Fragment?> where it.size <= 16

fn short_names(spellings: [Fragment?]) -> List<Text> {
  spellings.map(fragment => if fragment is some(one) { spelled([one]) } else { "" })
}

fn expect_the_model_steps(names: [Text], has_blocks: Bool, is_decimal: Bool) {
  sorted = report_model.sorted(names, is_decimal)
  saved = as_file(names)
  decimal = decimal_option(is_decimal)
  command = if has_blocks { "steps - --blocks{decimal}" } else { "steps -{decimal}" }
  moves = steps_model.moves_in(run_command("moves -{decimal}", input: saved).stdout)
  forward = steps_model.steps_for(names.size, moves, has_blocks)
  back = forward.reversed().map(step => Step { from: step.to, count: step.count, to: step.from })
  plan = steps_model.worded(names, forward).0.join("")
  undo = steps_model.worded(sorted, back).0.join("")
  expect run_command(command, input: saved) == CommandResult { stdout: plan }
  expect run_command("{command} --undo", input: saved) == CommandResult { stdout: undo }
  expect run_replay(plan, saved) == CommandResult { stdout: sorted_text(saved, is_decimal) }
  expect run_replay(undo, sorted_text(saved, is_decimal)) == CommandResult { stdout: saved }
}

test "steps words the model's steps, and replay follows them there and back" (
  spellings: ShortSpellings,
  has_blocks: Bool,
) with scenarios {
  with_tool(() => expect_the_model_steps(short_names(spellings), has_blocks, false))
}

test "with --decimal, the steps lead to what sort prints, and back" (
  spellings: ShortSpellings,
  has_blocks: Bool,
) with scenarios {
  names = short_names(spellings).map(end => "1.{end}")
  with_tool(() => expect_the_model_steps(names, has_blocks, true))
}

type Drags = List<(u8, u8, u8)> where it.size <= 6

test "replay makes any steps that fit, cut short after any line" (
  spellings: ShortSpellings,
  drags: Drags,
) with scenarios {
  names = short_names(spellings + [Fragment.letter])
  made = drags.map(((from, others, to)) => {
    count = others % names.size + 1
    Step { from: from % (names.size - count + 1), count, to: to % (names.size - count + 1) }
  })

  (lines, stages) = steps_model.worded(names, made)
  with_tool(() => {
    for kept in 1..=lines.size {
      expect run_replay(lines[..kept].join(""), stages[0])
        == CommandResult { stdout: stages[min(kept - 1, made.size)] }
    }
  })
}

test "--decimal sorts drills by their size" with scenarios {
  expect_sorted_as(
    "drill 1.25 mm|drill 01.5 mm|drill 9.99 mm|drill1.05 mm|drill 1 mm|drill 0.05 mm|drill 10 mm|"
      + "drill 0.125 mm|drill 0.5 mm",
    "drill 0.05 mm|drill 0.125 mm|drill 0.5 mm|drill 1 mm|drill1.05 mm|drill 1.25 mm|drill 01.5 mm|"
      + "drill 9.99 mm|drill 10 mm",
    is_decimal: true,
  )
}

test "without --decimal, a point still divides two numbers" with scenarios {
  expect_sorted_as("0.125 mm|0.5 mm|1 mm|1.25 mm|1.5 mm", "0.5 mm|0.125 mm|1.5 mm|1.25 mm|1 mm")
}

test "--decimal reads a measurement's sign, and not the zeros at its end" with scenarios {
  expect_sorted_as(
    "t 1.50 a|t -0.5|t 0.00 c|t 2.0|t 1.5 b|t-0.25|t +0.5|t 0 a|t -1|t -0.0 b|t 2|t -1.25|t -1.5|"
      + "t 2.00",
    "t -1.5|t -1.25|t -1|t -0.5|t 0 a|t -0.0 b|t 0.00 c|t-0.25|t +0.5|t 1.50 a|t 1.5 b|t 2|t 2.0|"
      + "t 2.00",
    is_decimal: true,
  )
}

test "--decimal is exact, however many digits there are" with scenarios {
  expect_sorted_as(
    "0.0999999999999999999999999 z|0.1000000000000000000000001 x|18446744073709551616.25|"
      + "18446744073709551617|18446744073709551616.5|0.1 y",
    "0.0999999999999999999999999 z|0.1 y|0.1000000000000000000000001 x|18446744073709551616.25|"
      + "18446744073709551616.5|18446744073709551617",
    is_decimal: true,
  )
}

test "--decimal leaves versions, dates, commas and last points alone" with scenarios {
  expect_sorted_as(
    "scan 2027.1.10|scan 1.10.1|scan .5|scan 2027.01.06|scan 2.5.jpg|scan 0.75|scan 5.|scan 3,25|"
      + "scan 3,5|scan 1.9.2|scan 2.25.jpg|scan 2.jpg",
    "scan .5|scan 0.75|scan 1.9.2|scan 1.10.1|scan 2.jpg|scan 2.25.jpg|scan 2.5.jpg|scan 3,5|"
      + "scan 3,25|scan 5.|scan 2027.01.06|scan 2027.1.10",
    is_decimal: true,
  )
}

test "--decimal sorts sizes that have no zero before the point" with scenarios {
  expect_sorted_as(
    "drill 0.25|drill 0.2|drill .25|drill .5|drill .250|drill 1.0|drill .125|drill .0625",
    "drill .0625|drill .125|drill 0.2|drill .25|drill .250|drill 0.25|drill .5|drill 1.0",
    is_decimal: true,
  )
}

test "a measurement starts with its point only where a sign may stand" with scenarios {
  expect_sorted_as(
    "t .1.5|t-.75|t 1.2|t 0|t -.0|t,1|t/-1.5|t -.25|t,.25|t,-.5|t/-.5|t/.25|t 1.3.1|t.5|t +.125|"
      + "t_.5|t/1|t -.5",
    "t/-1.5|t/-.5|t/.25|t/1|t -.5|t -.25|t -.0|t 0|t +.125|t_.5|t 1.3.1|t 1.2|t .1.5|t.5|t-.75|"
      + "t,-.5|t,.25|t,1",
    is_decimal: true,
  )
}

test "without --decimal, a point before a number is still a separator" with scenarios {
  expect_sorted_as(
    "drill 1.0|drill .25|drill .5|drill .0625|drill .125",
    "drill 1.0|drill .5|drill .25|drill .125|drill .0625",
  )
}

test "steps --decimal moves sizes that have no zero before the point" with scenarios {
  expected = """
    list "bits"
      step 1: move "bits/.125 in" and the next 1 from line 4 to line 1, at the top
      steps: 1, items to move: 2 of 5

    """
  with_tool(() => {
    scenarios.write_file("bits", "bits/.5 in\nbits/.75 in\nbits/1 in\nbits/.125 in\nbits/.25 in\n")
    expect run_command("steps bits --decimal --blocks") == CommandResult { stdout: expected }
  })
}

test "report --decimal sets the old code's verdicts against that order" with scenarios {
  expected = """
    list "drills"
      "0.125 mm" < "0.5 mm", but the old code reverses them
      "0.125 mm" < "0.75 mm", but the old code reverses them
      pairs that differ: 2 of 6
      circles: 0
      move "0.125 mm" from line 3 to line 1
      items to move: 1 of 4

    """
  with_tool(() => {
    scenarios.write_file("drills", "0.5 mm\n0.75 mm\n0.125 mm\n1 mm\n")
    expect run_command("report drills --decimal") == CommandResult { stdout: expected }
  })
}

const bottles: Str = "0.5 l\n0.6 l\n0.7 l\n0.25 l\n0.33 l\n1 l\n"

test "steps --undo --decimal leads back from that order" with scenarios {
  expected = """
    list "bottles"
      step 1: move "0.25 l" and the next 1 from line 1 to line 4, after "0.7 l"
      steps: 1, items to move: 2 of 6

    """
  with_tool(() => {
    scenarios.write_file("bottles", bottles)
    expect run_command("steps bottles --decimal --blocks --undo")
      == CommandResult { stdout: expected }
  })
}

test "replay refuses --decimal, like any unknown option" with scenarios {
  with_tool(() => {
    scenarios.write_file("plan", "list \"bottles\"\n")
    scenarios.write_file("bottles", bottles)
    expect run_command("replay --decimal plan bottles")
      == CommandResult { exit_code: 2, stderr: "twoten: unknown option --decimal (see --help)\n" }
  })
}

test "bad input and bad arguments exit with 2" with scenarios {
  with_tool(() => {
    expect run_command("moves scans x")
      == CommandResult { exit_code: 2, stderr: "twoten: \"x\": no such file or folder\n" }
    expect run_command("sort zero") == CommandResult {
      exit_code: 2,
      stderr: "twoten: zero: line 2 has a zero byte, which no name can\n",
    }

    expect run_command("moves").exit_code == 2
    expect run_command("moves - -").exit_code == 2
    expect run_command("").exit_code == 2
    expect run_command("--help").stdout.contains("usage")
  })
}

test "a reader that goes away ends the tool with 141" with scenarios {
  with_tool(() => {
    process = start_command("sort scans")
    process.close_output()
    expect process.wait_for_exit(1m) == 141
  })
}
