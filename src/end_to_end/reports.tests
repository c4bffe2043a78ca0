// What `pairs`, `circles`, `moves` and `report` print.
import server/scenarios { CommandResult, run_command }
import ../report_model
import ../samples { Fragment, spelled }
import ./tool { as_file, decimal_option, with_tool }

test "pairs lists each kind of difference, and counts a repeated name once" with scenarios {
  input = "4294967297\n1\n2147483649\n1\nb\nx-10\nx-2\n"
  all = """
    list "-"
      "1" < "2147483649", but the old code contradicts itself
      "1" < "4294967297", but the old code ties them
      "2147483649" < "4294967297", but the old code contradicts itself
      "x-2" < "x-10", but the old code reverses them
      pairs that differ: 4 of 15

    """
  first = """
    list "-"
      "1" < "2147483649", but the old code contradicts itself
      pairs that differ: 4 of 15 (3 not shown)

    """
  with_tool(() => {
    expect run_command("pairs -", input: input) == CommandResult { stdout: all }
    expect run_command("pairs - --show 4", input: input) == CommandResult { stdout: all }
    expect run_command("pairs - --show 1", input: input) == CommandResult { stdout: first }
    expect run_command("pairs - --show -1", input: input).exit_code == 2
  })
}

test "pairs --show lists the first pairs by the new order, and not by the saved one"
    with scenarios {
  expected = """
    list "-"
      "2" < "2147483650", but the old code contradicts itself
      "2" < "4294967298", but the old code ties them
      "2147483650" < "4294967298", but the old code contradicts itself
      pairs that differ: 4 of 10 (1 not shown)

    """
  with_tool(() => {
    expect run_command("pairs --show 3 -", input: "x-10\n4294967298\n2\n2147483650\n2\nx-2\n")
      == CommandResult { stdout: expected }
  })
}

test "circles shows one that comes from wrapping, and one from padding" with scenarios {
  input = "a 3000000000\na 1\na 1500000000\nb 010\nb 5\nb 02\n"
  expected = """
    list "-"
      the old code has "a 1" < "a 1500000000" < "a 3000000000" < "a 1"
      the old code has "b 02" < "b 5" < "b 010" < "b 02"
      circles: 2

    """
  with_tool(() => {
    expect run_command("circles -", input: input) == CommandResult { stdout: expected }
  })
}

test "circles counts those past --show, and finds none through a tie" with scenarios {
  expected = """
    list "wrap"
      the old code has "a 1" < "a 1500000000" < "a 3000000000" < "a 1"
      the old code has "b 02" < "b 5" < "b 010" < "b 02"
      circles: 3 (1 not shown)
    list "tied"
      circles: 0

    """
  with_tool(() => {
    scenarios.write_file("wrap", "a 3000000000\na 1\nb 010\na 1500000000\nb 5\nb 02\nb 7\na 1\n")
    scenarios.write_file("tied", "010\n02\n10\n")
    expect run_command("circles wrap tied --show 2") == CommandResult { stdout: expected }
  })
}

test "moves reports on each list" with scenarios {
  expected = """
    list "scans"
      move "scan 010" from line 1 to line 3
      items to move: 1 of 3
    list "-"
      move "file-1" from line 5 to line 1
      move "file-10" from line 1 to line 5
      items to move: 2 of 5

    """
  with_tool(() => {
    expect run_command("moves scans -", input: "file-10\nfile-2\nfile-2\nfile-3\nfile-1\n")
      == CommandResult { stdout: expected }
  })
}

test "report has all three parts, and --show never hides a move" with scenarios {
  expected = """
    list "scans"
      pairs that differ: 1 of 3 (1 not shown)
      circles: 1 (1 not shown)
      move "scan 010" from line 1 to line 3
      items to move: 1 of 3
    list "-"
      pairs that differ: 0 of 0
      circles: 0
      items to move: 0 of 0

    """
  with_tool(() => {
    expect run_command("report --show 0 scans -", input: "") == CommandResult { stdout: expected }
  })
}

test "each list has its own pairs and circles, and its own --show" with scenarios {
  // Mixed with scans, these two would be in more circles and pairs.
  input = "scan 03\nscan 011\n"
  expected = """
    list "scans"
      "scan 02" < "scan 010", but the old code reverses them
      pairs that differ: 1 of 3
      the old code has "scan 02" < "scan 5" < "scan 010" < "scan 02"
      circles: 1
      move "scan 010" from line 1 to line 3
      items to move: 1 of 3
    list "-"
      "scan 03" < "scan 011", but the old code reverses them
      pairs that differ: 1 of 1
      circles: 0
      items to move: 0 of 2

    """
  with_tool(() => {
    expect run_command("report scans - --show 1", input: input)
      == CommandResult { stdout: expected }
  })
}

test "pairs and circles escape their names too" with scenarios {
  input = "\x1b 010\n\x1b 02\n\x1b 5\n"
  with_tool(() => {
    expect run_command("report -", input: input).stdout.lines()[1..4] == [
      `  "\x1b 02" < "\x1b 010", but the old code reverses them`,
      "  pairs that differ: 1 of 3",
      `  the old code has "\x1b 02" < "\x1b 5" < "\x1b 010" < "\x1b 02"`,
    ]
  })
}

test "names that differ by a zero-width space can be told apart in a report" with scenarios {
  expected = """
    list "-"
      move "a\\xe2\\x80\\x8bb" from line 1 to line 2
      items to move: 1 of 3

    """
  with_tool(() => {
    expect run_command("moves -", input: "a\u{200b}b\nab\nb\n")
      == CommandResult { stdout: expected }
  })
}

test "moves escapes what's hidden in a name, but shows no mark or line ending" with scenarios {
  input = "\u{feff}z\u{200b}\t1\r\nZoe\u{308} 2\r\na 1\r\n\u{feff}a 2\r\r\na 10"
  expected = """
    list "-"
      move "Zoe\\xcc\\x88 2" from line 2 to line 4
      move "z\\xe2\\x80\\x8b\\t1" from line 1 to line 5
      items to move: 2 of 5

    """
  with_tool(() => expect run_command("moves -", input: input) == CommandResult { stdout: expected })
}

fn expect_what_the_models_say(names: [Text], limit: Size?, is_decimal: Bool) {
  input = as_file(names)
  sorted = report_model.sorted(names, is_decimal)
  decimal = decimal_option(is_decimal)
  expect run_command("sort -{decimal}", input: input) == CommandResult { stdout: as_file(sorted) }

  heading = "list \"-\"\n"
  printed = run_command("moves -{decimal}", input: input).stdout
  lines = printed.lines()
  count = report_model.fewest_moves(names, is_decimal)
  expect lines.size == count + 2 and lines[count + 1] == "  items to move: {count} of {names.size}"
  expect report_model.after_moves(names, lines[1..count + 1]) == some(sorted)

  options = if limit is some(most) { "{decimal} --show {most}" } else { "{decimal}" }
  pairs = report_model.pairs(names, limit, is_decimal)
  circles = report_model.circles(names, limit, is_decimal)
  expect run_command("pairs -{options}", input: input) == CommandResult { stdout: heading + pairs }
  expect run_command("circles -{options}", input: input)
    == CommandResult { stdout: heading + circles }
  expect run_command("report -{options}", input: input)
    == CommandResult { stdout: heading + pairs + circles + printed.trim_prefix(heading) }
}

// Each name is any number of fragments. There are few names, since the model tries every triple.
type LongSpellings = List<List<Fragment>> where it.size <= 10
type SmallLimit = Int where 0 <= it <= 6

test "every command prints what the models say" (spellings: LongSpellings, limit: SmallLimit?)
    with scenarios {
  // These make circles among themselves, and with many of the generated names.
  circular: List<Text> = ["010", "5", "3000000000", "02", "1500000000"]
  names = spellings.map(fragments => spelled(fragments)) + circular
  with_tool(() => expect_what_the_models_say(names, limit, false))
}

test "with --decimal, every command prints what the models say" (
  spellings: LongSpellings,
  limit: SmallLimit?,
) with scenarios {
  // The old code has the first three in a circle, and --decimal changes which of them is first.
  measurements: List<Text> = ["0.02", "0.5", "0.010", "-0.50", "0.5.2"]
  names = spellings.map(fragments => spelled(fragments)) + measurements
  with_tool(() => expect_what_the_models_say(names, limit, true))
}
