// These tests run the real main on a simulated machine, with the real C code.
import server/scenarios { CommandResult, run_command, start_command }

const files: [(Str, [u8])] = [("scans", "scan 010\nscan 02\nscan 5\n"), ("zero", "a\nb\0c\n")]

fn with_tool(scene: fn()) { scenarios.run(main, autostart: false, files: files, scene) }

test "sort prints a list in the new order" with scenarios {
  with_tool(() => {
    expect run_command("sort scans") == CommandResult { stdout: "scan 02\nscan 5\nscan 010\n" }
    expect run_command("sort -", input: "") == CommandResult {}
  })
}

test "repeats and empty lines are items, and line endings aren't part of a name" with scenarios {
  with_tool(() => {
    expect run_command("sort -", input: "\u{feff}b 10\r\n\nb 2\nb 10")
      == CommandResult { stdout: "\nb 2\nb 10\nb 10\n" }
  })
}

test "moves reports on each list" with scenarios {
  expected = """
    list "scans"
      move "scan 010" from line 1 to line 3
      moves: 1 of 3 items
    list "-"
      move "file-1" from line 5 to line 1
      move "file-10" from line 1 to line 5
      moves: 2 of 5 items

    """
  with_tool(() => {
    expect run_command("moves scans -", input: "file-10\nfile-2\nfile-2\nfile-3\nfile-1\n")
      == CommandResult { stdout: expected }
  })
}

test "bad input and bad arguments exit with 2" with scenarios {
  with_tool(() => {
    expect run_command("moves scans x")
      == CommandResult { exit_code: 2, stderr: "twoten: \"x\": no such file or folder\n" }
    expect run_command("sort zero") == CommandResult {
      exit_code: 2,
      stderr: "twoten: zero: line 2 has a zero byte, which no name can\n",
    }

    expect run_command("moves").exit_code == 2
    expect run_command("moves - -").exit_code == 2
    expect run_command("").exit_code == 2
    expect run_command("--help").stdout.contains("usage")
  })
}

test "a reader that goes away ends the tool with 141" with scenarios {
  with_tool(() => {
    process = start_command("sort scans")
    process.close_output()
    expect process.wait_for_exit(1m) == 141
  })
}
