// Bad arguments, input that can't be read, and output that nobody reads.
import server/scenarios { CommandResult, run_command, start_command }
import ./tool { with_tool }

test "bad input and bad arguments exit with 2" with scenarios {
  with_tool(() => {
    expect run_command("moves scans x")
      == CommandResult { exit_code: 2, stderr: "twoten: \"x\": no such file or folder\n" }
    expect run_command("sort zero") == CommandResult {
      exit_code: 2,
      stderr: "twoten: zero: line 2 has a zero byte, which no name can\n",
    }

    expect run_command("moves").exit_code == 2
    expect run_command("moves - -").exit_code == 2
    expect run_command("").exit_code == 2
    expect run_command("--help").stdout.contains("usage")
  })
}

test "report prints nothing if a later list has a zero byte" with scenarios {
  with_tool(() => {
    scenarios.write_file("good", "b\na\n")
    expect run_command("report good -", input: "a\nb\0c\n") == CommandResult {
      exit_code: 2,
      stderr: "twoten: -: line 2 has a zero byte, which no name can\n",
    }
  })
}

test "steps prints nothing if any list can't be read" with scenarios {
  with_tool(() => {
    run = run_command(each("steps scans x", "steps scans zero", "steps", "steps - -"))
    expect run.exit_code == 2 and run.stdout == ""
  })
}

test "replay needs a plan and a list that it can read, and only one can be -" with scenarios {
  with_tool(() => {
    scenarios.write_file("plan", `list "-"`)
    command =
      each("replay - -", "replay plan", "replay x scans", "replay plan x", "replay plan zero")
    run = run_command(command, input: `list "-"`)
    expect run.exit_code == 2 and run.stdout == ""
  })
}

test "replay refuses --decimal, like any unknown option" with scenarios {
  with_tool(() => {
    scenarios.write_file("plan", "list \"scans\"\n")
    expect run_command("replay --decimal plan scans")
      == CommandResult { exit_code: 2, stderr: "twoten: unknown option --decimal (see --help)\n" }
  })
}

test "a reader that goes away ends the tool with 141" with scenarios {
  with_tool(() => {
    process = start_command("sort scans")
    process.close_output()
    expect process.wait_for_exit(1m) == 141
  })
}
