// How --decimal changes the new order, in each kind of command.
import server/scenarios { CommandResult, run_command }
import ./tool { expect_sorted_as, with_tool }

test "--decimal sorts drills by their size" with scenarios {
  expect_sorted_as(
    "drill 1.25 mm|drill 01.5 mm|drill 9.99 mm|drill1.05 mm|drill 1 mm|drill 0.05 mm|drill 10 mm|"
      + "drill 0.125 mm|drill 0.5 mm",
    "drill 0.05 mm|drill 0.125 mm|drill 0.5 mm|drill 1 mm|drill1.05 mm|drill 1.25 mm|drill 01.5 mm|"
      + "drill 9.99 mm|drill 10 mm",
    is_decimal: true,
  )
}

test "without --decimal, a point still divides two numbers" with scenarios {
  expect_sorted_as("0.125 mm|0.5 mm|1 mm|1.25 mm|1.5 mm", "0.5 mm|0.125 mm|1.5 mm|1.25 mm|1 mm")
}

test "--decimal reads a measurement's sign, and not the zeros at its end" with scenarios {
  expect_sorted_as(
    "t 1.50 a|t -0.5|t 0.00 c|t 2.0|t 1.5 b|t-0.25|t +0.5|t 0 a|t -1|t -0.0 b|t 2|t -1.25|t -1.5|"
      + "t 2.00",
    "t -1.5|t -1.25|t -1|t -0.5|t 0 a|t -0.0 b|t 0.00 c|t-0.25|t +0.5|t 1.50 a|t 1.5 b|t 2|t 2.0|"
      + "t 2.00",
    is_decimal: true,
  )
}

test "--decimal is exact, however many digits there are" with scenarios {
  expect_sorted_as(
    "0.0999999999999999999999999 z|0.1000000000000000000000001 x|18446744073709551616.25|"
      + "18446744073709551617|18446744073709551616.5|0.1 y",
    "0.0999999999999999999999999 z|0.1 y|0.1000000000000000000000001 x|18446744073709551616.25|"
      + "18446744073709551616.5|18446744073709551617",
    is_decimal: true,
  )
}

test "--decimal leaves versions, dates, commas and last points alone" with scenarios {
  expect_sorted_as(
    "scan 2027.1.10|scan 1.10.1|scan .5|scan 2027.01.06|scan 2.5.jpg|scan 0.75|scan 5.|scan 3,25|"
      + "scan 3,5|scan 1.9.2|scan 2.25.jpg|scan 2.jpg",
    "scan .5|scan 0.75|scan 1.9.2|scan 1.10.1|scan 2.jpg|scan 2.25.jpg|scan 2.5.jpg|scan 3,5|"
      + "scan 3,25|scan 5.|scan 2027.01.06|scan 2027.1.10",
    is_decimal: true,
  )
}

test "--decimal sorts sizes that have no zero before the point" with scenarios {
  expect_sorted_as(
    "drill 0.25|drill 0.2|drill .25|drill .5|drill .250|drill 1.0|drill .125|drill .0625",
    "drill .0625|drill .125|drill 0.2|drill .25|drill .250|drill 0.25|drill .5|drill 1.0",
    is_decimal: true,
  )
}

test "a measurement starts with its point only where a sign may stand" with scenarios {
  expect_sorted_as(
    "t .1.5|t-.75|t 1.2|t 0|t -.0|t,1|t/-1.5|t -.25|t,.25|t,-.5|t/-.5|t/.25|t 1.3.1|t.5|t +.125|"
      + "t_.5|t/1|t -.5",
    "t/-1.5|t/-.5|t/.25|t/1|t -.5|t -.25|t -.0|t 0|t +.125|t_.5|t 1.3.1|t 1.2|t .1.5|t.5|t-.75|"
      + "t,-.5|t,.25|t,1",
    is_decimal: true,
  )
}

test "without --decimal, a point before a number is still a separator" with scenarios {
  expect_sorted_as(
    "drill 1.0|drill .25|drill .5|drill .0625|drill .125",
    "drill 1.0|drill .5|drill .25|drill .125|drill .0625",
  )
}

test "--decimal keeps the limits that README.md gives for folders and versions" with scenarios {
  expect_sorted_as(
    "v1/c|app 1.2|v1.0/b|nozzle 0.25.3mf|app 1.3.1|v1/a|nozzle 0.4.3mf|../b|./c|./a",
    "./a|../b|./c|app 1.3.1|app 1.2|nozzle 0.4.3mf|nozzle 0.25.3mf|v1/a|v1.0/b|v1/c",
    is_decimal: true,
  )
}

test "report --decimal sets the old code's verdicts against that order" with scenarios {
  expected = """
    list "drills"
      "0.125 mm" < "0.5 mm", but the old code reverses them
      "0.125 mm" < "0.75 mm", but the old code reverses them
      pairs that differ: 2 of 6
      circles: 0
      move "0.125 mm" from line 3 to line 1
      items to move: 1 of 4

    """
  with_tool(() => {
    scenarios.write_file("drills", "0.5 mm\n0.75 mm\n0.125 mm\n1 mm\n")
    expect run_command("report drills --decimal") == CommandResult { stdout: expected }
  })
}

test "steps --decimal moves sizes that have no zero before the point" with scenarios {
  expected = """
    list "bits"
      step 1: move "bits/.125 in" and the next 1 from line 4 to line 1, at the top
      steps: 1, items to move: 2 of 5

    """
  with_tool(() => {
    scenarios.write_file("bits", "bits/.5 in\nbits/.75 in\nbits/1 in\nbits/.125 in\nbits/.25 in\n")
    expect run_command("steps bits --decimal --blocks") == CommandResult { stdout: expected }
  })
}

test "steps --undo --decimal leads back from that order" with scenarios {
  expected = """
    list "bottles"
      step 1: move "0.25 l" and the next 1 from line 1 to line 4, after "0.7 l"
      steps: 1, items to move: 2 of 6

    """
  with_tool(() => {
    scenarios.write_file("bottles", "0.5 l\n0.6 l\n0.7 l\n0.25 l\n0.33 l\n1 l\n")
    expect run_command("steps bottles --decimal --blocks --undo")
      == CommandResult { stdout: expected }
  })
}
