import ./quoting { quoted }

type Position = Int where 0 <= it <= 1_000_000

test "a step reads back as it was written, whatever its names hold" (
  number: Position,
  places: (Position, Position, Position),
  item: List<u8>,
  above: List<u8>?,
) {
  step = Step { from: places.0, count: places.1 + 1, to: places.2 }
  wording = Wording { step, item: quoted(item), above: above.map(name => quoted(name)) }
  expect parse(wording.line(number)) == :step(number, wording)
}

test "the totals read back as they were written" (steps: Size, moved: Size, size: Size) {
  totals = Totals { steps, moved, size }
  expect parse(totals.line()) == :totals(totals)
}

test "a name can hold a step's own words" {
  name = quoted(each(`a" from line 1 to line 2, after "b`, ", at the top", `\`, ` and the next 1`))
  wording = Wording { step: Step { from: 0, to: 1 }, item: name, above: name }
  expect parse(wording.line(1)) == :step(1, wording)
}

test "a list line can have any name in quotes" (name: List<u8>) {
  expect parse("list {quoted(name)}") == :heading
  expect parse(`list "\x61"`) == :heading
}

test "any other line is out of form" {
  line = each(
    "",
    "list",
    "list mix",
    `list "mix`,
    `list "mix\"`,
    `list "a" "b"`,
    `list "a" `,
    ` list "a"`,
    `list "\q"`,
    `list "\x6"`,
    "list \"a\0\"",
    `step 1: move "a" from line 2 to line 1, at the top`,
    `  step 01: move "a" from line 2 to line 1, at the top`,
    `  step 1: move a from line 2 to line 1, at the top`,
    `  step 1: move "a" from line +2 to line 1, at the top`,
    `  step 1: move "a" from line 0 to line 1, at the top`,
    `  step 1: move "a" from line 2 to line 0, at the top`,
    `  step 1: move "a" from line 18446744073709551618 to line 1, at the top`,
    `  step 1: move "a" and the next 0 from line 2 to line 1, at the top`,
    `  step 1: move "a" and the next 9223372036854775807 from line 2 to line 1, at the top`,
    `  step 1: move "a" from line 2 to line 1`,
    `  step 1: move "a" from line 2 to line 1, at the top.`,
    `  step 1: move "a" from line 1 to line 2, after `,
    `  move "a" from line 2 to line 1`,
    "  steps: 1, items to move: 1",
    "  steps: 1, items to move: 1 of 02",
    "  steps: 1, items to move: 1 of 2 ",
  )
  expect parse(line) == :out_of_form
}

test "a line that's one byte off is out of form, or is read as it's written" (at: u8, byte: u8?) {
  samples: [Str] = [
    `  step 12: move "a\"\x1b" and the next 10 from line 20 to line 3, after "b"`,
    `  step 1: move "" from line 2 to line 1, at the top`,
    "  steps: 10, items to move: 0 of 20",
  ]
  for sample in samples {
    var line = copy sample.bytes
    if byte is some(other) { line[at % sample.size] = other } else { line.remove(at % sample.size) }
    match parse(line) {
      :step(number, wording) => expect wording.line(number).bytes == line
      :totals(totals) => expect totals.line().bytes == line
      other => expect other == :out_of_form
    }
  }
}
