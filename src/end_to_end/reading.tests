// How a file is read as a list of names.
import random
import server/scenarios { CommandResult, run_command }
import ./tool { as_file, sorted_text, with_tool }

test "repeats and empty lines are items, and line endings aren't part of a name" with scenarios {
  with_tool(() => {
    expect run_command("sort -", input: "\u{feff}b 10\r\n\nb 2\nb 10")
      == CommandResult { stdout: "\nb 2\nb 10\nb 10\n" }
  })
}

test "blanks at a name's ends are kept, and so is a CR or a mark inside it" with scenarios {
  with_tool(() => {
    expect run_command("sort -", input: "b \nd\u{feff}a\na\rb\n\tc\n\re\u{feff}\n")
      == CommandResult { stdout: "\re\u{feff}\na\rb\nb \n\tc\nd\u{feff}a\n" }
  })
}

test "a list with a byte-order mark sorts the same when its first line is moved" with scenarios {
  input = each("\u{feff}item 2\r\nitem 10\r\n", "item 10\r\n\u{feff}item 2\r\n")
  with_tool(() => {
    expect run_command("sort -", input: input) == CommandResult { stdout: "item 2\nitem 10\n" }
  })
}

test "no CR at the end of a line is part of its name" with scenarios {
  input = each("A\r\na", "a\nA\r", "a\r\nA\r\r\n")
  with_tool(() => {
    expect run_command("sort -", input: input) == CommandResult { stdout: "A\na\n" }
  })
}

test "an empty list that was saved with a byte-order mark has no items" with scenarios {
  with_tool(() => {
    expect run_command("moves -", input: "\u{feff}")
      == CommandResult { stdout: "list \"-\"\n  items to move: 0 of 0\n" }
  })
}

test "joined lists have just their own items, however each was saved" (
  lists: List<(Bool, List<Bool>)>,
  ends_with_crlf: Bool,
) with scenarios {
  ending = if ends_with_crlf { "\r\n" } else { "\n" }
  var joined = "", names = List<Text>()
  for (has_mark, are_blank) in lists {
    if has_mark { joined.add("\u{feff}") }
    for is_blank in are_blank {
      name = if is_blank { "" } else { "a" }
      joined.add("{name}{ending}")
      names.push(name)
    }
  }

  with_tool(() => { expect sorted_text(joined) == as_file(names.sorted()) })
}

// What a line can hold, with all that a reader might take for part of the file and not of a name.
table Piece | text: Str {
  letter    | "a"
  capital   | "A"
  emoji     | "🙂"  // This ranks after the mark.
  space     | " "
  cr        | "\r"
  mark      | "\u{feff}"
}

fn written(pieces: [Piece]) -> Text { pieces.map(piece => piece.text).join("") }

test "shuffling a file's lines changes nothing that sort prints" (
  spellings: List<List<Piece>>,
  seed: u64,
) with scenarios {
  var lines = spellings.map(pieces => written(pieces))
  saved = as_file(lines)
  var generator = random.new(seed)
  generator.shuffle(edit lines)
  with_tool(() => {
    sorted = sorted_text(saved)
    expect sorted.count("\n") == lines.size
    expect sorted_text(as_file(lines)) == sorted
  })
}

test "a name reads the same first, last and unfinished, and from sort's output" (
  start: List<Piece>,
  end: List<Piece>,
) with scenarios {
  line = "{written(start)}a{written(end)}"
  with_tool(() => {
    sorted = sorted_text("{line}\nb\n")
    expect sorted_text("b\n{line}") == sorted
    expect sorted_text(sorted) == sorted
  })
}
