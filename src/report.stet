// Words the findings about one list. Each section lists them, and ends with a line of totals.
import codec
import ./moves
import ./order { Name }

pub fn write_moves<E>(names: [Name], add: fn([u8]) fails E) {
  plan = moves.fewest_moves(names)
  for move in plan {
    add("  move {quoted(names[move.from].bytes)} from line {move.from + 1} to line {move.to + 1}\n")
  }

  add("  moves: {plan.size} of {names.size.with_noun("item", "items")}\n")
}

// Escapes whatever could control a terminal, or make two different names print alike.
pub fn quoted(name: [u8]) -> Text {
  var text = "\"", at = 0
  while at < name.size {
    if name.decode_char(at) is some((char, size)) and is_plain(char) {
      text.push_char(char)
      at += size
    } else {
      text.add(codec.escape_bytes(name[at..at + 1]))
      at += 1
    }
  }

  text + "\""
}

fn is_plain(char: Char) -> Bool { not char.is_unsafe_to_print() and char is not '"' | '\\' }

expect quoted("Zoë's 2") == `"Zoë's 2"`
expect quoted("a\t\"b\"\\\x1b[2J\u{202e}") == `"a\t\"b\"\\\x1b[2J\xe2\x80\xae"`
expect quoted([0x63, 0xe9, 0x32]) == `"c\xe92"`
