// Words the findings about one list. Each section lists them, and ends with a line of totals.
import codec
import ./circles
import ./legacy { Verdict }
import ./moves
import ./order { Name }
import ./pairs

// Says what's wrong with the old verdict on a pair whose first name goes first in the new order.
table complaint(verdict: Verdict) -> Str? {
  :before        => none
  :after         => "reverses them"
  :tie           => "ties them"
  :contradictory => "contradicts itself"
}

// Lists the pairs on which the orders differ, or just the first `limit`, and counts them all.
pub fn write_pairs<E>(names: [Name], limit: Size?, add: fn([u8]) fails E) {
  distinct = pairs.distinct_names(names)
  var agreed = 0, differing = 0
  pairs.each_verdict(distinct, (first, second, verdict) => {
    if complaint(verdict) is some(words) {
      if has_room(differing, limit) {
        add("  {quoted(distinct[first])} < {quoted(distinct[second])}, but the old code {words}\n")
      }

      differing += 1
    } else {
      agreed += 1
    }
  })

  add("  pairs that differ: {differing} of {agreed + differing}{omitted(differing, limit)}\n")
}

// Lists the triples that the old code orders in a circle, or just the first `limit`.
pub fn write_circles<E>(names: [Name], limit: Size?, add: fn([u8]) fails E) {
  distinct = pairs.distinct_names(names)
  var verdicts = circles.Verdicts(distinct.size)
  pairs.each_verdict(distinct, (first, second, verdict) => verdicts.record(first, second, verdict))
  labels = distinct.map(name => quoted(name))
  total = verdicts.find_circles(limit, circle => {
    first = labels[circle.first]
    add("  the old code has {first} < {labels[circle.second]} < {labels[circle.third]} < {first}\n")
  })

  add("  circles: {total}{omitted(total, limit)}\n")
}

fn has_room(found: Int, limit: Size?) -> Bool {
  if limit is some(most) { found < most } else { true }
}

fn omitted(found: Int, limit: Size?) -> Text {
  if limit is some(most) and found > most { " ({found - most} not shown)" } else { "" }
}

pub fn write_moves<E>(names: [Name], add: fn([u8]) fails E) {
  plan = moves.fewest_moves(names)
  for move in plan {
    add("  move {quoted(names[move.from].bytes)} from line {move.from + 1} to line {move.to + 1}\n")
  }

  add("  items to move: {plan.size} of {names.size}\n")
}

// Escapes whatever could control a terminal, or make two different names print alike.
pub fn quoted(name: [u8]) -> Text {
  var text = "\"", at = 0
  while at < name.size {
    if name.decode_char(at) is some((char, size)) and is_plain(char) {
      text.push_char(char)
      at += size
    } else {
      text.add(codec.escape_bytes(name[at..at + 1]))
      at += 1
    }
  }

  text + "\""
}

fn is_plain(char: Char) -> Bool { not char.is_unsafe_to_print() and char is not '"' | '\\' }

expect quoted("Zoë's 2") == `"Zoë's 2"`
expect quoted("a\t\"b\"\\\x1b[2J\u{202e}") == `"a\t\"b\"\\\x1b[2J\xe2\x80\xae"`
expect quoted([0x63, 0xe9, 0x32]) == `"c\xe92"`
