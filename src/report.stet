// Words the findings about one list. Each section lists them, and ends with a line of totals.
import ./circles
import ./legacy { Verdict }
import ./moves { fewest_moves }
import ./order { Name }
import ./pairs
import ./quoting { quoted }

// Says what the old code does with a pair whose first name goes first in the new order.
table old_treatment(verdict: Verdict) -> Str {
  :before        => "agrees"
  :after         => "reverses them"
  :tie           => "ties them"
  :contradictory => "contradicts itself"
}

// Lists the pairs on which the orders differ, or just the first `limit`, and counts them all.
pub fn write_pairs<E>(names: [Name], limit: Size?, add: fn([u8]) fails E) {
  distinct = pairs.distinct_names(names)
  labels = distinct.map(name => quoted(name))
  total = pairs.find_differences(distinct, limit, pair => {
    words = old_treatment(pair.verdict)
    add("  {labels[pair.first]} < {labels[pair.second]}, but the old code {words}\n")
  })

  pair_count = distinct.size * (distinct.size - 1) / 2
  add("  pairs that differ: {total} of {pair_count}{omitted(total, limit)}\n")
}

// Lists the triples that the old code orders in a circle, or just the first `limit`.
pub fn write_circles<E>(names: [Name], limit: Size?, add: fn([u8]) fails E) {
  distinct = pairs.distinct_names(names)
  labels = distinct.map(name => quoted(name))
  total = circles.old_verdicts(distinct).find_circles(limit, circle => {
    first = labels[circle.first]
    add("  the old code has {first} < {labels[circle.second]} < {labels[circle.third]} < {first}\n")
  })

  add("  circles: {total}{omitted(total, limit)}\n")
}

fn omitted(found: Int, limit: Size?) -> Text {
  if limit is some(most) and found > most { " ({found - most} not shown)" } else { "" }
}

pub fn write_moves<E>(names: [Name], add: fn([u8]) fails E) {
  moves = fewest_moves(names)
  for move in moves {
    add("  move {quoted(names[move.from].bytes)} from line {move.from + 1} to line {move.to + 1}\n")
  }

  add("  items to move: {moves.size} of {names.size}\n")
}
