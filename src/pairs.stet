// Asks the old code about every pair of different names in a list.
import ./legacy { CName, Verdict, answers, has_asked }
import ./show_limit { has_room, shown_count }
import ./order { Name, Reading }

// Returns each name once, in the new order. The new verdict on a pair is then just their positions,
// and nothing that's reported about pairs depends on how the list was shuffled.
pub fn distinct_names(names: [Name]) -> List<CName> {
  claim every name in names { result.has(name.bytes) }
  claim every bytes in result {
    any name in names { name.bytes == bytes }
  }

  claim every reading: Reading {
    if every name in names { name.is_read_by(reading) } {
      every second in 0..result.size {
        every first in 0..second { order.precedes(result[first], result[second], reading) }
      }
    }
  }

  without_repeats(order.in_new_order(names)).map(name => name.bytes)
}

fn without_repeats(take sorted: List<Name>) -> List<Name> {
  proved require sorted.is_sorted()
  claim every name in old sorted { result.has(name) }
  claim every name in result { (old sorted).has(name) }
  claim every second in 0..result.size {
    every first in 0..second { result[first] < result[second] }
  }

  sorted.dedup()
  sorted
}

pub proof fn shuffling_changes_no_pair(names: [Name], shuffled: [Name]) {
  require is_permutation(shuffled, names)

  claim distinct_names(shuffled) == distinct_names(names)

  order.shuffling_changes_nothing(names, shuffled)
}

// The new order puts `first` before `second`, and the old code doesn't.
pub data Difference { first: Size, second: Size, verdict: Verdict }

// Every such pair, by its first position and then its second.
spec fn differences(rows: [List<Verdict>]) -> [(Int, Int, Verdict)] {
  decreases rows.size

  row = rows.last() else return []
  differences(rows[..rows.size - 1]) + differences_in_row(rows.size - 1, row)
}

spec fn differences_in_row(first: Int, row: [Verdict]) -> [(Int, Int, Verdict)] {
  decreases row.size

  verdict = row.last() else return []
  earlier = differences_in_row(first, row[..row.size - 1])
  if verdict == :before { earlier } else { earlier + [(first, first + row.size, verdict)] }
}

// That list has each pair that the old code doesn't put in the new order, once, and nothing else.
pub proof fn differences_are_exact(
  rows: [List<Verdict>],
  first: Int,
  second: Int,
  verdict: Verdict,
) {
  decreases rows.size

  claim differences(rows).count_of((first, second, verdict)) == Int(
    verdict != :before and 0 <= first < rows.size and rows[first].get(second - first - 1) == verdict
  )

  if rows.last() is some(row) {
    differences_are_exact(rows[..rows.size - 1], first, second, verdict)
    row_is_exact(rows.size - 1, row, first, second, verdict)
  }
}

spec fn is_difference_number(index: Int, pair: Difference, rows: [List<Verdict>]) -> Bool {
  differences(rows).get(index) == (Int(pair.first), Int(pair.second), pair.verdict)
}

// Visits every pair on which the orders differ, or just the first `limit`, and returns how many
// there are in all. It holds only one name's verdicts at a time.
pub fn find_differences<E>(names: [CName], limit: Size?, visit: fn(Difference) fails E) -> Int {
  claim if succeeds { has_asked(names, names.size) }

  // The visits go down the list of differences, and stop only at its end or at the limit.
  claim before show(pair) { is_difference_number(show.calls.size, pair, answers()) }
  claim if succeeds { show.calls.size == shown_count(result, limit) }
  claim if succeeds { result == differences(answers()).size }

  var total = 0
  for first, name in names {
    invariant has_asked(names, first)
    invariant total == differences(answers()).size
    invariant show.calls.size == shown_count(total, limit)

    spec earlier = differences(answers())
    row = legacy.verdicts(name, names[first + 1..])
    prove differences(answers()) == earlier + differences_in_row(first, row)
    for offset, verdict in row {
      invariant total == earlier.size + differences_in_row(first, row[..offset]).size
      invariant show.calls.size == shown_count(total, limit)

      proof row_only_grows(first, row, offset + 1)
      if verdict != :before {
        if has_room(total, limit) {
          show(Difference { first, second: first + 1 + offset, verdict }, visit)
        }

        total += 1
      }
    }
  }

  total
}

// A claim can't name a callback's calls, so they all go through this.
fn show<E>(difference: Difference, visit: fn(Difference) fails E) { visit(difference) }

proof fn row_only_grows(first: Int, row: [Verdict], count: Int) {
  require 0 <= count <= row.size
  decreases row.size

  claim differences_in_row(first, row[..count]).is_prefix_of(differences_in_row(first, row))

  if count < row.size { row_only_grows(first, row[..row.size - 1], count) }
}

proof fn row_is_exact(at: Int, row: [Verdict], first: Int, second: Int, verdict: Verdict) {
  decreases row.size

  claim differences_in_row(at, row).count_of((first, second, verdict))
    == Int(verdict != :before and first == at and row.get(second - first - 1) == verdict)

  if row.size > 0 {
    row_is_exact(at, row[..row.size - 1], first, second, verdict)
  }
}
