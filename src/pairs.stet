// Asks the old code about every pair of different names in a list.
import ./legacy { CName, Ranking, Verdict }
import ./order { Name }

// Returns each name once, in the new order. The new verdict on a pair is then just their positions,
// and nothing that's reported about pairs depends on how the list was shuffled.
pub fn distinct_names(names: [Name]) -> List<CName> {
  claim every name in names { result.has(name.bytes) }
  claim every bytes in result {
    any name in names { name.bytes == bytes }
  }

  claim every ranking: Ranking {
    if every name in names { name.is_ranked_by(ranking) } {
      every second in 0..result.size {
        every first in 0..second { order.precedes(result[first], result[second], ranking) }
      }
    }
  }

  without_repeats(order.in_new_order(names)).map(name => name.bytes)
}

fn without_repeats(take sorted: List<Name>) -> List<Name> {
  proved require sorted.is_sorted()
  claim every name in old sorted { result.has(name) }
  claim every name in result { (old sorted).has(name) }
  claim every second in 0..result.size {
    every first in 0..second { result[first] < result[second] }
  }

  sorted.dedup()
  sorted
}

pub proof fn shuffling_changes_no_pair(names: [Name], shuffled: [Name]) {
  require is_permutation(shuffled, names)

  claim distinct_names(shuffled) == distinct_names(names)

  order.shuffling_changes_nothing(names, shuffled)
}

// Calls `visit` with each two positions, the lower first, and where the old code puts the first
// name relative to the second. It holds only one name's verdicts at a time.
pub fn each_verdict<E>(names: [CName], visit: fn(Size, Size, Verdict) fails E) {
  for first, name in names {
    for offset, verdict in legacy.verdicts(name, names[first + 1..]) {
      visit(first, first + 1 + offset, verdict)
    }
  }
}
