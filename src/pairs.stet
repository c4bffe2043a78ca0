// Asks the old code about every pair of different names in a list.
import ./legacy { CName, Verdict }
import ./order { Name }

// Returns each name once, in the new order. The new verdict on a pair is then just their positions,
// and nothing that's reported about pairs depends on how the list was shuffled.
pub fn distinct_names(names: [Name]) -> List<CName> {
  var sorted = order.in_new_order(names)
  sorted.dedup()
  sorted.map(name => name.bytes)
}

// Calls `visit` with each two positions, the lower first, and where the old code puts the first
// name relative to the second. It holds only one name's verdicts at a time.
pub fn each_verdict<E>(names: [CName], visit: fn(Size, Size, Verdict) fails E) {
  for first, name in names {
    for offset, verdict in legacy.verdicts(name, names[first + 1..]) {
      visit(first, first + 1 + offset, verdict)
    }
  }
}
