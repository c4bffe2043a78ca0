// Finds the triples that a comparison orders in a circle. Names are known by their positions.
import bitset { BitSet }
import ./legacy { Verdict }

// first < second < third < first. `first` is the lowest position, so each circle has one spelling.
pub data Circle { first: Size, second: Size, third: Size }

pub type Verdicts {
  seconds: List<BitSet>,       // For each name, those at higher positions that it goes before.
  predecessors: List<BitSet>,  // For each name, all that go before it.
}

pub fn Verdicts.new(size: Size) -> Verdicts {
  Verdicts { seconds: List.filled(size, BitSet()), predecessors: List.filled(size, BitSet()) }
}

// Records where the name at `low` goes relative to the one at `high`.
pub fn Verdicts.record(edit self, low: Size, high: Size, verdict: Verdict) {
  require low < high < @seconds.size

  match verdict {
    :before => {
      @seconds[low].add(high)
      @predecessors[high].add(low)
    }
    :after => { @predecessors[low].add(high) }
    :tie | :contradictory => {}
  }
}

// Visits every circle, or just the first `limit`, and returns how many there are in all. Past the
// limit, it counts 64 triples at a time.
pub fn Verdicts.find_circles<E>(self, limit: Size?, visit: fn(Circle) fails E) -> Int {
  var total = 0
  for first, seconds in @seconds {
    for third in @predecessors[first].iter_from(first + 1) {
      count = seconds.count_shared(@predecessors[third])
      wanted = if limit is some(most) { min(count, most - total) } else { count }
      if wanted > 0 {
        var between = copy seconds
        between.retain_all(@predecessors[third])
        for second in between.list()[..wanted] { visit(Circle { first, second, third }) }
      }

      total += count
    }
  }

  total
}
