// Finds the triples that a comparison orders in a circle. Names are known by their positions.
part circles_proofs

import bitset { BitSet }
import ./legacy { CName, Verdict, answers, has_asked }
import ./show_limit { has_room, shown_count }

// first < second < third < first. `first` is the lowest position, so each circle has one spelling.
pub data Circle { first: Size, second: Size, third: Size }

pub type Verdicts {
  seconds: List<BitSet>,       // For each name, those at higher positions that it goes before.
  predecessors: List<BitSet>,  // For each name, all that go before it.
}
  claim @seconds.size == @predecessors.size
  claim every a in 0..@seconds.size {
    every b: Int {
      @seconds[a].has(b) == (a < b < @predecessors.size and @predecessors[b].has(a))
    }
  }

pub spec fn Verdicts.size(self) -> Int { @predecessors.size }

pub spec fn Verdicts.goes_before(self, a: Int, b: Int) -> Bool {
  0 <= a < @size() and 0 <= b < @size() and @predecessors[b].has(a)
}

fn Verdicts.new(size: Size) -> Verdicts {
  Verdicts { seconds: List.filled(size, BitSet()), predecessors: List.filled(size, BitSet()) }
}

// Records where the name at `low` goes relative to the one at `high`.
fn Verdicts.record(edit self, low: Size, high: Size, verdict: Verdict) {
  require low < high < @seconds.size
  claim @size() == (old self).size()
  claim every a in 0..@size() {
    every b in 0..@size() {
      @goes_before(a, b)
        == ((old self).goes_before(a, b)
          or (verdict == :before and a == low and b == high)
          or (verdict == :after and a == high and b == low))
    }
  }

  match verdict {
    :before => {
      @seconds[low].add(high)
      @predecessors[high].add(low)
    }
    :after => { @predecessors[low].add(high) }
    :tie | :contradictory => {}
  }
}

spec fn is_answered_before(rows: [List<Verdict>], a: Int, b: Int) -> Bool {
  if a < b { has_verdict(rows, a, b, :before) } else { has_verdict(rows, b, a, :after) }
}

spec fn has_verdict(rows: [List<Verdict>], low: Int, high: Int, verdict: Verdict) -> Bool {
  0 <= low < rows.size
    and 0 <= high - low - 1 < rows[low].size
    and rows[low][high - low - 1] == verdict
}

// Whether it has just what those answers say.
spec fn Verdicts.holds(self, rows: [List<Verdict>]) -> Bool {
  every a in 0..@size() {
    every b in 0..@size() { @goes_before(a, b) == is_answered_before(rows, a, b) }
  }
}

// Asks the old code about every pair.
pub fn old_verdicts(names: [CName]) -> Verdicts {
  claim has_asked(names, names.size)
  claim result.size() == names.size and result.holds(answers())

  var verdicts = Verdicts(names.size)
  for low, name in names {
    invariant has_asked(names, low)
    invariant verdicts.size() == names.size and verdicts.holds(answers())

    spec earlier = answers()
    row = legacy.verdicts(name, names[low + 1..])
    prove answers() == earlier + [row]
    for offset, verdict in row {
      invariant verdicts.size() == names.size and verdicts.holds(earlier + [row[..offset]])

      verdicts.record(low, low + 1 + offset, verdict)
    }
  }

  verdicts
}

spec fn Verdicts.is_circle(self, first: Int, second: Int, third: Int) -> Bool {
  first < second
    and first < third
    and @goes_before(first, second)
    and @goes_before(second, third)
    and @goes_before(third, first)
}

// Every circle, by its first position, then its third and then its second.
spec fn Verdicts.circles(self) -> [(Int, Int, Int)] { @circles_until(@size()) }

// That list has each circle once, and nothing else.
pub proof fn circles_are_exact(verdicts: Verdicts, first: Int, second: Int, third: Int) {
  claim verdicts.circles().count_of((first, second, third))
    == Int(verdicts.is_circle(first, second, third))

  exact_until(verdicts, verdicts.size(), first, second, third)
}

// Whether the library's `count_shared` gives the right counts, which no proof can see.
spec fn Verdicts.are_counts_right(self) -> Bool {
  every first in 0..@size() {
    every third in 0..@size() {
      @seconds[first].count_shared(@predecessors[third]) == @seconds_before(first, third).size
    }
  }
}

// Visits every circle, or just the first `limit`, and returns how many there are in all. Past the
// limit, it counts 64 triples at a time.
pub fn Verdicts.find_circles<E>(self, limit: Size?, visit: fn(Circle) fails E) -> Int {
  // The visits go down the list of circles, and stop only at its end or at the limit.
  claim before show(circle) {
    @circles().get(show.calls.size) == (Int(circle.first), Int(circle.second), Int(circle.third))
  }

  claim if succeeds { show.calls.size == shown_count(@circles().size, limit) }

  // The count is exact up to the limit. Beyond that, it's as right as the library's.
  claim if succeeds {
    shown_count(result, limit) == shown_count(@circles().size, limit)
  }

  claim if succeeds and @are_counts_right() { result == @circles().size }

  var total = 0
  for first, seconds in @seconds {
    // Every circle that starts at a lower position has been counted.
    invariant @is_tally(total, @circles_until(first).size, limit)
    invariant show.calls.size == shown_count(total, limit)

    for third in first + 1..@seconds.size {
      invariant @is_tally(
        total,
        @circles_until(first).size + @circles_from(first, third).size,
        limit,
      )
      invariant show.calls.size == shown_count(total, limit)

      if not @predecessors[first].has(third) { continue }
      if not has_room(total, limit) {
        total += seconds.count_shared(@predecessors[third])
        continue
      }

      spec start = total
      proof closing_circles_come_next(self, first, third)
      for at, second in @shared_seconds(first, third) {
        invariant total == start + at and show.calls.size == shown_count(total, limit)

        if has_room(total, limit) { show(Circle { first, second, third }, visit) }
        total += 1
      }
    }
  }

  total
}

// The names at higher positions than `first` that go after it and before `third`.
fn Verdicts.shared_seconds(self, first: Size, third: Size) -> List<Size> {
  require first < @seconds.size, third < @seconds.size
  claim result.map(second => Int(second)) == @seconds_before(first, third)

  if not @seconds[first].has_any(@predecessors[third]) { return [] }

  var between = copy @seconds[first]
  between.retain_all(@predecessors[third])
  shared = between.list()
  proof listed_seconds(self, first, third, @size(), shared)
  shared
}

// A claim can't name a callback's calls, so they all go through this.
fn show<E>(circle: Circle, visit: fn(Circle) fails E) { visit(circle) }
