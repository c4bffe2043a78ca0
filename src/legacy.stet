// The old comparison, which is the C code in legacy/. legacy.c answers the port.

// A name that C can read whole. A zero byte would end the string early.
pub type CName = List<u8> where not it.has(0)

// Each byte's place in the order of characters. Bytes may share a place, as A and a do.
pub type Ranking = [u8; 256]

// Where a comparison puts one name relative to another.
pub type Verdict =
  | before
  | after
  | tie
  | contradictory  // The answer depends on which name is given first.

pub port Legacy {
  ranking() readonly -> Ranking

  // Returns two signs for each of `others`: that of compare(name, other), and then that of
  // compare(other, name).
  compare_both_ways(name: CName, others: [CName]) readonly -> List<i8>
    guarded claim result.size == 2 * others.size
}

table verdict_of(forward: i8, backward: i8) -> Verdict {
  -1 | 1  => :before
  1  | -1 => :after
  0  | 0  => :tie
  _  | _  => :contradictory
}

spec fn is_verdict(verdict: Verdict, forward: i8, backward: i8) -> Bool {
  (verdict == :before) == (forward == -1 and backward == 1)
    and (verdict == :after) == (forward == 1 and backward == -1)
    and (verdict == :tie) == (forward == 0 and backward == 0)
}

// Returns where the old code puts `name` relative to each of `others`.
pub fn verdicts(name: CName, others: [CName]) -> List<Verdict> {
  claim result.size == others.size
  claim Legacy.compare_both_ways.calls.size == 1
  claim any Legacy.compare_both_ways(asked, against) returned answer {
    asked == name
      and against == others
      and answer.size == 2 * others.size
      and every at in 0..others.size { is_verdict(result[at], answer[2 * at], answer[2 * at + 1]) }
  }

  signs = Legacy.compare_both_ways(name, others)
  List.filled_by(others.size, at => verdict_of(signs[2 * at], signs[2 * at + 1]))
}
