// The old comparison, which is the C code in legacy/. legacy.c answers the port.

// A name that C can read whole. A zero byte would end the string early.
pub type CName = List<u8> where not it.has(0)

// Each byte's place in the order of characters. Bytes may share a place, as A and a do.
pub type Ranking = [u8; 256]

// Where a comparison puts one name relative to another.
pub type Verdict =
  | before
  | after
  | tie
  | contradictory  // The answer depends on which name is given first.

pub port Legacy {
  ranking() readonly -> Ranking

  // Returns two signs for each of `others`: that of compare(name, other), and then that of
  // compare(other, name).
  compare_both_ways(name: CName, others: [CName]) readonly -> List<i8>
    guarded claim result.size == 2 * others.size
}

table verdict_of(forward: i8, backward: i8) -> Verdict {
  -1 | 1  => :before
  1  | -1 => :after
  0  | 0  => :tie
  _  | _  => :contradictory
}

// Returns where the old code puts `name` relative to each of `others`.
pub fn verdicts(name: CName, others: [CName]) -> List<Verdict> {
  claim result.size == others.size
  claim Legacy.compare_both_ways.calls is [call]
    and call.args.name == name
    and call.args.others == others
    and call.result is some(answer)
    and result == meaning(answer)

  signs = Legacy.compare_both_ways(name, others)
  List.filled_by(others.size, at => verdict_of(signs[2 * at], signs[2 * at + 1]))
}

spec fn meaning(signs: [i8]) -> [Verdict] {
  range_list(0, signs.size / 2).map(at => {
    forward = signs[2 * at]
    if forward != -signs[2 * at + 1] or forward is not -1..=1 { return Verdict.contradictory }
    if forward < 0 { :before } else if forward > 0 { :after } else { :tie }
  })
}

// What the C code has answered so far, with a row for each time that it was asked.
pub spec fn answers() -> [List<Verdict>] {
  Legacy.compare_both_ways.calls.map(call => meaning(call.result else []))
}

// Whether it has been asked about each of the first `count` names in turn, against all the later
// ones. Its verdict on the names at `low` and `high` is then `answers()[low][high - low - 1]`.
pub spec fn has_asked(names: [CName], count: Int) -> Bool {
  calls = Legacy.compare_both_ways.calls
  calls.size == count and count <= names.size and every low in 0..count {
    calls[low].args.name == names[low]
      and calls[low].args.others == names[low + 1..]
      and answers()[low].size == names.size - low - 1
  }
}
