// A list of counts that can be changed and added up in log n steps.

// `pairs` has the sum of the first two counts, of the next two, and so on.
pub type Counts { pub readonly values: List<Int>, pairs: Box<Counts>? }
  claim if @pairs is some(pairs) { are_pair_sums(pairs.values, @values) } else { @values.size < 2 }

spec fn are_pair_sums(sums: [Int], values: [Int]) -> Bool {
  sums.size == values.size / 2
    and every at in 0..sums.size { sums[at] == values[2 * at] + values[2 * at + 1] }
}

pub fn Counts.new(take values: List<Int>) -> Counts {
  claim result.values == old values

  if values.size < 2 { return Counts { values, pairs: none } }
  sums = List.filled_by(values.size / 2, at => values[2 * at] + values[2 * at + 1])
  Counts { values, pairs: Box.of(Counts(sums)) }
}

pub fn Counts.add(edit self, at: Int, amount: Int) {
  require 0 <= at < @values.size
  claim @values == (old @values).with_item_at(at, (old @values)[at] + amount)

  @values[at] += amount
  if edit @pairs is some(pairs) and at / 2 < pairs.values.size { pairs.add(at / 2, amount) }
}

pub fn Counts.sum_before(self, end: Int) -> Int {
  require 0 <= end <= @values.size
  claim result == @values[..end].sum()

  proof if @pairs is some(pairs) { pairs_add_up(pairs.values, @values, end / 2) }
  unpaired = if end % 2 == 1 { @values[end - 1] } else { 0 }
  if @pairs is some(pairs) { pairs.sum_before(end / 2) + unpaired } else { unpaired }
}

proof fn pairs_add_up(sums: [Int], values: [Int], count: Int) {
  require are_pair_sums(sums, values), 0 <= count <= sums.size
  decreases count

  claim sums[..count].sum() == values[..2 * count].sum()

  if count > 0 { pairs_add_up(sums, values, count - 1) }
}
