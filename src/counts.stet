// A list of counts that can be changed and added up in log n steps.

// `pairs` has the sum of the first two counts, of the next two, and so on.
pub type Counts { pub readonly values: List<Int>, pairs: Box<Counts>? }

pub fn Counts.new(take values: List<Int>) -> Counts {
  if values.size < 2 { return Counts { values, pairs: none } }
  sums = List.filled_by(values.size / 2, at => values[2 * at] + values[2 * at + 1])
  Counts { values, pairs: Box.of(Counts(sums)) }
}

pub fn Counts.add(edit self, at: Int, amount: Int) {
  require 0 <= at < @values.size

  @values[at] += amount
  if edit @pairs is some(pairs) and at / 2 < pairs.values.size { pairs.add(at / 2, amount) }
}

pub fn Counts.sum_before(self, end: Int) -> Int {
  require 0 <= end <= @values.size

  unpaired = if end % 2 == 1 { @values[end - 1] } else { 0 }
  if @pairs is some(pairs) { pairs.sum_before(end / 2) + unpaired } else { unpaired }
}
