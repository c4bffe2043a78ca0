// Why the search meets each circle once. These lists grow as its loops do.
part of circles

// The circles whose first position is below `end`.
spec fn Verdicts.circles_until(self, end: Int) -> [(Int, Int, Int)] {
  decreases end

  if end <= 0 { [] } else { @circles_until(end - 1) + @circles_from(end - 1, @size()) }
}

// The circles that start at `first`, and whose third position is below `end`.
spec fn Verdicts.circles_from(self, first: Int, end: Int) -> [(Int, Int, Int)] {
  decreases end - first

  if end <= first + 1 {
    []
  } else {
    @circles_from(first, end - 1) + @circles_closed_by(first, end - 1)
  }
}

spec fn Verdicts.circles_closed_by(self, first: Int, third: Int) -> [(Int, Int, Int)] {
  if not @goes_before(third, first) { return [] }
  @seconds_before(first, third).map(second => (first, second, third))
}

spec fn Verdicts.seconds_before(self, first: Int, third: Int) -> [Int] {
  @seconds_until(first, third, @size())
}

spec fn Verdicts.is_between(self, first: Int, second: Int, third: Int) -> Bool {
  first < second and @goes_before(first, second) and @goes_before(second, third)
}

spec fn Verdicts.seconds_until(self, first: Int, third: Int, end: Int) -> [Int] {
  decreases end
  claim every second in result { second < end and @is_between(first, second, third) }

  if end <= 0 { return [] }
  earlier = @seconds_until(first, third, end - 1)
  if @is_between(first, end - 1, third) { earlier + [end - 1] } else { earlier }
}

proof fn listed_seconds(verdicts: Verdicts, first: Int, third: Int, end: Int, listed: [Size]) {
  require every second in listed { second < end and verdicts.is_between(first, second, third) }
  require every second in 0..end {
    if verdicts.is_between(first, second, third) {
      any item in listed { item == second }
    }
  }

  require every j in 0..listed.size {
    every i in 0..j { listed[i] < listed[j] }
  }

  decreases end

  claim listed.map(second => Int(second)) == verdicts.seconds_until(first, third, end)

  if end > 0 {
    if verdicts.is_between(first, end - 1, third) {
      listed_seconds(verdicts, first, third, end - 1, listed[..listed.size - 1])
    } else {
      listed_seconds(verdicts, first, third, end - 1, listed)
    }
  }
}

// Whether `total` counts `found` circles. Past the limit, that depends on the library's counts.
spec fn Verdicts.is_tally(self, total: Int, found: Int, limit: Size?) -> Bool {
  shown_count(total, limit) == shown_count(found, limit)
    and (not @are_counts_right() or total == found)
}

proof fn thirds_only_add(verdicts: Verdicts, first: Int, at: Int, end: Int) {
  require at <= end
  decreases end - at

  claim verdicts.circles_from(first, at).is_prefix_of(verdicts.circles_from(first, end))

  if at < end { thirds_only_add(verdicts, first, at, end - 1) }
}

proof fn firsts_only_add(verdicts: Verdicts, at: Int, end: Int) {
  require at <= end
  decreases end - at

  claim verdicts.circles_until(at).is_prefix_of(verdicts.circles_until(end))

  if at < end { firsts_only_add(verdicts, at, end - 1) }
}

proof fn closing_circles_come_next(verdicts: Verdicts, first: Int, third: Int) {
  require 0 <= first < third < verdicts.size(), verdicts.goes_before(third, first)

  claim every at, second in verdicts.seconds_before(first, third) {
    verdicts.circles()
        .get(verdicts.circles_until(first).size + verdicts.circles_from(first, third).size + at)
      == (first, second, third)
  }

  thirds_only_add(verdicts, first, third + 1, verdicts.size())
  firsts_only_add(verdicts, first + 1, verdicts.size())
}

proof fn exact_until(verdicts: Verdicts, end: Int, first: Int, second: Int, third: Int) {
  decreases end

  claim verdicts.circles_until(end).count_of((first, second, third))
    == Int(first < end and verdicts.is_circle(first, second, third))

  if end > 0 {
    exact_until(verdicts, end - 1, first, second, third)
    exact_from(verdicts, end - 1, verdicts.size(), first, second, third)
  }
}

proof fn exact_from(verdicts: Verdicts, start: Int, end: Int, first: Int, second: Int, third: Int) {
  decreases end - start

  claim verdicts.circles_from(start, end).count_of((first, second, third))
    == Int(first == start and third < end and verdicts.is_circle(first, second, third))

  if end > start + 1 {
    exact_from(verdicts, start, end - 1, first, second, third)
    exact_seconds(verdicts, start, end - 1, verdicts.size(), (first, second, third))
  }
}

proof fn exact_seconds(
  verdicts: Verdicts,
  start: Int,
  last: Int,
  end: Int,
  circle: (Int, Int, Int),
) {
  decreases end

  claim verdicts.seconds_until(start, last, end)
      .map(second => (start, second, last))
      .count_of(circle)
    == Int(
      circle.0 == start
        and circle.2 == last
        and circle.1 < end
        and verdicts.is_between(start, circle.1, last)
    )

  if end > 0 { exact_seconds(verdicts, start, last, end - 1, circle) }
}
