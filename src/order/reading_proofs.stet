// Lemmas about reading a name as parts. Up to a boundary between parts, what follows can't change
// how a name reads, so names that start the same have the same first parts.
part of order

// Whether `at` is a position that isn't inside a number or a gap.
spec fn is_boundary(name: [u8], at: Int, reading: Reading) -> Bool {
  0 <= at <= name.size
    and not (is_digit_at(name, at - 1) and is_digit_at(name, at))
    and not is_point_at(name, at - 1, reading)
    and not is_inner_point_at(name, at, reading)
    and not continues_gap(name, at, reading)
}

proof fn number_is_one_part(name: [u8], start: Int, reading: Reading) {
  require starts_number(name, start, reading)

  claim is_boundary(name, number_end(name, start, reading), reading)
  claim parts_until(name, number_end(name, start, reading), reading)
    == parts_until(name, start, reading)
      + [Part { rank: reading.ranking['0'], number: shortest(number_at(name, start, reading)) }]
}

proof fn parts_only_grow(name: [u8], at: Int, end: Int, reading: Reading) {
  require is_boundary(name, at, reading), at <= end <= name.size
  decreases end

  claim parts_until(name, at, reading).is_prefix_of(parts_until(name, end, reading))

  if at < end {
    if is_digit_at(name, end - 1) {
      parts_only_grow(name, at, number_start(name, end, reading), reading)
    } else if is_gap_at(name, end - 1, reading) {
      parts_only_grow(name, at, gap_start(name, end, reading), reading)
    } else {
      parts_only_grow(name, at, end - 1, reading)
    }
  }
}

// Whether two names are the same up to `end`, and in whatever beyond it decides how that reads.
spec fn start_alike(a: [u8], b: [u8], end: Int, reading: Reading) -> Bool {
  is_boundary(a, end, reading)
    and is_boundary(b, end, reading)
    and (every at in 0..end { a[at] == b[at] })
    and (is_after_slash(a, end)
      or (starts_number(a, end, reading) == starts_number(b, end, reading)
        and is_letter_at(a, end) == is_letter_at(b, end)
        and is_joint_at(a, end) == is_joint_at(b, end)))
}

proof fn same_start_has_same_point(a: [u8], b: [u8], end: Int, at: Int, reading: Reading) {
  require start_alike(a, b, end, reading), at < end

  claim is_inner_point_at(a, at, reading) == is_inner_point_at(b, at, reading)
  claim is_leading_point_at(a, at, reading) == is_leading_point_at(b, at, reading)
}

proof fn same_start_has_same_gap(a: [u8], b: [u8], end: Int, at: Int, reading: Reading) {
  require start_alike(a, b, end, reading), at < end

  claim starts_number(a, at, reading) == starts_number(b, at, reading)
  claim is_gap_at(a, at, reading) == is_gap_at(b, at, reading)

  same_start_has_same_point(a, b, end, at - 1, reading)
}

proof fn same_start_has_same_gap_start(a: [u8], b: [u8], end: Int, at: Int, reading: Reading) {
  require start_alike(a, b, end, reading), at <= end
  decreases at

  claim gap_start(a, at, reading) == gap_start(b, at, reading)

  same_start_has_same_gap(a, b, end, at - 1, reading)
  if at > 0 { same_start_has_same_gap_start(a, b, end, at - 1, reading) }
}

proof fn shorter_start_is_alike(a: [u8], b: [u8], end: Int, at: Int, reading: Reading) {
  require start_alike(a, b, end, reading), is_boundary(a, at, reading), at < end

  claim start_alike(a, b, at, reading)

  same_start_has_same_point(a, b, end, at - 1, reading)
}

proof fn same_start_has_same_number(a: [u8], b: [u8], end: Int, reading: Reading) {
  require start_alike(a, b, end, reading), is_digit_at(a, end - 1)

  spec start = number_start(a, end, reading)
  claim number_start(b, end, reading) == start
  claim starts_number(a, start, reading) and starts_number(b, start, reading)
  claim number_at(a, start, reading) == number_at(b, start, reading)

  run = digits_start(a, end)
  prove digits_start(b, end) == run
  prove digits_end(a, run) == end and digits_end(b, run) == end
  same_start_has_same_point(a, b, end, run - 1, reading)
}

proof fn same_start_has_same_parts(a: [u8], b: [u8], end: Int, reading: Reading) {
  require start_alike(a, b, end, reading)
  decreases end

  claim parts_until(a, end, reading) == parts_until(b, end, reading)

  same_start_has_same_gap(a, b, end, end - 1, reading)
  if is_digit_at(a, end - 1) {
    start = number_start(a, end, reading)
    same_start_has_same_number(a, b, end, reading)
    shorter_start_is_alike(a, b, end, start, reading)
    same_start_has_same_parts(a, b, start, reading)
  } else if is_gap_at(a, end - 1, reading) {
    start = gap_start(a, end, reading)
    same_start_has_same_gap_start(a, b, end, end, reading)
    shorter_start_is_alike(a, b, end, start, reading)
    same_start_has_same_parts(a, b, start, reading)
  } else if end > 0 {
    shorter_start_is_alike(a, b, end, end - 1, reading)
    same_start_has_same_parts(a, b, end - 1, reading)
  }
}

proof fn a_space_is_always_read(word: [u8], name: [u8], start: Int, reading: Reading) {
  require is_letter_at(word, word.size - 1), is_digit_at(name, start)
  require name[..start] == word or name[..start] == word + [' ']

  claim parts_until(name, start, reading) == parts(word, reading) + [gap_part(:plain, reading)]
  claim starts_number(name, start, reading) and not has_minus_before(name, start)

  same_start_has_same_parts(word, name, word.size - 1, reading)
  if start > word.size {
    prove parts_until(name, word.size, reading) == parts(word, reading)
  }
}

proof fn only_points_change_parts(name: [u8], end: Int, reading: Reading) {
  require has_no_measurement(name, reading), 0 <= end <= name.size
  decreases end

  claim parts_until(name, end, reading)
    == parts_until(name, end, Reading { ..reading, options: Options { decimal: false } })

  if is_digit_at(name, end - 1) {
    only_points_change_parts(name, digits_start(name, end), reading)
  } else if is_gap_at(name, end - 1, reading) {
    only_points_change_parts(name, gap_start(name, end, reading), reading)
  } else if end > 0 {
    only_points_change_parts(name, end - 1, reading)
  }
}
