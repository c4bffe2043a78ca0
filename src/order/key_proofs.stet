// Why keys compare as their names' parts do. Lists that start with the same parts have keys that
// start the same, and a lower part has a key that's lower at the first byte where the two differ.
part of order

// Whether `at` is a position that isn't inside a number or a gap.
spec fn is_boundary(name: [u8], at: Int, reading: Reading) -> Bool {
  0 <= at <= name.size
    and not (is_digit_at(name, at - 1) and is_digit_at(name, at))
    and not is_point_at(name, at - 1, reading)
    and not is_inner_point_at(name, at, reading)
    and not continues_gap(name, at, reading)
}

proof fn number_is_one_part(name: [u8], start: Int, reading: Reading) {
  require starts_number(name, start, reading)

  claim is_boundary(name, number_end(name, start, reading), reading)
  claim parts_until(name, number_end(name, start, reading), reading)
    == parts_until(name, start, reading)
      + [Part { rank: reading.ranking['0'], number: shortest(number_at(name, start, reading)) }]
}

proof fn key_only_grows(list: [Part], count: Int) {
  require 0 <= count <= list.size
  decreases list.size

  claim key_of(list[..count]).is_prefix_of(key_of(list))

  if count < list.size { key_only_grows(list[..list.size - 1], count) }
}

proof fn keys_join(head: [Part], tail: [Part]) {
  decreases tail.size

  claim key_of(head + tail) == key_of(head) + key_of(tail)

  if tail.size > 0 { keys_join(head, tail[..tail.size - 1]) }
}

proof fn parts_only_grow(name: [u8], at: Int, end: Int, reading: Reading) {
  require is_boundary(name, at, reading), at <= end <= name.size
  decreases end

  claim parts_until(name, at, reading).is_prefix_of(parts_until(name, end, reading))

  if at < end {
    if is_digit_at(name, end - 1) {
      parts_only_grow(name, at, number_start(name, end, reading), reading)
    } else if is_gap_at(name, end - 1, reading) {
      parts_only_grow(name, at, gap_start(name, end, reading), reading)
    } else {
      parts_only_grow(name, at, end - 1, reading)
    }
  }
}

// Whether two names are the same up to `end`, and in whatever beyond it decides how that reads.
spec fn start_alike(a: [u8], b: [u8], end: Int, reading: Reading) -> Bool {
  is_boundary(a, end, reading)
    and is_boundary(b, end, reading)
    and (every at in 0..end { a[at] == b[at] })
    and (is_after_slash(a, end)
      or (starts_number(a, end, reading) == starts_number(b, end, reading)
        and is_letter_at(a, end) == is_letter_at(b, end)
        and is_joint_at(a, end) == is_joint_at(b, end)))
}

proof fn same_start_has_same_point(a: [u8], b: [u8], end: Int, at: Int, reading: Reading) {
  require start_alike(a, b, end, reading), at < end

  claim is_inner_point_at(a, at, reading) == is_inner_point_at(b, at, reading)
  claim is_leading_point_at(a, at, reading) == is_leading_point_at(b, at, reading)
}

proof fn same_start_has_same_gap(a: [u8], b: [u8], end: Int, at: Int, reading: Reading) {
  require start_alike(a, b, end, reading), at < end

  claim starts_number(a, at, reading) == starts_number(b, at, reading)
  claim is_gap_at(a, at, reading) == is_gap_at(b, at, reading)

  same_start_has_same_point(a, b, end, at - 1, reading)
}

proof fn same_start_has_same_gap_start(a: [u8], b: [u8], end: Int, at: Int, reading: Reading) {
  require start_alike(a, b, end, reading), at <= end
  decreases at

  claim gap_start(a, at, reading) == gap_start(b, at, reading)

  same_start_has_same_gap(a, b, end, at - 1, reading)
  if at > 0 { same_start_has_same_gap_start(a, b, end, at - 1, reading) }
}

proof fn shorter_start_is_alike(a: [u8], b: [u8], end: Int, at: Int, reading: Reading) {
  require start_alike(a, b, end, reading), is_boundary(a, at, reading), at < end

  claim start_alike(a, b, at, reading)

  same_start_has_same_point(a, b, end, at - 1, reading)
}

proof fn same_start_has_same_number(a: [u8], b: [u8], end: Int, reading: Reading) {
  require start_alike(a, b, end, reading), is_digit_at(a, end - 1)

  spec start = number_start(a, end, reading)
  claim number_start(b, end, reading) == start
  claim starts_number(a, start, reading) and starts_number(b, start, reading)
  claim number_at(a, start, reading) == number_at(b, start, reading)

  run = digits_start(a, end)
  prove digits_start(b, end) == run
  prove digits_stop(a, run) == end and digits_stop(b, run) == end
  same_start_has_same_point(a, b, end, run - 1, reading)
}

proof fn same_start_has_same_parts(a: [u8], b: [u8], end: Int, reading: Reading) {
  require start_alike(a, b, end, reading)
  decreases end

  claim parts_until(a, end, reading) == parts_until(b, end, reading)

  same_start_has_same_gap(a, b, end, end - 1, reading)
  if is_digit_at(a, end - 1) {
    start = number_start(a, end, reading)
    same_start_has_same_number(a, b, end, reading)
    shorter_start_is_alike(a, b, end, start, reading)
    same_start_has_same_parts(a, b, start, reading)
  } else if is_gap_at(a, end - 1, reading) {
    start = gap_start(a, end, reading)
    same_start_has_same_gap_start(a, b, end, end, reading)
    shorter_start_is_alike(a, b, end, start, reading)
    same_start_has_same_parts(a, b, start, reading)
  } else if end > 0 {
    shorter_start_is_alike(a, b, end, end - 1, reading)
    same_start_has_same_parts(a, b, end - 1, reading)
  }
}

proof fn a_space_is_always_read(word: [u8], name: [u8], start: Int, reading: Reading) {
  require is_letter_at(word, word.size - 1), is_digit_at(name, start)
  require name[..start] == word or name[..start] == word + [' ']

  claim parts_until(name, start, reading) == parts(word, reading) + [gap_part(:plain, reading)]
  claim starts_number(name, start, reading) and not has_minus_before(name, start)

  same_start_has_same_parts(word, name, word.size - 1, reading)
  if start > word.size {
    prove parts_until(name, word.size, reading) == parts(word, reading)
  }
}

// Whether two strings first differ at `at`, where `a` has the lower byte.
spec fn is_lower_at(a: [u8], b: [u8], at: Int) -> Bool {
  0 <= at < a.size and at < b.size and a[at] < b[at] and every i in 0..at { a[i] == b[i] }
}

spec fn shared_size(a: [u8], b: [u8], from: Int) -> Int {
  decreases a.size - from
  claim result >= from
    and every at in from..result { 0 <= at < a.size and at < b.size and a[at] == b[at] }
  claim not (0 <= result < a.size and result < b.size and a[result] == b[result])

  if 0 <= from < a.size and from < b.size and a[from] == b[from] {
    shared_size(a, b, from + 1)
  } else {
    from
  }
}

// Where the keys of two whole parts first differ.
spec fn deciding_byte(a: [u8], b: [u8]) -> Int {
  if a.size != b.size { min(a.size, b.size) } else { a.size + 1 + shared_size(a, b, 0) }
}

proof fn whole_keys_go_by_value(a: [u8], b: [u8]) {
  require is_unpadded(a), is_unpadded(b), value_of_digits(a, 10) < value_of_digits(b, 10)

  claim is_lower_at(whole_key(a, false), whole_key(b, false), deciding_byte(a, b))
  claim is_lower_at(whole_key(b, true), whole_key(a, true), deciding_byte(a, b))

  if b.size < a.size { shorter_is_less(b, a) }
  if a.size == b.size {
    at = shared_size(a, b, 0)
    if b[at] < a[at] { lower_digit_is_less(b, a, at) }
  }
}

proof fn lower_part_decides(head: [u8], a: [u8], b: [u8], at: Int, a_key: [u8], b_key: [u8]) {
  require is_lower_at(a, b, at), (head + a).is_prefix_of(a_key), (head + b).is_prefix_of(b_key)

  claim a_key.less(b_key)

  prove every i in 0..=head.size + at { a_key[i] == (head + a)[i] and b_key[i] == (head + b)[i] }
  prove a_key[..head.size + at] == b_key[..head.size + at]

  less_past(a_key, b_key, head.size + at)
}

proof fn keys_go_by_parts(a: [Part], b: [Part], at: Int) {
  require goes_first_at(a, b, at)

  claim key_of(a).less(key_of(b))

  head = key_of(b[..at])
  key_only_grows(b, at + 1)
  if at < a.size {
    key_only_grows(a, at + 1)
    if a[at].rank == b[at].rank and a[at].number is some(x) and b[at].number is some(y) {
      value_keys_go_by_value(x, y)
      lower_part_decides(
        head + [a[at].rank],
        value_key(x),
        value_key(y),
        deciding_value_byte(x, y),
        key_of(a),
        key_of(b),
      )
    } else {
      deciding = if a[at].rank == b[at].rank { 1 } else { 0 }
      lower_part_decides(head, part_key(a[at]), part_key(b[at]), deciding, key_of(a), key_of(b))
    }
  }
}

proof fn early_part_decides(a: [u8], a_end: Int, b: [u8], b_end: Int, reading: Reading) {
  require is_boundary(a, a_end, reading), is_boundary(b, b_end, reading)
  require parts_until(a, a_end, reading).size > 0
  require goes_first_at(
    parts_until(a, a_end, reading),
    parts_until(b, b_end, reading),
    parts_until(a, a_end, reading).size - 1,
  )

  claim key_of(parts(a, reading)).less(key_of(parts(b, reading)))

  parts_only_grow(a, a_end, a.size, reading)
  parts_only_grow(b, b_end, b.size, reading)  // What follows can't matter in either name.
  keys_go_by_parts(parts(a, reading), parts(b, reading), parts_until(a, a_end, reading).size - 1)
}

proof fn only_points_change_parts(name: [u8], end: Int, reading: Reading) {
  require has_no_measurement(name, reading), 0 <= end <= name.size
  decreases end

  claim parts_until(name, end, reading)
    == parts_until(name, end, Reading { ..reading, is_decimal: false })

  if is_digit_at(name, end - 1) {
    only_points_change_parts(name, digits_start(name, end), reading)
  } else if is_gap_at(name, end - 1, reading) {
    only_points_change_parts(name, gap_start(name, end, reading), reading)
  } else if end > 0 {
    only_points_change_parts(name, end - 1, reading)
  }
}

proof fn key_is_the_ranks(name: [u8], end: Int, reading: Reading) {
  require is_only_characters(name), 0 <= end <= name.size
  decreases end

  claim key_of(parts_until(name, end, reading)) == name[..end].map(byte => reading.ranking[byte])

  if end > 0 { key_is_the_ranks(name, end - 1, reading) }
}
