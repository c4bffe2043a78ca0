// Why `sort_key` writes the key of a name's parts. There's a lemma for each thing that it can read.
part of order

// Whether `key` is that of the name's first `at` bytes, which leave no part half read. A sign is
// read with its number.
spec fn is_key_until(key: [u8], name: [u8], at: Int, reading: Reading) -> Bool {
  is_boundary(name, at, reading)
    and not is_sign_at(name, at - 1, reading)
    and key == key_of(parts_until(name, at, reading))
}

spec fn is_number_at(name: [u8], at: Int, reading: Reading) -> Bool {
  is_digit_at(name, at) or is_sign_at(name, at, reading) or is_leading_point_at(name, at, reading)
}

proof fn number_adds_its_key(name: [u8], start: Int, reading: Reading) {
  require starts_number(name, start, reading)

  claim is_boundary(name, number_end(name, start, reading), reading)
  claim key_of(parts_until(name, number_end(name, start, reading), reading))
    == key_of(parts_until(name, start, reading))
      + [reading.ranking['0']]
      + spelled_key(
        unpadded(name[start..digits_end(name, start)]),
        trimmed(number_at(name, start, reading).fraction),
        has_minus_before(name, start),
      )

  whole = name[start..digits_end(name, start)]
  padding_adds_nothing(whole)
  value_has_one_spelling(unpadded(whole))
}

proof fn gap_adds_its_key(name: [u8], start: Int, end: Int, reading: Reading) {
  require 0 <= start < end <= name.size
  require is_gap_at(name, start, reading), not continues_gap(name, start, reading)
  require every at in start + 1..end { continues_gap(name, at, reading) }

  claim key_of(parts_until(name, end, reading))
    == key_of(parts_until(name, start, reading))
      + if is_indent(name, start, end) {
        []
      } else {
        [reading.ranking[' '], gap_key(gap_at(name, start, end))]
      }
}

proof fn character_adds_its_key(name: [u8], at: Int, reading: Reading) {
  require 0 <= at < name.size, not is_digit_at(name, at), not is_gap_at(name, at, reading)

  claim key_of(parts_until(name, at + 1, reading))
    == key_of(parts_until(name, at, reading))
      + (if is_sign_at(name, at, reading) { [] } else { [reading.ranking[name[at]]] })
      + (if is_letter_at(name, at) and is_digit_at(name, at + 1) {
        [reading.ranking[' '], plain_gap]
      } else {
        []
      })
}
