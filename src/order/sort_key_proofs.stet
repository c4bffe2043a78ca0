// Why `sort_key` writes the key of a name's parts. Of all that it reads, only a number needs a
// lemma.
part of order

// Whether `key` is that of the name's first `at` bytes, which leave no part half read. A sign is
// read with its number.
spec fn is_key_until(key: [u8], name: [u8], at: Int, reading: Reading) -> Bool {
  is_boundary(name, at, reading)
    and not is_sign_at(name, at - 1, reading)
    and key == key_of(parts_until(name, at, reading))
}

spec fn is_number_at(name: [u8], at: Int, reading: Reading) -> Bool {
  is_digit_at(name, at) or is_sign_at(name, at, reading) or is_leading_point_at(name, at, reading)
}

proof fn number_adds_its_key(name: [u8], start: Int, reading: Reading) {
  require starts_number(name, start, reading)

  claim is_boundary(name, number_end(name, start, reading), reading)
  claim key_of(parts_until(name, number_end(name, start, reading), reading))
    == key_of(parts_until(name, start, reading))
      + [reading.ranking['0']]
      + spelled_key(
        unpadded(name[start..digits_end(name, start)]),
        trimmed(number_at(name, start, reading).fraction),
        has_minus_before(name, start),
      )

  whole = name[start..digits_end(name, start)]
  padding_adds_nothing(whole)
  value_has_one_spelling(unpadded(whole))
}
