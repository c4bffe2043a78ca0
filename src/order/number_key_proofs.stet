// Why the keys of numbers go by their exact values. The signs decide, then the whole parts, and
// then the first decimal place that differs.
part of order

// Where the keys of two whole parts first differ.
spec fn deciding_byte(a: [u8], b: [u8]) -> Int {
  if a.size != b.size { min(a.size, b.size) } else { a.size + 1 + shared_size(a, b, 0) }
}

proof fn whole_keys_go_by_value(a: [u8], b: [u8]) {
  require is_unpadded(a), is_unpadded(b), value_of_digits(a, 10) < value_of_digits(b, 10)

  claim is_lower_at(whole_key(a, false), whole_key(b, false), deciding_byte(a, b))
  claim is_lower_at(whole_key(b, true), whole_key(a, true), deciding_byte(a, b))

  if b.size < a.size { shorter_is_less(b, a) }
  if a.size == b.size {
    at = shared_size(a, b, 0)
    if b[at] < a[at] { lower_digit_is_less(b, a, at) }
  }
}

// Where the keys of two numbers first differ, if they have the same sign.
spec fn deciding_magnitude_byte(a: Number, b: Number) -> Int {
  if a.whole != b.whole { return deciding_byte(digits_of(a.whole), digits_of(b.whole)) }
  2 * digits_of(a.whole).size + 1 + shared_size(a.fraction, b.fraction, 0)
}

proof fn keys_go_by_magnitude(a: Number, b: Number) {
  require a.has_minus == b.has_minus
  require magnitude(a, places_of(a, b)) < magnitude(b, places_of(a, b))

  claim if a.has_minus {
    is_lower_at(value_key(b), value_key(a), deciding_magnitude_byte(a, b))
  } else {
    is_lower_at(value_key(a), value_key(b), deciding_magnitude_byte(a, b))
  }

  at = shared_size(a.fraction, b.fraction, 0)
  magnitudes_go_by_digits(b, a, at, places_of(a, b))
  if a.whole != b.whole {
    whole_keys_go_by_value(digits_of(a.whole), digits_of(b.whole))
  } else {
    // Either `a` has the lower digit there, or its fraction has ended.
    prove at < b.fraction.size and (at == a.fraction.size or a.fraction[at] < b.fraction[at])
  }
}

// Where the keys of two numbers first differ, if `a` is less.
spec fn deciding_value_byte(a: Number, b: Number) -> Int {
  if a.has_minus != b.has_minus { return 0 }
  if a.has_minus { deciding_magnitude_byte(b, a) } else { deciding_magnitude_byte(a, b) }
}

proof fn value_keys_go_by_value(a: Number, b: Number) {
  require is_less(a, b)

  claim is_lower_at(value_key(a), value_key(b), deciding_value_byte(a, b))

  if a.has_minus and b.has_minus { keys_go_by_magnitude(b, a) }
  if not a.has_minus and not b.has_minus { keys_go_by_magnitude(a, b) }
}
