// Why numbers with fractions have keys that go by their exact values. The signs decide, then the
// whole parts, and then the first decimal place that differs.
part of order

proof fn magnitudes_go_by_digits(a: Number, b: Number, at: Int, places: Int) {
  require at >= 0
  decreases places

  spec x = magnitude(a, places)
  spec y = magnitude(b, places)
  claim (x == y)
    == (a.whole == b.whole and every i in 0..places { decimal_place(a, i) == decimal_place(b, i) })
  claim if a.whole < b.whole { x < y }
  claim if a.whole == b.whole and every i in 0..at { decimal_place(a, i) == decimal_place(b, i) } {
    if at < places and decimal_place(a, at) < decimal_place(b, at) { x < y }
  }

  claim if a.whole == b.whole and a.decimals.is_prefix_of(b.decimals) { x <= y }

  if places > 0 { magnitudes_go_by_digits(a, b, at, places - 1) }
}

proof fn more_places_change_nothing(a: Number, b: Number, places: Int) {
  require places >= places_of(a, b)
  decreases places

  claim is_less(a, b) == (scaled(a, places) < scaled(b, places))

  if places > places_of(a, b) { more_places_change_nothing(a, b, places - 1) }
}

proof fn shortening_keeps_the_value(number: Number, places: Int) {
  decreases places

  claim magnitude(shortest(number), places) == magnitude(number, places)
  claim scaled(shortest(number), places) == scaled(number, places)

  if places > 0 { shortening_keeps_the_value(number, places - 1) }
}

proof fn shortening_keeps_the_order(a: Number, b: Number) {
  claim is_less(shortest(a), shortest(b)) == is_less(a, b)

  shortening_keeps_the_value(a, places_of(a, b))
  shortening_keeps_the_value(b, places_of(a, b))
  more_places_change_nothing(shortest(a), shortest(b), places_of(a, b))
}

spec fn is_shortest(number: Number) -> Bool {
  if number.decimals.size > 0 { return number.decimals[number.decimals.size - 1] != '0' }
  number.whole > 0 or not number.has_minus
}

proof fn shortest_numbers_are_told_apart(a: Number, b: Number) {
  require is_shortest(a), is_shortest(b)

  claim a == b or is_less(a, b) or is_less(b, a)

  magnitudes_go_by_digits(a, b, 0, places_of(a, b))
}

// Where the keys of two numbers first differ, if they have the same sign.
spec fn deciding_magnitude_byte(a: Number, b: Number) -> Int {
  if a.whole != b.whole { return deciding_byte(digits_of(a.whole), digits_of(b.whole)) }
  2 * digits_of(a.whole).size + 1 + shared_size(a.decimals, b.decimals, 0)
}

proof fn keys_go_by_magnitude(a: Number, b: Number) {
  require a.has_minus == b.has_minus
  require magnitude(a, places_of(a, b)) < magnitude(b, places_of(a, b))

  claim if a.has_minus {
    is_lower_at(value_key(b), value_key(a), deciding_magnitude_byte(a, b))
  } else {
    is_lower_at(value_key(a), value_key(b), deciding_magnitude_byte(a, b))
  }

  at = shared_size(a.decimals, b.decimals, 0)
  magnitudes_go_by_digits(b, a, at, places_of(a, b))
  if a.whole != b.whole {
    whole_keys_go_by_value(digits_of(a.whole), digits_of(b.whole))
  } else {
    // Either `a` has the lower digit there, or its fraction has ended.
    prove at < b.decimals.size and (at == a.decimals.size or a.decimals[at] < b.decimals[at])
  }
}

// Where the keys of two numbers first differ, if `a` is less.
spec fn deciding_value_byte(a: Number, b: Number) -> Int {
  if a.has_minus != b.has_minus { return 0 }
  if a.has_minus { deciding_magnitude_byte(b, a) } else { deciding_magnitude_byte(a, b) }
}

proof fn value_keys_go_by_value(a: Number, b: Number) {
  require is_less(a, b)

  claim is_lower_at(value_key(a), value_key(b), deciding_value_byte(a, b))

  if a.has_minus and b.has_minus { keys_go_by_magnitude(b, a) }
  if not a.has_minus and not b.has_minus { keys_go_by_magnitude(a, b) }
}
