// Lemmas about a Number's exact value. Its shortest form keeps that value, and no two shortest
// forms share one.
part of order

proof fn magnitudes_go_by_digits(a: Number, b: Number, at: Int, places: Int) {
  require at >= 0
  decreases places

  spec x = magnitude(a, places)
  spec y = magnitude(b, places)
  claim (x == y)
    == (a.whole == b.whole and every i in 0..places { decimal_place(a, i) == decimal_place(b, i) })
  claim if a.whole < b.whole { x < y }
  claim if a.whole == b.whole and every i in 0..at { decimal_place(a, i) == decimal_place(b, i) } {
    if at < places and decimal_place(a, at) < decimal_place(b, at) { x < y }
  }

  claim if a.whole == b.whole and a.fraction.is_prefix_of(b.fraction) { x <= y }

  if places > 0 { magnitudes_go_by_digits(a, b, at, places - 1) }
}

proof fn more_places_change_nothing(a: Number, b: Number, places: Int) {
  require places >= places_of(a, b)
  decreases places

  claim is_less(a, b) == (scaled(a, places) < scaled(b, places))

  if places > places_of(a, b) { more_places_change_nothing(a, b, places - 1) }
}

proof fn shortening_keeps_the_value(number: Number, places: Int) {
  decreases places

  claim magnitude(shortest(number), places) == magnitude(number, places)
  claim scaled(shortest(number), places) == scaled(number, places)

  if places > 0 { shortening_keeps_the_value(number, places - 1) }
}

proof fn shortening_keeps_the_order(a: Number, b: Number) {
  claim is_less(shortest(a), shortest(b)) == is_less(a, b)

  shortening_keeps_the_value(a, places_of(a, b))
  shortening_keeps_the_value(b, places_of(a, b))
  more_places_change_nothing(shortest(a), shortest(b), places_of(a, b))
}

spec fn is_shortest(number: Number) -> Bool {
  if number.fraction.size > 0 { return number.fraction[number.fraction.size - 1] != '0' }
  number.whole > 0 or not number.has_minus
}

proof fn shortest_numbers_are_told_apart(a: Number, b: Number) {
  require is_shortest(a), is_shortest(b)

  claim a == b or is_less(a, b) or is_less(b, a)

  magnitudes_go_by_digits(a, b, 0, places_of(a, b))
}
