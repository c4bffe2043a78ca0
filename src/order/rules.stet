// What the new order is, in terms that share nothing with its code. A name is read as a list of
// parts, and two names go by the first part in which they differ.
part of order

// A number, a gap or another character. A gap is a run of separators, which ends at any slash.
spec data Part { rank: u8, number: Number? = none, gap: Gap? = none }

// `fraction` is the digits after the point. A spec's Int has no limit, so a number is exact at any
// length.
spec data Number { has_minus: Bool, whole: Int, fraction: [u8] }
  where whole >= 0 and are_digits(fraction)

spec fn are_digits(bytes: [u8]) -> Bool {
  every at in 0..bytes.size { '0' <= bytes[at] <= '9' }
}

// The kinds of gap, from the lowest.
type Gap = folder | extension | plain

spec fn parts(name: [u8], reading: Reading) -> [Part] { parts_until(name, name.size, reading) }

// The parts that come from a name's first `end` bytes. A sign belongs to the number after it.
spec fn parts_until(name: [u8], end: Int, reading: Reading) -> [Part] {
  decreases end

  if not 0 < end <= name.size { return [] }
  if is_digit_at(name, end - 1) {
    start = number_start(name, end, reading)
    number = shortest(number_at(name, start, reading))
    return parts_until(name, start, reading) + [Part { rank: reading.ranking['0'], number }]
  }

  if is_gap_at(name, end - 1, reading) {
    // Spaces and tabs at the start, or after a slash, don't count. If the gap goes on, they don't
    // change its kind.
    start = gap_start(name, end, reading)
    if is_indent(name, start, end) { return parts_until(name, start, reading) }
    return parts_until(name, start, reading) + [gap_part(gap_at(name, start, end), reading)]
  }

  parts_until(name, end - 1, reading) + character_parts(name, end - 1, reading)
}

spec fn gap_part(gap: Gap, reading: Reading) -> Part { Part { rank: reading.ranking[' '], gap } }

spec fn gap_at(name: [u8], start: Int, end: Int) -> Gap {
  require 0 <= start < end <= name.size

  if name[end - 1] == '/' { return :folder }
  if name[end - 1] == '.' and is_letter_at(name, end) { :extension } else { :plain }
}

spec fn character_parts(name: [u8], at: Int, reading: Reading) -> [Part] {
  require 0 <= at < name.size

  if is_sign_at(name, at, reading) { return [] }

  // A number right after a letter reads as if a space stood before it.
  character = Part { rank: reading.ranking[name[at]] }
  if is_letter_at(name, at) and is_digit_at(name, at + 1) {
    [character, gap_part(:plain, reading)]
  } else {
    [character]
  }
}

spec fn is_digit_at(name: [u8], at: Int) -> Bool { 0 <= at < name.size and '0' <= name[at] <= '9' }

spec fn is_letter_at(name: [u8], at: Int) -> Bool {
  0 <= at < name.size and name[at] is 'A'..='Z' | 'a'..='z' | 128..=255
}

spec fn is_separator_at(name: [u8], at: Int) -> Bool {
  0 <= at < name.size and name[at] is ' ' | '\t' | '-' | '_' | '.' | '/'
}

spec fn is_after_slash(name: [u8], at: Int) -> Bool { 0 < at <= name.size and name[at - 1] == '/' }

spec fn sign_may_stand_at(name: [u8], at: Int) -> Bool {
  at == 0
    or (0 < at <= name.size and name[at - 1] is ' ' | '\t' | '_' | '(' | '[' | '=' | '/' | ',')
}

// Whether that's a sign, provided that a number follows it.
spec fn may_be_sign_at(name: [u8], at: Int) -> Bool {
  0 <= at < name.size and name[at] is '-' | '+' and sign_may_stand_at(name, at)
}

spec fn is_sign_at(name: [u8], at: Int, reading: Reading) -> Bool {
  may_be_sign_at(name, at) and starts_number(name, at + 1, reading)
}

spec fn is_gap_at(name: [u8], at: Int, reading: Reading) -> Bool {
  is_separator_at(name, at)
    and not is_sign_at(name, at, reading)
    and not is_leading_point_at(name, at, reading)
}

// Whether the byte there is in the same gap as the one before it.
spec fn continues_gap(name: [u8], at: Int, reading: Reading) -> Bool {
  is_gap_at(name, at - 1, reading) and is_gap_at(name, at, reading) and not is_after_slash(name, at)
}

spec fn is_indent(name: [u8], start: Int, end: Int) -> Bool {
  require 0 <= start <= end <= name.size

  (start == 0 or is_after_slash(name, start)) and every at in start..end { name[at] is ' ' | '\t' }
}

// Where the gap that ends at `end` begins.
spec fn gap_start(name: [u8], end: Int, reading: Reading) -> Int {
  decreases end
  claim result < end and (end <= 0 or result >= 0) and not continues_gap(name, result, reading)
  claim every at in result + 1..end { continues_gap(name, at, reading) }

  if continues_gap(name, end - 1, reading) { gap_start(name, end - 1, reading) } else { end - 1 }
}

// Where the digits that end at `end` begin.
spec fn digits_start(name: [u8], end: Int) -> Int {
  decreases end
  claim result <= end and (end < 0 or result >= 0) and not is_digit_at(name, result - 1)
  claim every at in result..end { is_digit_at(name, at) }

  if is_digit_at(name, end - 1) { digits_start(name, end - 1) } else { end }
}

// Where the digits that begin at `start` end.
spec fn digits_end(name: [u8], start: Int) -> Int {
  decreases name.size - start
  claim result >= start and (start > name.size or result <= name.size)
  claim not is_digit_at(name, result) and every at in start..result { is_digit_at(name, at) }

  if is_digit_at(name, start) { digits_end(name, start + 1) } else { start }
}

// Whether a point joins two runs of digits there.
spec fn is_joint_at(name: [u8], at: Int) -> Bool {
  is_digit_at(name, at - 1) and is_digit_at(name, at + 1) and name[at] == '.'
}

// Whether that's a decimal point, which it isn't if either run is joined to a third.
spec fn is_inner_point_at(name: [u8], at: Int, reading: Reading) -> Bool {
  reading.options.decimal
    and is_joint_at(name, at)
    and not is_joint_at(name, digits_start(name, at) - 1)
    and not is_joint_at(name, digits_end(name, at + 1))
}

// Whether there's a decimal point with no zero before it.
spec fn is_leading_point_at(name: [u8], at: Int, reading: Reading) -> Bool {
  reading.options.decimal
    and (sign_may_stand_at(name, at) or may_be_sign_at(name, at - 1))
    and is_digit_at(name, at + 1)
    and name[at] == '.'
    and not is_joint_at(name, digits_end(name, at + 1))
}

spec fn is_point_at(name: [u8], at: Int, reading: Reading) -> Bool {
  is_inner_point_at(name, at, reading) or is_leading_point_at(name, at, reading)
}

// Where the number that ends at `end` begins.
spec fn number_start(name: [u8], end: Int, reading: Reading) -> Int {
  start = digits_start(name, end)
  if is_point_at(name, start - 1, reading) { digits_start(name, start - 1) } else { start }
}

// Where the number that begins at `start` ends.
spec fn number_end(name: [u8], start: Int, reading: Reading) -> Int {
  end = digits_end(name, start)
  if is_point_at(name, end, reading) { digits_end(name, end + 1) } else { end }
}

spec fn starts_number(name: [u8], at: Int, reading: Reading) -> Bool {
  (is_digit_at(name, at) or is_leading_point_at(name, at, reading))
    and not is_digit_at(name, at - 1)
    and not is_point_at(name, at - 1, reading)
}

spec fn has_minus_before(name: [u8], start: Int) -> Bool {
  may_be_sign_at(name, start - 1) and name[start - 1] == '-'
}

spec fn number_at(name: [u8], start: Int, reading: Reading) -> Number {
  require 0 <= start <= name.size

  point = digits_end(name, start)
  end = number_end(name, start, reading)
  Number {
    has_minus: has_minus_before(name, start),
    whole: value_of_digits(name[start..point], 10),
    fraction: if point < end { name[point + 1..end] } else { [] },
  }
}

// Zeros at a number's end don't count, and nor does a minus before zero.
spec fn shortest(number: Number) -> Number {
  fraction = trimmed(number.fraction)
  is_zero = number.whole == 0 and fraction.size == 0
  Number { has_minus: number.has_minus and not is_zero, whole: number.whole, fraction }
}

spec fn trimmed(digits: [u8]) -> [u8] {
  decreases digits.size
  claim result.is_prefix_of(digits) and (result.size == 0 or result[result.size - 1] != '0')
  claim every at in result.size..digits.size { digits[at] == '0' }

  if digits.size > 0 and digits[digits.size - 1] == '0' {
    trimmed(digits[..digits.size - 1])
  } else {
    digits
  }
}

spec fn decimal_place(number: Number, at: Int) -> Int {
  if 0 <= at < number.fraction.size { Int(number.fraction[at]) - '0' } else { 0 }
}

// What a number is worth without its sign, once its point has moved `places` to the right.
spec fn magnitude(number: Number, places: Int) -> Int {
  decreases places
  claim result >= 0

  if places <= 0 { return number.whole }
  10 * magnitude(number, places - 1) + decimal_place(number, places - 1)
}

spec fn scaled(number: Number, places: Int) -> Int {
  if number.has_minus { -magnitude(number, places) } else { magnitude(number, places) }
}

// Moving both points this far leaves two whole numbers, so nothing is rounded.
spec fn places_of(a: Number, b: Number) -> Int { max(a.fraction.size, b.fraction.size) }

spec fn is_less(a: Number, b: Number) -> Bool {
  scaled(a, places_of(a, b)) < scaled(b, places_of(a, b))
}

spec fn is_lower_part(a: Part, b: Part) -> Bool {
  if a.rank != b.rank { return a.rank < b.rank }
  if a.number is some(x) and b.number is some(y) { return is_less(x, y) }
  a.number is none
    and b.number is none
    and a.gap is some(x)
    and b.gap is some(y)
    and Int(x) < Int(y)
}

// Whether two lists have the same first `at` parts, and then `a` ends or has the lower one.
spec fn goes_first_at(a: [Part], b: [Part], at: Int) -> Bool {
  0 <= at <= a.size
    and at < b.size
    and a[..at] == b[..at]
    and (at == a.size or is_lower_part(a[at], b[at]))
}
