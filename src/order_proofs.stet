// Why numbers go by value. Two names that are the same up to a number have keys that are the same
// up to its part, and the lower number's part is lower at the first byte where they differ.
part of order

spec fn is_digit_at(name: [u8], at: Int) -> Bool { 0 <= at < name.size and '0' <= name[at] <= '9' }

spec fn are_digits(bytes: [u8]) -> Bool {
  every at in 0..bytes.size { '0' <= bytes[at] <= '9' }
}

spec fn is_unpadded(digits: [u8]) -> Bool {
  are_digits(digits) and (digits.size == 0 or digits[0] != '0')
}

// Whether `at` is a position that isn't inside a run of digits.
spec fn is_boundary(name: [u8], at: Int) -> Bool {
  0 <= at <= name.size and not (is_digit_at(name, at - 1) and is_digit_at(name, at))
}

// Where the digits that end at `end` begin.
spec fn digits_start(name: [u8], end: Int) -> Int {
  decreases end
  claim result <= end and (end < 0 or result >= 0) and not is_digit_at(name, result - 1)
  claim every at in result..end { is_digit_at(name, at) }

  if is_digit_at(name, end - 1) { digits_start(name, end - 1) } else { end }
}

spec fn unpadded(digits: [u8]) -> [u8] {
  decreases digits.size

  if digits.size > 0 and digits[0] == '0' { unpadded(digits[1..]) } else { digits }
}

spec fn number_key(digits: [u8], is_negative: Bool) -> [u8] {
  if is_negative and digits.size > 0 {
    repeated_byte(negative_mark, digits.size) + [negative_end] + digits.map(digit => 255 - digit)
  } else {
    repeated_byte(positive_mark, digits.size) + [positive_end] + digits
  }
}

spec fn character_key(name: [u8], at: Int, ranking: Ranking) -> [u8] {
  require 0 <= at < name.size

  may_be_sign = name[at] is '-' | '+' and (at == 0 or may_precede_sign(name[at - 1]))
  if may_be_sign and is_digit_at(name, at + 1) { return [] }
  if not is_separator(name[at]) { return [ranking[name[at]]] }
  if at > 0 and is_separator(name[at - 1]) { [] } else { [ranking[' ']] }
}

// The parts of a name's key that come from its first `end` bytes.
spec fn key_until(name: [u8], end: Int, ranking: Ranking) -> [u8] {
  decreases end

  if not 0 < end <= name.size { return [] }
  if not is_digit_at(name, end - 1) {
    return key_until(name, end - 1, ranking) + character_key(name, end - 1, ranking)
  }

  start = digits_start(name, end)
  number = number_key(unpadded(name[start..end]), has_minus_before(name, start))
  key_until(name, start, ranking) + [ranking['0']] + number
}

proof fn key_only_grows(name: [u8], at: Int, end: Int, ranking: Ranking) {
  require is_boundary(name, at), at <= end <= name.size
  decreases end

  claim key_until(name, at, ranking).is_prefix_of(key_until(name, end, ranking))

  if at < end {
    if is_digit_at(name, end - 1) {
      key_only_grows(name, at, digits_start(name, end), ranking)
    } else {
      key_only_grows(name, at, end - 1, ranking)
    }
  }
}

proof fn same_start_has_same_key(a: [u8], b: [u8], end: Int, ranking: Ranking) {
  require 0 <= end <= a.size, end <= b.size, every at in 0..end { a[at] == b[at] }
  require is_digit_at(a, end) == is_digit_at(b, end)
  decreases end

  claim key_until(a, end, ranking) == key_until(b, end, ranking)

  if is_digit_at(a, end - 1) {
    start = digits_start(a, end)
    same_start_has_same_key(a, b, start, ranking)
  } else if end > 0 {
    same_start_has_same_key(a, b, end - 1, ranking)
  }
}

proof fn leading_zero_adds_nothing(digits: [u8]) {
  require digits.size > 0, digits[0] == '0'
  decreases digits.size

  claim value_of_digits(digits[1..], 10) == value_of_digits(digits, 10)

  if digits.size > 1 { leading_zero_adds_nothing(digits[..digits.size - 1]) }
}

proof fn padding_adds_nothing(digits: [u8]) {
  require are_digits(digits)
  decreases digits.size

  claim is_unpadded(unpadded(digits))
  claim value_of_digits(unpadded(digits), 10) == value_of_digits(digits, 10)

  if digits.size > 0 and digits[0] == '0' {
    leading_zero_adds_nothing(digits)
    padding_adds_nothing(digits[1..])
  }
}

proof fn shorter_is_less(a: [u8], b: [u8]) {
  require are_digits(a), is_unpadded(b), a.size < b.size
  decreases a.size

  claim value_of_digits(a, 10) < value_of_digits(b, 10)

  if a.size > 0 { shorter_is_less(a[..a.size - 1], b[..b.size - 1]) } else { valued_on(b, 10, 1) }
}

// Whether two strings first differ at `at`, where `a` has the lower byte.
spec fn is_lower_at(a: [u8], b: [u8], at: Int) -> Bool {
  0 <= at < a.size and at < b.size and a[at] < b[at] and every i in 0..at { a[i] == b[i] }
}

spec fn shared_size(a: [u8], b: [u8], from: Int) -> Int {
  decreases a.size - from
  claim result >= from
    and every at in from..result { 0 <= at < a.size and at < b.size and a[at] == b[at] }
  claim not (0 <= result < a.size and result < b.size and a[result] == b[result])

  if 0 <= from < a.size and from < b.size and a[from] == b[from] {
    shared_size(a, b, from + 1)
  } else {
    from
  }
}

proof fn lower_digit_is_less(a: [u8], b: [u8], at: Int) {
  require are_digits(a), are_digits(b), a.size == b.size, is_lower_at(a, b, at)
  decreases a.size

  claim value_of_digits(a, 10) < value_of_digits(b, 10)

  last = a.size - 1
  if at < last { lower_digit_is_less(a[..last], b[..last], at) }
}

// Where the keys of two numbers first differ.
spec fn deciding_byte(a: [u8], b: [u8]) -> Int {
  if a.size != b.size { min(a.size, b.size) } else { a.size + 1 + shared_size(a, b, 0) }
}

proof fn number_keys_go_by_value(a: [u8], b: [u8]) {
  require is_unpadded(a), is_unpadded(b), value_of_digits(a, 10) < value_of_digits(b, 10)

  claim is_lower_at(number_key(a, false), number_key(b, false), deciding_byte(a, b))
  claim is_lower_at(number_key(b, true), number_key(a, true), deciding_byte(a, b))

  if b.size < a.size { shorter_is_less(b, a) }
  if a.size == b.size {
    at = shared_size(a, b, 0)
    if b[at] < a[at] { lower_digit_is_less(b, a, at) }
  }
}

proof fn lower_part_decides(head: [u8], a: [u8], b: [u8], at: Int, a_key: [u8], b_key: [u8]) {
  require is_lower_at(a, b, at), (head + a).is_prefix_of(a_key), (head + b).is_prefix_of(b_key)

  claim a_key.less(b_key)

  prove every i in 0..=head.size + at { a_key[i] == (head + a)[i] and b_key[i] == (head + b)[i] }
  prove a_key[..head.size + at] == b_key[..head.size + at]

  less_past(a_key, b_key, head.size + at)
}

proof fn lower_value_has_lower_key(
  a: [u8],
  b: [u8],
  start: Int,
  a_end: Int,
  b_end: Int,
  ranking: Ranking,
) {
  require is_number_at(a, start, a_end), is_number_at(b, start, b_end), a[..start] == b[..start]
  require value_at(a, start, a_end) < value_at(b, start, b_end)

  claim key_until(a, a.size, ranking).less(key_until(b, b.size, ranking))

  is_negative = has_minus_before(a, start)
  prove has_minus_before(b, start) == is_negative
  padding_adds_nothing(a[start..a_end])
  padding_adds_nothing(b[start..b_end])
  x = unpadded(a[start..a_end])
  y = unpadded(b[start..b_end])
  if is_negative { number_keys_go_by_value(y, x) } else { number_keys_go_by_value(x, y) }

  same_start_has_same_key(a, b, start, ranking)
  key_only_grows(a, a_end, a.size, ranking)
  key_only_grows(b, b_end, b.size, ranking)
  lower_part_decides(
    key_until(a, start, ranking) + [ranking['0']],
    number_key(x, is_negative),
    number_key(y, is_negative),
    if is_negative { deciding_byte(y, x) } else { deciding_byte(x, y) },
    key_until(a, a.size, ranking),
    key_until(b, b.size, ranking),
  )
}
