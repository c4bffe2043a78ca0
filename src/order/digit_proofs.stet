// The arithmetic of a run of digits. Padding adds nothing to its value, and without padding, its
// length decides and then its first digit that differs.
part of order

spec fn is_unpadded(digits: [u8]) -> Bool {
  are_digits(digits) and (digits.size == 0 or digits[0] != '0')
}

spec fn unpadded(digits: [u8]) -> [u8] {
  decreases digits.size

  if digits.size > 0 and digits[0] == '0' { unpadded(digits[1..]) } else { digits }
}

// A number's digits with no padding, so zero has none.
spec fn digits_of(number: Int) -> [u8] {
  decreases number
  claim is_unpadded(result) and value_of_digits(result, 10) == max(number, 0)

  if number <= 0 { [] } else { digits_of(number / 10) + [u8('0' + number % 10)] }
}

proof fn value_has_one_spelling(digits: [u8]) {
  require is_unpadded(digits)
  decreases digits.size

  claim digits_of(value_of_digits(digits, 10)) == digits

  if digits.size > 0 { value_has_one_spelling(digits[..digits.size - 1]) }
}

proof fn leading_zero_adds_nothing(digits: [u8]) {
  require digits.size > 0, digits[0] == '0'
  decreases digits.size

  claim value_of_digits(digits[1..], 10) == value_of_digits(digits, 10)

  if digits.size > 1 { leading_zero_adds_nothing(digits[..digits.size - 1]) }
}

proof fn padding_adds_nothing(digits: [u8]) {
  require are_digits(digits)
  decreases digits.size

  claim is_unpadded(unpadded(digits))
  claim value_of_digits(unpadded(digits), 10) == value_of_digits(digits, 10)

  if digits.size > 0 and digits[0] == '0' {
    leading_zero_adds_nothing(digits)
    padding_adds_nothing(digits[1..])
  }
}

proof fn shorter_is_less(a: [u8], b: [u8]) {
  require are_digits(a), is_unpadded(b), a.size < b.size
  decreases a.size

  claim value_of_digits(a, 10) < value_of_digits(b, 10)

  if a.size > 0 { shorter_is_less(a[..a.size - 1], b[..b.size - 1]) } else { valued_on(b, 10, 1) }
}

proof fn lower_digit_is_less(a: [u8], b: [u8], at: Int) {
  require are_digits(a), are_digits(b), a.size == b.size, is_lower_at(a, b, at)
  decreases a.size

  claim value_of_digits(a, 10) < value_of_digits(b, 10)

  last = a.size - 1
  if at < last { lower_digit_is_less(a[..last], b[..last], at) }
}
