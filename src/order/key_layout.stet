// The key that a list of parts is written as, byte by byte.
part of order

spec fn whole_key(digits: [u8], is_negative: Bool) -> [u8] {
  if is_negative {
    repeated_byte(negative_mark, digits.size) + [negative_end] + digits.map(digit => 255 - digit)
  } else {
    repeated_byte(positive_mark, digits.size) + [positive_end] + digits
  }
}

spec fn fraction_key(digits: [u8], is_negative: Bool) -> [u8] {
  if is_negative {
    digits.map(digit => 255 - digit) + [negative_fraction_end]
  } else {
    digits + [positive_fraction_end]
  }
}

spec fn spelled_key(whole: [u8], fraction: [u8], has_minus: Bool) -> [u8] {
  is_negative = has_minus and whole.size + fraction.size > 0
  whole_key(whole, is_negative) + fraction_key(fraction, is_negative)
}

spec fn value_key(number: Number) -> [u8] {
  whole_key(digits_of(number.whole), number.has_minus)
    + fraction_key(number.fraction, number.has_minus)
}

spec fn gap_key(gap: Gap) -> u8 {
  match gap {
    :folder => folder_gap
    :extension => extension_gap
    :plain => plain_gap
  }
}

spec fn part_key(part: Part) -> [u8] {
  if part.number is some(value) { return [part.rank] + value_key(value) }
  if part.gap is some(gap) { [part.rank, gap_key(gap)] } else { [part.rank] }
}

spec fn key_of(list: [Part]) -> [u8] {
  decreases list.size

  if list.size == 0 {
    []
  } else {
    key_of(list[..list.size - 1]) + part_key(list[list.size - 1])
  }
}
