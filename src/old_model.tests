// A slow model of the old comparison, which calls no C. It pins the ranking and the faults, so that
// a change to legacy/ can't pass by moving both sides of a comparison at once.
import ./legacy { Ranking, Verdict }

// The bytes that follow the space, from the lowest. A capital ranks as its small letter.
const ascii_in_order: Str =
  "!\"#$%&'()*+,-./:;<=>?@[\\]^_`\{|}~\x7f0123456789abcdefghijklmnopqrstuvwxyz"

fn rank(byte: u8) -> u8 {
  if ascii_in_order.find(byte.lower_ascii()) is some(at) { u8(' ' + 1 + at) } else { byte }
}

pub fn ranking() -> Ranking {
  var ranks: Ranking = [0; 256]
  for byte in 0..256 { ranks[byte] = rank(u8(byte)) }
  ranks
}

fn leading_digits(rest: [u8]) -> [u8] { rest[..rest.skip(0, ascii_set("0123456789"))] }

fn is_padded(rest: [u8]) -> Bool { rest.starts_with("0") and leading_digits(rest).size > 1 }

// Returns the value, modulo 2^32, of the number that `rest` starts with, and its size in bytes.
fn leading_number(rest: [u8]) -> (Int, Int)? {
  minus_size = if rest.starts_with("-") { 1 } else { 0 }
  digits = leading_digits(rest[minus_size..])
  if digits.is_empty() { return none }

  var value = 0
  for digit in digits { value = (value * 10 + digit - '0') % (1 << 32) }
  (if minus_size > 0 { -value } else { value }, minus_size + digits.size)
}

fn sign_of_comparison(first: [u8], second: [u8]) -> Int {
  a = first.strip_prefix(" ") else first
  b = second.strip_prefix(" ") else second
  if a.size < first.size or b.size < second.size { return sign_of_comparison(a, b) }
  if a.is_empty() or b.is_empty() { return (a.size - b.size).sign() }

  if is_padded(a) and is_padded(b) {
    digits = leading_digits(a)
    if digits != leading_digits(b) {
      return if digits < leading_digits(b) { -1 } else { 1 }
    }

    return sign_of_comparison(a[digits.size..], b[digits.size..])
  }

  if leading_number(a) is some((x, x_size)) and leading_number(b) is some((y, y_size)) {
    difference = (x - y).floor_mod(1 << 32)
    if difference != 0 {
      return if difference < 1 << 31 { 1 } else { -1 }
    }

    return sign_of_comparison(a[x_size..], b[y_size..])
  }

  if rank(a[0]) != rank(b[0]) {
    return if rank(a[0]) < rank(b[0]) { -1 } else { 1 }
  }

  sign_of_comparison(a[1..], b[1..])
}

pub fn verdict(a: [u8], b: [u8]) -> Verdict {
  sign = sign_of_comparison(a, b)
  if sign != -sign_of_comparison(b, a) { return :contradictory }
  if sign < 0 { :before } else if sign > 0 { :after } else { :tie }
}
