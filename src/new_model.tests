// A slow model of the README's rules, which reads numbers as big integers. It ranks
// characters as they're written down, and not as the C code does today.
import big
import ./legacy { Ranking }
import ./old_model

const ranking: Ranking = old_model.ranking()

// `value` is a number's value, or the kind of a run of separators.
data Token { rank: u8, value: big.Integer = big.Integer.from_int(0) }

fn is_letter(byte: u8) -> Bool { byte.lower_ascii() is 'a'..='z' or byte > 127 }

// `rest` is all that follows the run.
fn run_token(run: [u8], rest: [u8]) -> Token {
  has_letter_next = rest.first() is some(next) and is_letter(next)
  kind = if run.has('/') { 0 } else if run.ends_with(".") and has_letter_next { 1 } else { 2 }
  Token { rank: ranking[' '], value: big.Integer.from_int(kind) }
}

fn tokens(text: Str) -> List<Token> {
  var rest = text.bytes[text.bytes.skip(0, ascii_set(" \t"))..]
  var found = List<Token>(), previous: u8 = ' ', run = List<u8>()
  while rest.first() is some(first) {
    has_sign = "+-".bytes.has(first) and " \t_([=".bytes.has(previous)
    unsigned = if has_sign { rest[1..] } else { rest }
    digits = unsigned[..unsigned.skip(0, ascii_set("0123456789"))]
    is_break = digits.is_empty() and " \t-_./".bytes.has(first)
    if not digits.is_empty() and is_letter(previous) { run.push(' ') }
    if not is_break and not run.is_empty() {
      found.push(run_token(run, rest))
      run.clear()
    }

    if not digits.is_empty() {
      spelling = if first == '-' { "-{digits.utf8_lossy()}" } else { digits.utf8_lossy() }
      value = big.Integer.parse_decimal(spelling, max_digits: digits.size) else panic("not digits")
      found.push(Token { rank: ranking['0'], value })

      previous = '0'
      rest = unsigned[digits.size..]
    } else {
      if is_break { run.push(first) } else { found.push(Token { rank: ranking[first] }) }
      previous = first
      rest = rest[1..]
    }
  }

  if not run.is_empty() { found.push(run_token(run, rest)) }
  found
}

pub fn read_alike(a: Str, b: Str) -> Bool { tokens(a) == tokens(b) }

pub fn precedes(a: Str, b: Str) -> Bool {
  left = tokens(a)
  right = tokens(b)
  for at in 0..min(left.size, right.size) {
    if left[at].rank != right[at].rank { return left[at].rank < right[at].rank }
    if left[at].value != right[at].value { return left[at].value.compare(right[at].value) < 0 }
  }

  if left.size != right.size { left.size < right.size } else { a < b }
}
