// A slow model of the README's rules, which reads numbers as big integers. It ranks
// characters as they're written down, and not as the C code does today.
import big
import ./legacy { Ranking }
import ./old_model

const ranking: Ranking = old_model.ranking()

// `value` is a number's value, scaled to a whole number, or the kind of a run of separators.
data Token { rank: u8, value: big.Integer = big.Integer.from_int(0) }

fn is_letter(byte: u8) -> Bool { byte.lower_ascii() is 'a'..='z' or byte > 127 }

// `rest` is all that follows the run.
fn run_token(run: [u8], rest: [u8]) -> Token {
  has_letter_next = rest.first() is some(next) and is_letter(next)
  kind = if run.has('/') { 0 } else if run.ends_with(".") and has_letter_next { 1 } else { 2 }
  Token { rank: ranking[' '], value: big.Integer.from_int(kind) }
}

// The runs of digits that `text` starts with, for as long as single points join them.
fn joined_runs(text: [u8]) -> List<[u8]> {
  var runs = List<[u8]>()
  for piece in text.split('.') {
    digits = piece[..piece.skip(0, ascii_set("0123456789"))]
    if not digits.is_empty() { runs.push(digits) }
    if digits.is_empty() or digits.size < piece.size { break }
  }

  runs
}

fn number_token(sign: Str, whole: [u8], fraction: [u8], places: Int) -> Token {
  spelling = "{sign}{whole.utf8_lossy()}{fraction.utf8_lossy().pad_end(places, '0')}"
  value = big.Integer.parse_decimal(spelling, max_digits: spelling.size) else panic("not digits")
  Token { rank: ranking['0'], value }
}

// Reads a name that has no slash, except as its last byte. Every number is written out to `places`
// decimal places, and read without its point.
fn simple_tokens(text: [u8], is_decimal: Bool, places: Int) -> List<Token> {
  var rest = text[text.skip(0, ascii_set(" \t"))..]
  var found = List<Token>(), previous: u8 = ' ', run = List<u8>()
  while rest.first() is some(first) {
    may_have_sign = " \t_([=,".bytes.has(previous)
    written = if may_have_sign and "+-".bytes.has(first) { rest[1..] } else { rest }
    padded = concat(["0", written])
    lacks_zero =
      is_decimal and may_have_sign and written.starts_with(".") and joined_runs(padded).size == 2
    unsigned = if lacks_zero { padded[..] } else { written }
    runs = joined_runs(unsigned)
    is_break = runs.is_empty() and " \t-_./".bytes.has(first)
    if not runs.is_empty() and is_letter(previous) { run.push(' ') }
    if not is_break and not run.is_empty() {
      found.push(run_token(run, rest))
      run.clear()
    }

    if not runs.is_empty() {
      sign = if first == '-' { "-" } else { "" }
      if is_decimal and runs.size == 2 {
        found.push(number_token(sign, runs[0], runs[1], places))
      } else {
        found.push(number_token(sign, runs[0], "", places))
        for piece in runs[1..] {
          found.push(run_token(".", piece))
          found.push(number_token("", piece, "", places))
        }
      }

      previous = '0'
      rest = rest.last_items(unsigned.size - (runs.sum(digits => digits.size + 1) - 1))
    } else {
      if is_break { run.push(first) } else { found.push(Token { rank: ranking[first] }) }
      previous = first
      rest = rest[1..]
    }
  }

  if not run.is_empty() { found.push(run_token(run, rest)) }
  found
}

// What follows a slash is read as a name of its own.
fn tokens(text: [u8], is_decimal: Bool, places: Int) -> List<Token> {
  slash = text.find('/') else return simple_tokens(text, is_decimal, places)
  simple_tokens(text[..=slash], is_decimal, places) + tokens(text[slash + 1..], is_decimal, places)
}

fn tokens_of_both(a: Str, b: Str, is_decimal: Bool) -> (List<Token>, List<Token>) {
  places = if is_decimal { max(a.size, b.size) } else { 0 }
  (tokens(a, is_decimal, places), tokens(b, is_decimal, places))
}

pub fn read_alike(a: Str, b: Str, is_decimal: Bool = false) -> Bool {
  (left, right) = tokens_of_both(a, b, is_decimal)
  left == right
}

pub fn precedes(a: Str, b: Str, is_decimal: Bool = false) -> Bool {
  (left, right) = tokens_of_both(a, b, is_decimal)
  for at in 0..min(left.size, right.size) {
    if left[at].rank != right[at].rank { return left[at].rank < right[at].rank }
    if left[at].value != right[at].value { return left[at].value.compare(right[at].value) < 0 }
  }

  if left.size != right.size { left.size < right.size } else { a < b }
}
