// The new order. Each name gets a key, and names compare as their keys' bytes do, so there can be
// no circles. A key has a part for each number, each gap (a run of separators) and each other
// character.

// What the order is, what's proved of it, and some real names that this covers.
part order/rules, order/laws, order/examples

// What a key holds, why the code here writes just that, and why keys compare as the rules say.
part order/key_layout, order/sort_key_proofs, order/key_proofs, order/number_key_proofs

// Other lemmas, by their subject.
part order/reading_proofs, order/digit_proofs, order/value_proofs, order/folder_proofs

import cli
import ./legacy { CName, Legacy, Ranking }

pub data Options {
  decimal: Bool,  // read digits, a point and digits as one number, so 1.25 is before 1.5
}

pub Options is cli.Cli

// All that decides a name's key, apart from the name.
pub data Reading { ranking: Ranking, options: Options }

// Characters rank as they do in the C code.
pub fn Reading.new(options: Options) -> Reading { Reading { ranking: Legacy.ranking(), options } }

// Names whose keys are equal, such as "item 02" and "Item 2", go by their own bytes.
pub type Name { key: List<u8>, pub readonly bytes: CName }

pub Name is Ordered

pub fn Name.new(take bytes: CName, reading: Reading) -> Name {
  claim result.bytes == old bytes
  claim result.is_read_by(reading)

  Name { key: sort_key(bytes, reading), bytes }
}

// Whether `Name.new` made it with this reading, as it does all the names of one list.
pub spec fn Name.is_read_by(self, reading: Reading) -> Bool {
  @key == key_of(parts(@bytes, reading))
}

// The new order, for a proof that has only the names' bytes.
pub spec fn precedes(a: [u8], b: [u8], reading: Reading) -> Bool {
  a_key = key_of(parts(a, reading))
  b_key = key_of(parts(b, reading))
  a_key.less(b_key) or (a_key == b_key and a.less(b))
}

pub proof fn precedes_is_the_new_order(a: Name, b: Name, reading: Reading) {
  require a.is_read_by(reading), b.is_read_by(reading)

  claim (a < b) == precedes(a.bytes, b.bytes, reading)
}

pub fn in_new_order(names: [Name]) -> List<Name> {
  claim result.is_sorted() and is_permutation(result, names)

  names.sorted()
}

pub proof fn shuffling_changes_nothing(names: [Name], shuffled: [Name]) {
  require is_permutation(shuffled, names)

  claim in_new_order(shuffled) == in_new_order(names)
}

pub proof fn has_no_circles_or_ties(a: Name, b: Name, c: Name) {
  claim not (a < b and b < a)
  claim if a < b and b < c { a < c }
  claim if a.bytes != b.bytes { a < b or b < a }
}

// The code from here on is kept apart from the spec functions that it's proved against, so that one
// slip can't change both. Where it has a counterpart there, a predicate `x` answers to `x_at`, and
// a search `find_x` to `x`.

fn sort_key(name: [u8], reading: Reading) -> List<u8> {
  claim result == key_of(parts(name, reading))

  var key = List<u8>(), at = 0
  while at < name.size {
    // Each of the three readers needs this, and leaves it true.
    invariant is_key_until(key, name, at, reading)

    at = if is_number(name, at, reading) {
      read_number(edit key, name, at, reading)
    } else if is_separator(name[at]) {
      read_gap(edit key, name, at, reading)
    } else {
      read_character(edit key, name, at, reading)
    }
  }

  key
}

// Each of the next three reads what starts at `at`, adds its key, and returns where it ends.

fn read_number(edit key: List<u8>, name: [u8], at: Int, reading: Reading) -> Int {
  proved require is_key_until(key, name, at, reading), is_number_at(name, at, reading)
  claim is_key_until(key, name, result, reading)

  has_minus = name[at] == '-'
  start = if name[at] is '-' | '+' { at + 1 } else { at }
  point = find_digits_end(name, start)
  end = find_number_end(name, start, point, reading)
  fraction = if point < end { name[point + 1..end] } else { [] }
  key.push(reading.ranking['0'])
  add_value(edit key, unpad(name[start..point]), trim(fraction), has_minus)
  proof number_adds_its_key(name, start, reading)
  end
}

fn read_gap(edit key: List<u8>, name: [u8], at: Int, reading: Reading) -> Int {
  proved require is_key_until(key, name, at, reading), is_gap_at(name, at, reading)
  claim is_key_until(key, name, result, reading)

  end = find_gap_end(name, at, reading)
  is_indent = starts_name(name, at) and name[at..end].all(byte => byte is ' ' | '\t')
  if not is_indent { key.extend([reading.ranking[' '], gap_kind(name, at, end)]) }
  end
}

fn read_character(edit key: List<u8>, name: [u8], at: Int, reading: Reading) -> Int {
  proved require is_key_until(key, name, at, reading), at < name.size
  proved require not is_number_at(name, at, reading), not is_separator_at(name, at)
  claim is_key_until(key, name, result, reading)

  key.push(reading.ranking[name[at]])

  // A number right after a letter reads as if a space stood before it.
  if is_letter(name[at]) and has_digit_next(name, at) {
    key.extend([reading.ranking[' '], plain_gap])
  }

  at + 1
}

fn is_letter(byte: u8) -> Bool { byte.is_letter() or byte >= 128 }
fn is_separator(byte: u8) -> Bool { byte is ' ' | '\t' | '-' | '_' | '.' | '/' }

// What follows a slash reads as the start of a name does.
fn starts_name(name: [u8], at: Int) -> Bool { at == 0 or name[at - 1] == '/' }

fn sign_may_stand(name: [u8], at: Int) -> Bool {
  starts_name(name, at) or name[at - 1] is ' ' | '\t' | '_' | '(' | '[' | '=' | ','
}

fn has_digit_next(name: [u8], at: Int) -> Bool { at + 1 < name.size and name[at + 1].is_digit() }

// Whether a measurement starts there with its point, as .25 does.
fn is_leading_point(name: [u8], at: Int, reading: Reading) -> Bool {
  reading.options.decimal
    and has_digit_next(name, at)
    and name[at] == '.'
    and (sign_may_stand(name, at) or (name[at - 1] is '-' | '+' and sign_may_stand(name, at - 1)))
    and not is_joint(name, find_digits_end(name, at + 1))
}

fn is_sign(name: [u8], at: Int, reading: Reading) -> Bool {
  name[at] is '-' | '+'
    and sign_may_stand(name, at)
    and (has_digit_next(name, at) or is_leading_point(name, at + 1, reading))
}

// Whether a number or its sign is there.
fn is_number(name: [u8], at: Int, reading: Reading) -> Bool {
  match name[at] {
    '0'..='9' => true
    '-' | '+' => is_sign(name, at, reading)
    '.' => is_leading_point(name, at, reading)
    else => false
  }
}

fn is_gap(name: [u8], at: Int, reading: Reading) -> Bool {
  is_separator(name[at]) and not is_number(name, at, reading)
}

// Whether a point joins two runs of digits there.
fn is_joint(name: [u8], at: Int) -> Bool {
  at > 0 and has_digit_next(name, at) and name[at] == '.' and name[at - 1].is_digit()
}

fn find_digits_end(name: [u8], start: Int) -> Int {
  require 0 <= start <= name.size
  claim result == digits_end(name, start)
  claim start <= result <= name.size and (result == name.size or not name[result].is_digit())
  claim every at in start..result { name[at].is_digit() }

  var end = start
  while end < name.size and name[end].is_digit() { end += 1 }
  end
}

// name[start..point] is the number's whole part, which may be empty, as in .25. The digits after a
// point are its fraction, unless either end is joined to more digits, as in a version or a date.
fn find_number_end(name: [u8], start: Int, point: Int, reading: Reading) -> Int {
  proved require starts_number(name, start, reading), point == digits_end(name, start)
  claim result == number_end(name, start, reading)

  has_point = reading.options.decimal and has_digit_next(name, point) and name[point] == '.'
  if not has_point or is_joint(name, start - 1) { return point }

  end = find_digits_end(name, point + 1)
  if is_joint(name, end) { point } else { end }
}

// A slash is the last byte of its gap.
fn find_gap_end(name: [u8], start: Int, reading: Reading) -> Int {
  proved require 0 <= start < name.size, is_gap_at(name, start, reading)
  claim start < result <= name.size and not continues_gap(name, result, reading)
  claim every at in start + 1..result { continues_gap(name, at, reading) }

  var end = start
  while end < name.size and is_gap(name, end, reading) {
    if name[end] == '/' { return end + 1 }
    end += 1
  }

  end
}

// A gap is written as the space's rank and then its kind, so the kind only counts beside other
// gaps.
const folder_gap: u8 = 0
const extension_gap: u8 = 1
const plain_gap: u8 = 2

fn gap_kind(name: [u8], start: Int, end: Int) -> u8 {
  require 0 <= start < end <= name.size
  claim result == gap_key(gap_at(name, start, end))

  if name[end - 1] == '/' {
    folder_gap
  } else if name[end - 1] == '.' and end < name.size and is_letter(name[end]) {
    extension_gap
  } else {
    plain_gap
  }
}

// A number's whole part is written as a mark for each significant digit, an end mark, and then
// those digits. So its length decides before its digits do, and no length is too long to write. The
// marks rise in this order, which puts a longer negative number first and a longer positive one
// last.
const negative_mark: u8 = 0
const negative_end: u8 = 1
const positive_end: u8 = 2
const positive_mark: u8 = 3

// Its fraction follows, even if it's empty, and ends with a byte that's nearer to zero than any
// digit is. So what follows a number in its name is never compared with another number's digits.
const negative_fraction_end: u8 = 255
const positive_fraction_end: u8 = 0

fn add_value(edit key: List<u8>, whole: [u8], fraction: [u8], has_minus: Bool) {
  claim key == old key + spelled_key(whole, fraction, has_minus)

  if has_minus and not (whole.is_empty() and fraction.is_empty()) {
    key.grow_by(whole.size, negative_mark)
    key.push(negative_end)
    key.extend(whole.map(digit => 255 - digit))
    key.extend(fraction.map(digit => 255 - digit))
    key.push(negative_fraction_end)
  } else {
    key.grow_by(whole.size, positive_mark)
    key.push(positive_end)
    key.extend(whole)
    key.extend(fraction)
    key.push(positive_fraction_end)
  }
}

fn unpad(digits: [u8]) -> [u8] {
  claim result == unpadded(digits)

  var start = 0
  while start < digits.size and digits[start] == '0' { start += 1 }

  digits[start..]
}

fn trim(digits: [u8]) -> [u8] {
  claim result == trimmed(digits)

  var end = digits.size
  while end > 0 and digits[end - 1] == '0' { end -= 1 }

  digits[..end]
}
