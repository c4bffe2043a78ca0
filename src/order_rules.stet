// What the new order is, in terms that share nothing with its code. A name is read as a list of
// parts, and two names go by the first part in which they differ.
part of order

// A number, a gap or another character. A gap is a run of separators. A spec's Int has no limit, so
// a number is exact at any length.
spec data Part { rank: u8, number: Int? = none, gap: Gap? = none }

// The kinds of gap, from the lowest.
type Gap = folder | extension | plain

spec fn parts(name: [u8], reading: Reading) -> [Part] { parts_until(name, name.size, reading) }

// The parts that come from a name's first `end` bytes. A sign belongs to the number after it.
spec fn parts_until(name: [u8], end: Int, reading: Reading) -> [Part] {
  decreases end

  if not 0 < end <= name.size { return [] }
  if is_digit_at(name, end - 1) {
    start = digits_start(name, end)
    number = Part { rank: reading.ranking['0'], number: value_at(name, start, end) }
    return parts_until(name, start, reading) + [number]
  }

  if is_gap_at(name, end - 1) {
    // Spaces and tabs at the start don't count. If the gap goes on, they don't change its kind.
    if is_indent_until(name, end) { return [] }

    start = gap_start(name, end)
    return parts_until(name, start, reading) + [gap_part(gap_at(name, start, end), reading)]
  }

  parts_until(name, end - 1, reading) + character_parts(name, end - 1, reading)
}

spec fn gap_part(gap: Gap, reading: Reading) -> Part { Part { rank: reading.ranking[' '], gap } }

spec fn gap_at(name: [u8], start: Int, end: Int) -> Gap {
  require 0 <= start < end <= name.size

  if any at in start..end { name[at] == '/' } { return :folder }
  if name[end - 1] == '.' and is_letter_at(name, end) { :extension } else { :plain }
}

spec fn character_parts(name: [u8], at: Int, reading: Reading) -> [Part] {
  require 0 <= at < name.size

  if is_sign_at(name, at) { return [] }

  // A number right after a letter reads as if a space stood before it.
  character = Part { rank: reading.ranking[name[at]] }
  if is_letter_at(name, at) and is_digit_at(name, at + 1) {
    [character, gap_part(:plain, reading)]
  } else {
    [character]
  }
}

spec fn is_digit_at(name: [u8], at: Int) -> Bool { 0 <= at < name.size and '0' <= name[at] <= '9' }

spec fn is_letter_at(name: [u8], at: Int) -> Bool {
  0 <= at < name.size and name[at] is 'A'..='Z' | 'a'..='z' | 128..=255
}

spec fn is_separator_at(name: [u8], at: Int) -> Bool {
  0 <= at < name.size and name[at] is ' ' | '\t' | '-' | '_' | '.' | '/'
}

spec fn is_sign_at(name: [u8], at: Int) -> Bool {
  0 <= at < name.size
    and name[at] is '-' | '+'
    and is_digit_at(name, at + 1)
    and (at == 0 or name[at - 1] is ' ' | '\t' | '_' | '(' | '[' | '=')
}

spec fn is_gap_at(name: [u8], at: Int) -> Bool {
  is_separator_at(name, at) and not is_sign_at(name, at)
}

spec fn is_indent_until(name: [u8], end: Int) -> Bool {
  end <= name.size and every at in 0..end { name[at] is ' ' | '\t' }
}

// Where the gap that ends at `end` begins.
spec fn gap_start(name: [u8], end: Int) -> Int {
  decreases end
  claim result <= end and (end < 0 or result >= 0) and not is_gap_at(name, result - 1)
  claim every at in result..end { is_gap_at(name, at) }

  if is_gap_at(name, end - 1) { gap_start(name, end - 1) } else { end }
}

// Where the digits that end at `end` begin.
spec fn digits_start(name: [u8], end: Int) -> Int {
  decreases end
  claim result <= end and (end < 0 or result >= 0) and not is_digit_at(name, result - 1)
  claim every at in result..end { is_digit_at(name, at) }

  if is_digit_at(name, end - 1) { digits_start(name, end - 1) } else { end }
}

// Whether name[start..end] is a whole run of digits.
spec fn is_number_at(name: [u8], start: Int, end: Int) -> Bool {
  0 <= start < end <= name.size
    and (every at in start..end { '0' <= name[at] <= '9' })
    and (start == 0 or not '0' <= name[start - 1] <= '9')
    and (end == name.size or not '0' <= name[end] <= '9')
}

spec fn has_minus_before(name: [u8], start: Int) -> Bool {
  0 < start <= name.size
    and name[start - 1] == '-'
    and (start == 1 or name[start - 2] is ' ' | '\t' | '_' | '(' | '[' | '=')
}

spec fn value_at(name: [u8], start: Int, end: Int) -> Int {
  require 0 <= start <= end <= name.size

  magnitude = value_of_digits(name[start..end], 10)
  if has_minus_before(name, start) { -magnitude } else { magnitude }
}

spec fn is_lower_part(a: Part, b: Part) -> Bool {
  if a.rank != b.rank { return a.rank < b.rank }
  if a.number is some(x) and b.number is some(y) { return x < y }
  a.number is none
    and b.number is none
    and a.gap is some(x)
    and b.gap is some(y)
    and Int(x) < Int(y)
}

// Whether two lists have the same first `at` parts, and then `a` ends or has the lower one.
spec fn goes_first_at(a: [Part], b: [Part], at: Int) -> Bool {
  0 <= at <= a.size
    and at < b.size
    and a[..at] == b[..at]
    and (at == a.size or is_lower_part(a[at], b[at]))
}

// The first part that differs decides, whatever follows it.
pub proof fn names_go_by_their_parts(a: CName, b: CName, at: Int, reading: Reading) {
  require goes_first_at(parts(a, reading), parts(b, reading), at)

  claim Name(a, reading) < Name(b, reading)

  keys_go_by_parts(parts(a, reading), parts(b, reading), at)
}

pub proof fn names_that_read_alike_go_by_bytes(a: CName, b: CName, reading: Reading) {
  require parts(a, reading) == parts(b, reading)

  claim (Name(a, reading) < Name(b, reading)) == (a < b)
}

// Of two names that are the same up to a run of digits, the one with the lower value goes first,
// whatever follows.
pub proof fn numbers_go_by_value(
  a: CName,
  b: CName,
  start: Int,
  a_end: Int,
  b_end: Int,
  reading: Reading,
) {
  require is_number_at(a, start, a_end), is_number_at(b, start, b_end), a[..start] == b[..start]
  require value_at(a, start, a_end) < value_at(b, start, b_end)

  claim Name(a, reading) < Name(b, reading)

  same_start_has_same_parts(a, b, start, reading)
  early_part_decides(a, a_end, b, b_end, reading)
}

// That holds too if what comes before the numbers only reads alike. It may differ in case, in
// separators, in the padding of earlier numbers, and in these numbers' own signs.
pub proof fn numbers_go_by_value_after_like_parts(
  a: CName,
  a_start: Int,
  a_end: Int,
  b: CName,
  b_start: Int,
  b_end: Int,
  reading: Reading,
) {
  require is_number_at(a, a_start, a_end), is_number_at(b, b_start, b_end)
  require parts_until(a, a_start, reading) == parts_until(b, b_start, reading)
  require value_at(a, a_start, a_end) < value_at(b, b_start, b_end)

  claim Name(a, reading) < Name(b, reading)

  early_part_decides(a, a_end, b, b_end, reading)
}

// Item 2 comes before item 10, whether or not either has a space between the word and its number.
pub proof fn a_space_does_not_hide_a_number(
  word: [u8],
  a: CName,
  a_start: Int,
  a_end: Int,
  b: CName,
  b_start: Int,
  b_end: Int,
  reading: Reading,
) {
  require is_letter_at(word, word.size - 1)
  require is_number_at(a, a_start, a_end), a[..a_start] == word or a[..a_start] == word + [' ']
  require is_number_at(b, b_start, b_end), b[..b_start] == word or b[..b_start] == word + [' ']
  require value_of_digits(a[a_start..a_end], 10) < value_of_digits(b[b_start..b_end], 10)

  claim Name(a, reading) < Name(b, reading)

  a_space_is_always_read(word, a, a_start, reading)
  a_space_is_always_read(word, b, b_start, reading)
  numbers_go_by_value_after_like_parts(a, a_start, a_end, b, b_start, b_end, reading)
}

spec fn starts_with_whole(name: [u8], start: [u8]) -> Bool {
  start.is_prefix_of(name) and not is_digit_at(name, start.size)
}

// The next three show that real names meet those conditions, whatever else they end with.
pub proof fn case_does_not_hide_a_number(a: CName, b: CName, reading: Reading) {
  require starts_with_whole(a, "Item 2"), starts_with_whole(b, "item 10")
  require reading.ranking['I'] == reading.ranking['i']

  claim Name(a, reading) < Name(b, reading)

  numbers_go_by_value_after_like_parts(a, 5, 6, b, 5, 7, reading)
}

pub proof fn padding_does_not_hide_a_later_number(a: CName, b: CName, reading: Reading) {
  require starts_with_whole(a, "disc 01 track 2"), starts_with_whole(b, "disc 1 track 10")

  claim Name(a, reading) < Name(b, reading)

  same_start_has_same_parts(a, b, 5, reading)
  prove parts_until(a, 7, reading) == parts_until(b, 6, reading)
  prove parts_until(a, 8, reading) == parts_until(b, 7, reading)
  prove parts_until(a, 10, reading) == parts_until(b, 9, reading)
  prove parts_until(a, 12, reading) == parts_until(b, 11, reading)
  prove parts_until(a, 13, reading) == parts_until(b, 12, reading)
  prove parts_until(a, 14, reading) == parts_until(b, 13, reading)

  numbers_go_by_value_after_like_parts(a, 14, 15, b, 13, 15, reading)
}

pub proof fn a_negative_number_goes_first(a: CName, b: CName, reading: Reading) {
  require starts_with_whole(a, "t -3"), starts_with_whole(b, "t 2")

  claim Name(a, reading) < Name(b, reading)

  numbers_go_by_value_after_like_parts(a, 3, 4, b, 2, 3, reading)
}

spec fn is_only_characters(name: [u8]) -> Bool {
  every at in 0..name.size { not is_digit_at(name, at) and not is_separator_at(name, at) }
}

// Names with no numbers or separators go by their bytes' ranks alone.
pub proof fn characters_keep_their_ranks(a: CName, b: CName, reading: Reading) {
  require is_only_characters(a), is_only_characters(b)
  require a.map(byte => reading.ranking[byte]).less(b.map(byte => reading.ranking[byte]))

  claim Name(a, reading) < Name(b, reading)

  key_is_the_ranks(a, a.size, reading)
  key_is_the_ranks(b, b.size, reading)  // So the keys are the two lists that were compared above.
}

spec fn is_folder(name: [u8]) -> Bool { name.size > 0 and name[name.size - 1] == '/' }

// Whether a name starts with a folder that has these parts.
spec fn is_in_folder_like(name: [u8], folder: [Part], reading: Reading) -> Bool {
  any end in 0..=name.size {
    is_folder(name[..end]) and parts(name[..end], reading) == folder
  }
}

// Whether `0` and the space each have a rank to themselves, as a test shows for the C code.
spec fn keeps_numbers_and_gaps_apart(reading: Reading) -> Bool {
  every byte in 0..256 {
    (reading.ranking[byte] == reading.ranking['0']) == (byte == '0')
      and (reading.ranking[byte] == reading.ranking[' ']) == (byte == ' ')
  }
}

// Between two names that start with a folder, every name starts with one that reads like it.
pub proof fn a_folder_stays_together(
  folder: [u8],
  first: CName,
  middle: CName,
  last: CName,
  reading: Reading,
) {
  require keeps_numbers_and_gaps_apart(reading)
  require is_folder(folder), folder.is_prefix_of(first), folder.is_prefix_of(last)

  claim if Name(first, reading) <= Name(middle, reading) <= Name(last, reading) {
    is_in_folder_like(middle, parts(folder, reading), reading)
  }

  start = parts(folder, reading)
  if not precedes(middle, first, reading) and not precedes(last, middle, reading) {
    files_start_with_their_folder(folder, first, first.size, reading)
    files_start_with_their_folder(folder, last, last.size, reading)
    parts_are_told_apart(first, first.size, reading)
    parts_are_told_apart(middle, middle.size, reading)  // So the two can be compared at each part.
    middle_shares_the_start(
      parts(first, reading),
      parts(middle, reading),
      parts(last, reading),
      start.size,
      reading,
    )
    a_folder_gap_ends_a_folder(middle, middle.size, start, reading)
  }
}
