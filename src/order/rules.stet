// What the new order is, in terms that share nothing with its code. A name is read as a list of
// parts, and two names go by the first part in which they differ.
part of order

// A number, a gap or another character. A gap is a run of separators, which ends at any slash.
spec data Part { rank: u8, number: Number? = none, gap: Gap? = none }

// `decimals` are the digits after the point. A spec's Int has no limit, so a number is exact at any
// length.
spec data Number { has_minus: Bool, whole: Int, decimals: [u8] }
  where whole >= 0 and are_digits(decimals)

// The kinds of gap, from the lowest.
type Gap = folder | extension | plain

spec fn parts(name: [u8], reading: Reading) -> [Part] { parts_until(name, name.size, reading) }

// The parts that come from a name's first `end` bytes. A sign belongs to the number after it.
spec fn parts_until(name: [u8], end: Int, reading: Reading) -> [Part] {
  decreases end

  if not 0 < end <= name.size { return [] }
  if is_digit_at(name, end - 1) {
    start = number_start(name, end, reading)
    number = shortest(number_at(name, start, reading))
    return parts_until(name, start, reading) + [Part { rank: reading.ranking['0'], number }]
  }

  if is_gap_at(name, end - 1, reading) {
    // Spaces and tabs at the start, or after a slash, don't count. If the gap goes on, they don't
    // change its kind.
    start = gap_start(name, end, reading)
    if is_indent(name, start, end) { return parts_until(name, start, reading) }
    return parts_until(name, start, reading) + [gap_part(gap_at(name, start, end), reading)]
  }

  parts_until(name, end - 1, reading) + character_parts(name, end - 1, reading)
}

spec fn gap_part(gap: Gap, reading: Reading) -> Part { Part { rank: reading.ranking[' '], gap } }

spec fn gap_at(name: [u8], start: Int, end: Int) -> Gap {
  require 0 <= start < end <= name.size

  if name[end - 1] == '/' { return :folder }
  if name[end - 1] == '.' and is_letter_at(name, end) { :extension } else { :plain }
}

spec fn character_parts(name: [u8], at: Int, reading: Reading) -> [Part] {
  require 0 <= at < name.size

  if is_sign_at(name, at, reading) { return [] }

  // A number right after a letter reads as if a space stood before it.
  character = Part { rank: reading.ranking[name[at]] }
  if is_letter_at(name, at) and is_digit_at(name, at + 1) {
    [character, gap_part(:plain, reading)]
  } else {
    [character]
  }
}

spec fn is_digit_at(name: [u8], at: Int) -> Bool { 0 <= at < name.size and '0' <= name[at] <= '9' }

spec fn is_letter_at(name: [u8], at: Int) -> Bool {
  0 <= at < name.size and name[at] is 'A'..='Z' | 'a'..='z' | 128..=255
}

spec fn is_separator_at(name: [u8], at: Int) -> Bool {
  0 <= at < name.size and name[at] is ' ' | '\t' | '-' | '_' | '.' | '/'
}

spec fn is_after_slash(name: [u8], at: Int) -> Bool { 0 < at <= name.size and name[at - 1] == '/' }

spec fn sign_may_stand_at(name: [u8], at: Int) -> Bool {
  at == 0
    or (0 < at <= name.size and name[at - 1] is ' ' | '\t' | '_' | '(' | '[' | '=' | '/' | ',')
}

// Whether that's a sign, provided that a number follows it.
spec fn may_be_sign_at(name: [u8], at: Int) -> Bool {
  0 <= at < name.size and name[at] is '-' | '+' and sign_may_stand_at(name, at)
}

spec fn is_sign_at(name: [u8], at: Int, reading: Reading) -> Bool {
  may_be_sign_at(name, at) and starts_number(name, at + 1, reading)
}

spec fn is_gap_at(name: [u8], at: Int, reading: Reading) -> Bool {
  is_separator_at(name, at)
    and not is_sign_at(name, at, reading)
    and not is_leading_point_at(name, at, reading)
}

// Whether the byte there is in the same gap as the one before it.
spec fn continues_gap(name: [u8], at: Int, reading: Reading) -> Bool {
  is_gap_at(name, at - 1, reading) and is_gap_at(name, at, reading) and not is_after_slash(name, at)
}

spec fn is_indent(name: [u8], start: Int, end: Int) -> Bool {
  require 0 <= start <= end <= name.size

  (start == 0 or is_after_slash(name, start)) and every at in start..end { name[at] is ' ' | '\t' }
}

// Where the gap that ends at `end` begins.
spec fn gap_start(name: [u8], end: Int, reading: Reading) -> Int {
  decreases end
  claim result < end and (end <= 0 or result >= 0) and not continues_gap(name, result, reading)
  claim every at in result + 1..end { continues_gap(name, at, reading) }

  if continues_gap(name, end - 1, reading) { gap_start(name, end - 1, reading) } else { end - 1 }
}

// Where the digits that end at `end` begin.
spec fn digits_start(name: [u8], end: Int) -> Int {
  decreases end
  claim result <= end and (end < 0 or result >= 0) and not is_digit_at(name, result - 1)
  claim every at in result..end { is_digit_at(name, at) }

  if is_digit_at(name, end - 1) { digits_start(name, end - 1) } else { end }
}

// Where the digits that begin at `start` end.
spec fn digits_stop(name: [u8], start: Int) -> Int {
  decreases name.size - start
  claim result >= start and (start > name.size or result <= name.size)
  claim not is_digit_at(name, result) and every at in start..result { is_digit_at(name, at) }

  if is_digit_at(name, start) { digits_stop(name, start + 1) } else { start }
}

// Whether a point joins two runs of digits there.
spec fn is_joint_at(name: [u8], at: Int) -> Bool {
  is_digit_at(name, at - 1) and is_digit_at(name, at + 1) and name[at] == '.'
}

// Whether that's a decimal point, which it isn't if either run is joined to a third.
spec fn is_inner_point_at(name: [u8], at: Int, reading: Reading) -> Bool {
  reading.is_decimal
    and is_joint_at(name, at)
    and not is_joint_at(name, digits_start(name, at) - 1)
    and not is_joint_at(name, digits_stop(name, at + 1))
}

// Whether there's a decimal point with no zero before it.
spec fn is_leading_point_at(name: [u8], at: Int, reading: Reading) -> Bool {
  reading.is_decimal
    and (sign_may_stand_at(name, at) or may_be_sign_at(name, at - 1))
    and is_digit_at(name, at + 1)
    and name[at] == '.'
    and not is_joint_at(name, digits_stop(name, at + 1))
}

spec fn is_point_at(name: [u8], at: Int, reading: Reading) -> Bool {
  is_inner_point_at(name, at, reading) or is_leading_point_at(name, at, reading)
}

// Where the number that ends at `end` begins.
spec fn number_start(name: [u8], end: Int, reading: Reading) -> Int {
  start = digits_start(name, end)
  if is_point_at(name, start - 1, reading) { digits_start(name, start - 1) } else { start }
}

// Where the number that begins at `start` ends.
spec fn number_end(name: [u8], start: Int, reading: Reading) -> Int {
  end = digits_stop(name, start)
  if is_point_at(name, end, reading) { digits_stop(name, end + 1) } else { end }
}

spec fn starts_number(name: [u8], at: Int, reading: Reading) -> Bool {
  (is_digit_at(name, at) or is_leading_point_at(name, at, reading))
    and not is_digit_at(name, at - 1)
    and not is_point_at(name, at - 1, reading)
}

spec fn has_minus_before(name: [u8], start: Int) -> Bool {
  may_be_sign_at(name, start - 1) and name[start - 1] == '-'
}

spec fn number_at(name: [u8], start: Int, reading: Reading) -> Number {
  require 0 <= start <= name.size

  point = digits_stop(name, start)
  end = number_end(name, start, reading)
  Number {
    has_minus: has_minus_before(name, start),
    whole: value_of_digits(name[start..point], 10),
    decimals: if point < end { name[point + 1..end] } else { [] },
  }
}

// Zeros at a number's end don't count, and nor does a minus before zero.
spec fn shortest(number: Number) -> Number {
  decimals = trimmed(number.decimals)
  is_zero = number.whole == 0 and decimals.size == 0
  Number { has_minus: number.has_minus and not is_zero, whole: number.whole, decimals }
}

spec fn trimmed(digits: [u8]) -> [u8] {
  decreases digits.size
  claim result.is_prefix_of(digits) and (result.size == 0 or result[result.size - 1] != '0')
  claim every at in result.size..digits.size { digits[at] == '0' }

  if digits.size > 0 and digits[digits.size - 1] == '0' {
    trimmed(digits[..digits.size - 1])
  } else {
    digits
  }
}

spec fn decimal_place(number: Number, at: Int) -> Int {
  if 0 <= at < number.decimals.size { Int(number.decimals[at]) - '0' } else { 0 }
}

// What a number is worth without its sign, once its point has moved `places` to the right.
spec fn magnitude(number: Number, places: Int) -> Int {
  decreases places
  claim result >= 0

  if places <= 0 { return number.whole }
  10 * magnitude(number, places - 1) + decimal_place(number, places - 1)
}

spec fn scaled(number: Number, places: Int) -> Int {
  if number.has_minus { -magnitude(number, places) } else { magnitude(number, places) }
}

// Moving both points this far leaves two whole numbers, so nothing is rounded.
spec fn places_of(a: Number, b: Number) -> Int { max(a.decimals.size, b.decimals.size) }

spec fn is_less(a: Number, b: Number) -> Bool {
  scaled(a, places_of(a, b)) < scaled(b, places_of(a, b))
}

spec fn is_lower_part(a: Part, b: Part) -> Bool {
  if a.rank != b.rank { return a.rank < b.rank }
  if a.number is some(x) and b.number is some(y) { return is_less(x, y) }
  a.number is none
    and b.number is none
    and a.gap is some(x)
    and b.gap is some(y)
    and Int(x) < Int(y)
}

// Whether two lists have the same first `at` parts, and then `a` ends or has the lower one.
spec fn goes_first_at(a: [Part], b: [Part], at: Int) -> Bool {
  0 <= at <= a.size
    and at < b.size
    and a[..at] == b[..at]
    and (at == a.size or is_lower_part(a[at], b[at]))
}

// The first part that differs decides, whatever follows it.
pub proof fn names_go_by_their_parts(a: CName, b: CName, at: Int, reading: Reading) {
  require goes_first_at(parts(a, reading), parts(b, reading), at)

  claim Name(a, reading) < Name(b, reading)

  keys_go_by_parts(parts(a, reading), parts(b, reading), at)
}

pub proof fn names_that_read_alike_go_by_bytes(a: CName, b: CName, reading: Reading) {
  require parts(a, reading) == parts(b, reading)

  claim (Name(a, reading) < Name(b, reading)) == (a < b)
}

// Of two names that are the same up to a number, the one with the lower value goes first, whatever
// follows.
pub proof fn numbers_go_by_value(a: CName, b: CName, start: Int, reading: Reading) {
  require starts_number(a, start, reading), starts_number(b, start, reading)
  require a[..start] == b[..start]
  require is_less(number_at(a, start, reading), number_at(b, start, reading))

  claim Name(a, reading) < Name(b, reading)

  same_start_has_same_parts(a, b, start, reading)
  numbers_go_by_value_after_like_parts(a, start, b, start, reading)
}

// That holds too if what comes before the numbers only reads alike. It may differ in case, in
// separators, in the padding of earlier numbers, and in these numbers' own signs.
pub proof fn numbers_go_by_value_after_like_parts(
  a: CName,
  a_start: Int,
  b: CName,
  b_start: Int,
  reading: Reading,
) {
  require starts_number(a, a_start, reading), starts_number(b, b_start, reading)
  require parts_until(a, a_start, reading) == parts_until(b, b_start, reading)
  require is_less(number_at(a, a_start, reading), number_at(b, b_start, reading))

  claim Name(a, reading) < Name(b, reading)

  // Each number adds one part to the shared start, and those two parts decide.
  number_is_one_part(a, a_start, reading)
  number_is_one_part(b, b_start, reading)  // So both names have a part there.
  shortening_keeps_the_order(number_at(a, a_start, reading), number_at(b, b_start, reading))
  early_part_decides(
    a,
    number_end(a, a_start, reading),
    b,
    number_end(b, b_start, reading),
    reading,
  )
}

// Two numbers read alike exactly when neither is less, so 1.50 is 1.5, and rounding never ties two.
pub proof fn only_equal_values_read_alike(a: Number, b: Number) {
  claim (shortest(a) == shortest(b)) == (not is_less(a, b) and not is_less(b, a))

  shortening_keeps_the_order(a, b)
  shortening_keeps_the_order(b, a)  // The claim compares them both ways.
  shortest_numbers_are_told_apart(shortest(a), shortest(b))
}

// Where a sign may stand, or right after one, a measurement keeps its value without its zero.
pub proof fn a_zero_before_the_point_adds_nothing(head: [u8], tail: [u8], reading: Reading) {
  spec padded = head + ['0'] + tail
  spec start = head.size

  require sign_may_stand_at(head, start) or may_be_sign_at(head, start - 1)
  require is_inner_point_at(padded, start + 1, reading)

  claim starts_number(head + tail, start, reading) and starts_number(padded, start, reading)
  claim number_at(head + tail, start, reading) == number_at(padded, start, reading)
}

// Item 2 comes before item 10, whether or not either has a space between the word and its number.
pub proof fn a_space_does_not_hide_a_number(
  word: [u8],
  a: CName,
  a_start: Int,
  b: CName,
  b_start: Int,
  reading: Reading,
) {
  require is_letter_at(word, word.size - 1)
  require is_digit_at(a, a_start), a[..a_start] == word or a[..a_start] == word + [' ']
  require is_digit_at(b, b_start), b[..b_start] == word or b[..b_start] == word + [' ']
  require is_less(
    Number { ..number_at(a, a_start, reading), has_minus: false },
    Number { ..number_at(b, b_start, reading), has_minus: false },
  )

  claim Name(a, reading) < Name(b, reading)

  a_space_is_always_read(word, a, a_start, reading)
  a_space_is_always_read(word, b, b_start, reading)
  numbers_go_by_value_after_like_parts(a, a_start, b, b_start, reading)
}

spec fn starts_with_whole(name: [u8], start: [u8], reading: Reading) -> Bool {
  start.is_prefix_of(name)
    and not is_digit_at(name, start.size)
    and not (reading.is_decimal and is_joint_at(name, start.size))
}

// The next eight show that real names meet those conditions, whatever else they end with.
pub proof fn case_does_not_hide_a_number(a: CName, b: CName, reading: Reading) {
  require starts_with_whole(a, "Item 2", reading), starts_with_whole(b, "item 10", reading)
  require reading.ranking['I'] == reading.ranking['i']

  claim Name(a, reading) < Name(b, reading)

  numbers_go_by_value_after_like_parts(a, 5, b, 5, reading)
}

pub proof fn padding_does_not_hide_a_later_number(a: CName, b: CName, reading: Reading) {
  require starts_with_whole(a, "disc 01 track 2", reading)
  require starts_with_whole(b, "disc 1 track 10", reading)

  claim Name(a, reading) < Name(b, reading)

  same_start_has_same_parts(a, b, 5, reading)
  prove parts_until(a, 7, reading) == parts_until(b, 6, reading)
  prove parts_until(a, 8, reading) == parts_until(b, 7, reading)
  prove parts_until(a, 10, reading) == parts_until(b, 9, reading)
  prove parts_until(a, 12, reading) == parts_until(b, 11, reading)
  prove parts_until(a, 13, reading) == parts_until(b, 12, reading)
  prove parts_until(a, 14, reading) == parts_until(b, 13, reading)

  numbers_go_by_value_after_like_parts(a, 14, b, 13, reading)
}

pub proof fn a_negative_number_goes_first(a: CName, b: CName, reading: Reading) {
  require starts_with_whole(a, "t -3", reading), starts_with_whole(b, "t 2", reading)

  claim Name(a, reading) < Name(b, reading)

  numbers_go_by_value_after_like_parts(a, 3, b, 2, reading)
}

pub proof fn a_minus_counts_after_a_comma(a: CName, b: CName, reading: Reading) {
  require starts_with_whole(a, "x,-5", reading), starts_with_whole(b, "x,-1", reading)

  claim Name(a, reading) < Name(b, reading)

  numbers_go_by_value(a, b, 3, reading)
}

pub proof fn a_minus_counts_after_a_slash(a: CName, b: CName, reading: Reading) {
  require starts_with_whole(a, "t/-5", reading), starts_with_whole(b, "t/-1", reading)

  claim Name(a, reading) < Name(b, reading)

  numbers_go_by_value(a, b, 3, reading)
}

pub proof fn a_smaller_drill_goes_first(a: CName, b: CName, reading: Reading) {
  require reading.is_decimal
  require starts_with_whole(a, "0.125", reading), starts_with_whole(b, "0.5", reading)

  claim Name(a, reading) < Name(b, reading)

  numbers_go_by_value(a, b, 0, reading)
}

pub proof fn a_missing_zero_does_not_hide_a_size(a: CName, b: CName, c: CName, reading: Reading) {
  require reading.is_decimal, starts_with_whole(a, "-.5", reading)
  require starts_with_whole(b, "0.125", reading), starts_with_whole(c, ".25", reading)

  claim Name(a, reading) < Name(b, reading) < Name(c, reading)

  numbers_go_by_value_after_like_parts(a, 1, b, 0, reading)
  numbers_go_by_value(b, c, 0, reading)
}

pub proof fn a_version_goes_piece_by_piece(a: CName, b: CName, reading: Reading) {
  require "1.9.2".bytes.is_prefix_of(a), "1.10.1".bytes.is_prefix_of(b)

  claim Name(a, reading) < Name(b, reading)

  numbers_go_by_value(a, b, 2, reading)
}

spec fn has_no_measurement(name: [u8], reading: Reading) -> Bool {
  every at in 0..name.size { not is_point_at(name, at, reading) }
}

// Versions, dates and all other names without a measurement keep their order, with decimals or not.
pub proof fn only_measurements_change_places(a: CName, b: CName, reading: Reading) {
  require has_no_measurement(a, reading), has_no_measurement(b, reading)

  spec plain = Reading { ..reading, is_decimal: false }
  claim (Name(a, reading) < Name(b, reading)) == (Name(a, plain) < Name(b, plain))

  only_points_change_parts(a, a.size, reading)
  only_points_change_parts(b, b.size, reading)  // So neither name's key changes.
}

spec fn is_only_characters(name: [u8]) -> Bool {
  every at in 0..name.size { not is_digit_at(name, at) and not is_separator_at(name, at) }
}

// Names with no numbers or separators go by their bytes' ranks alone.
pub proof fn characters_keep_their_ranks(a: CName, b: CName, reading: Reading) {
  require is_only_characters(a), is_only_characters(b)
  require a.map(byte => reading.ranking[byte]).less(b.map(byte => reading.ranking[byte]))

  claim Name(a, reading) < Name(b, reading)

  key_is_the_ranks(a, a.size, reading)
  key_is_the_ranks(b, b.size, reading)  // So the keys are the two lists that were compared above.
}

spec fn is_folder(name: [u8]) -> Bool { name.size > 0 and name[name.size - 1] == '/' }

// What follows a slash reads exactly as the start of a name does, and changes nothing before it.
pub proof fn a_name_reads_the_same_in_a_folder(folder: [u8], name: [u8], reading: Reading) {
  require is_folder(folder)

  claim parts(folder + name, reading) == parts(folder, reading) + parts(name, reading)

  folder_reads_the_same(folder, folder + name, reading)
  parts_follow_the_folder(folder + name, folder.size, name, name.size, reading)
}

// Two names keep their order when the same folder is put before both.
pub proof fn a_shared_folder_changes_no_order(folder: [u8], a: [u8], b: [u8], reading: Reading) {
  require is_folder(folder)

  claim precedes(folder + a, folder + b, reading) == precedes(a, b, reading)

  // Both keys start with the folder's, and go on as they did without it.
  start = parts(folder, reading)
  a_name_reads_the_same_in_a_folder(folder, a, reading)
  a_name_reads_the_same_in_a_folder(folder, b, reading)
  keys_join(start, parts(a, reading))
  keys_join(start, parts(b, reading))
}

// Whether a name starts with a folder that has these parts.
spec fn is_in_folder_like(name: [u8], folder: [Part], reading: Reading) -> Bool {
  any end in 0..=name.size {
    is_folder(name[..end]) and parts(name[..end], reading) == folder
  }
}

// Whether `0` and the space each have a rank to themselves, as a test shows for the C code.
spec fn keeps_numbers_and_gaps_apart(reading: Reading) -> Bool {
  every byte in 0..256 {
    (reading.ranking[byte] == reading.ranking['0']) == (byte == '0')
      and (reading.ranking[byte] == reading.ranking[' ']) == (byte == ' ')
  }
}

// Between two names that start with a folder, every name starts with one that reads like it.
pub proof fn a_folder_stays_together(
  folder: [u8],
  first: CName,
  middle: CName,
  last: CName,
  reading: Reading,
) {
  require keeps_numbers_and_gaps_apart(reading)
  require is_folder(folder), folder.is_prefix_of(first), folder.is_prefix_of(last)

  claim if Name(first, reading) <= Name(middle, reading) <= Name(last, reading) {
    is_in_folder_like(middle, parts(folder, reading), reading)
  }

  start = parts(folder, reading)
  if not precedes(middle, first, reading) and not precedes(last, middle, reading) {
    files_start_with_their_folder(folder, first, reading)
    files_start_with_their_folder(folder, last, reading)
    parts_are_told_apart(first, first.size, reading)
    parts_are_told_apart(middle, middle.size, reading)  // So the two can be compared at each part.
    middle_shares_the_start(
      parts(first, reading),
      parts(middle, reading),
      parts(last, reading),
      start.size,
      reading,
    )
    a_folder_gap_ends_a_folder(middle, middle.size, start, reading)
  }
}
