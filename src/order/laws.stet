// The laws of the new order: what's proved of all names, in the terms of rules.stet.
part of order

// The first part that differs decides, whatever follows it.
pub proof fn names_go_by_their_parts(a: CName, b: CName, at: Int, reading: Reading) {
  require goes_first_at(parts(a, reading), parts(b, reading), at)

  claim Name(a, reading) < Name(b, reading)

  keys_go_by_parts(parts(a, reading), parts(b, reading), at)
}

pub proof fn names_that_read_alike_go_by_bytes(a: CName, b: CName, reading: Reading) {
  require parts(a, reading) == parts(b, reading)

  claim (Name(a, reading) < Name(b, reading)) == (a < b)
}

// Of two names that are the same up to a number, the one with the lower value goes first, whatever
// follows.
pub proof fn numbers_go_by_value(a: CName, b: CName, start: Int, reading: Reading) {
  require starts_number(a, start, reading), starts_number(b, start, reading)
  require a[..start] == b[..start]
  require is_less(number_at(a, start, reading), number_at(b, start, reading))

  claim Name(a, reading) < Name(b, reading)

  same_start_has_same_parts(a, b, start, reading)
  numbers_go_by_value_after_like_parts(a, start, b, start, reading)
}

// That holds too if what comes before the numbers only reads alike. It may differ in case, in
// separators, in the padding of earlier numbers, and in these numbers' own signs.
pub proof fn numbers_go_by_value_after_like_parts(
  a: CName,
  a_start: Int,
  b: CName,
  b_start: Int,
  reading: Reading,
) {
  require starts_number(a, a_start, reading), starts_number(b, b_start, reading)
  require parts_until(a, a_start, reading) == parts_until(b, b_start, reading)
  require is_less(number_at(a, a_start, reading), number_at(b, b_start, reading))

  claim Name(a, reading) < Name(b, reading)

  // Each number adds one part to the shared start, and those two parts decide.
  number_is_one_part(a, a_start, reading)
  number_is_one_part(b, b_start, reading)  // So both names have a part there.
  shortening_keeps_the_order(number_at(a, a_start, reading), number_at(b, b_start, reading))
  early_part_decides(
    a,
    number_end(a, a_start, reading),
    b,
    number_end(b, b_start, reading),
    reading,
  )
}

// Two numbers read alike exactly when neither is less, so 1.50 is 1.5, and rounding never ties two.
pub proof fn only_equal_values_read_alike(a: Number, b: Number) {
  claim (shortest(a) == shortest(b)) == (not is_less(a, b) and not is_less(b, a))

  shortening_keeps_the_order(a, b)
  shortening_keeps_the_order(b, a)  // The claim compares them both ways.
  shortest_numbers_are_told_apart(shortest(a), shortest(b))
}

// Where a sign may stand, or right after one, a measurement keeps its value without its zero.
pub proof fn a_zero_before_the_point_adds_nothing(head: [u8], tail: [u8], reading: Reading) {
  spec padded = head + ['0'] + tail
  spec start = head.size

  require sign_may_stand_at(head, start) or may_be_sign_at(head, start - 1)
  require is_inner_point_at(padded, start + 1, reading)

  claim starts_number(head + tail, start, reading) and starts_number(padded, start, reading)
  claim number_at(head + tail, start, reading) == number_at(padded, start, reading)
}

// Item 2 comes before item 10, whether or not either has a space between the word and its number.
pub proof fn a_space_does_not_hide_a_number(
  word: [u8],
  a: CName,
  a_start: Int,
  b: CName,
  b_start: Int,
  reading: Reading,
) {
  require is_letter_at(word, word.size - 1)
  require is_digit_at(a, a_start), a[..a_start] == word or a[..a_start] == word + [' ']
  require is_digit_at(b, b_start), b[..b_start] == word or b[..b_start] == word + [' ']
  require is_less(
    Number { ..number_at(a, a_start, reading), has_minus: false },
    Number { ..number_at(b, b_start, reading), has_minus: false },
  )

  claim Name(a, reading) < Name(b, reading)

  a_space_is_always_read(word, a, a_start, reading)
  a_space_is_always_read(word, b, b_start, reading)
  numbers_go_by_value_after_like_parts(a, a_start, b, b_start, reading)
}

spec fn has_no_measurement(name: [u8], reading: Reading) -> Bool {
  every at in 0..name.size { not is_point_at(name, at, reading) }
}

// Versions, dates and all other names without a measurement keep their order, with --decimal or
// not.
pub proof fn only_measurements_change_places(a: CName, b: CName, reading: Reading) {
  require has_no_measurement(a, reading), has_no_measurement(b, reading)

  spec plain = Reading { ..reading, options: Options { decimal: false } }
  claim (Name(a, reading) < Name(b, reading)) == (Name(a, plain) < Name(b, plain))

  only_points_change_parts(a, a.size, reading)
  only_points_change_parts(b, b.size, reading)  // So neither name's key changes.
}

spec fn is_only_characters(name: [u8]) -> Bool {
  every at in 0..name.size { not is_digit_at(name, at) and not is_separator_at(name, at) }
}

// Names with no numbers or separators go by their bytes' ranks alone.
pub proof fn characters_keep_their_ranks(a: CName, b: CName, reading: Reading) {
  require is_only_characters(a), is_only_characters(b)
  require a.map(byte => reading.ranking[byte]).less(b.map(byte => reading.ranking[byte]))

  claim Name(a, reading) < Name(b, reading)

  key_is_the_ranks(a, a.size, reading)
  key_is_the_ranks(b, b.size, reading)  // So the keys are the two lists that were compared above.
}

spec fn is_folder(name: [u8]) -> Bool { name.size > 0 and name[name.size - 1] == '/' }

// What follows a slash reads exactly as the start of a name does, and changes nothing before it.
pub proof fn a_name_reads_the_same_in_a_folder(folder: [u8], name: [u8], reading: Reading) {
  require is_folder(folder)

  claim parts(folder + name, reading) == parts(folder, reading) + parts(name, reading)

  folder_reads_the_same(folder, folder + name, reading)
  parts_follow_the_folder(folder + name, folder.size, name, name.size, reading)
}

// Two names keep their order when the same folder is put before both.
pub proof fn a_shared_folder_changes_no_order(folder: [u8], a: [u8], b: [u8], reading: Reading) {
  require is_folder(folder)

  claim precedes(folder + a, folder + b, reading) == precedes(a, b, reading)

  // Both keys start with the folder's, and go on as they did without it.
  start = parts(folder, reading)
  a_name_reads_the_same_in_a_folder(folder, a, reading)
  a_name_reads_the_same_in_a_folder(folder, b, reading)
  keys_join(start, parts(a, reading))
  keys_join(start, parts(b, reading))
}

// Whether a name starts with a folder that has these parts.
spec fn is_in_folder_like(name: [u8], folder: [Part], reading: Reading) -> Bool {
  any end in 0..=name.size {
    is_folder(name[..end]) and parts(name[..end], reading) == folder
  }
}

// Whether `0` and the space each have a rank to themselves, as a test shows for the C code.
spec fn keeps_numbers_and_gaps_apart(reading: Reading) -> Bool {
  every byte in 0..256 {
    (reading.ranking[byte] == reading.ranking['0']) == (byte == '0')
      and (reading.ranking[byte] == reading.ranking[' ']) == (byte == ' ')
  }
}

// Between two names that start with a folder, every name starts with one that reads like it.
pub proof fn a_folder_stays_together(
  folder: [u8],
  first: CName,
  middle: CName,
  last: CName,
  reading: Reading,
) {
  require keeps_numbers_and_gaps_apart(reading)
  require is_folder(folder), folder.is_prefix_of(first), folder.is_prefix_of(last)

  claim if Name(first, reading) <= Name(middle, reading) <= Name(last, reading) {
    is_in_folder_like(middle, parts(folder, reading), reading)
  }

  start = parts(folder, reading)
  if not precedes(middle, first, reading) and not precedes(last, middle, reading) {
    a_name_reads_the_same_in_a_folder(folder, first[folder.size..], reading)
    a_name_reads_the_same_in_a_folder(folder, last[folder.size..], reading)
    parts_are_told_apart(first, first.size, reading)
    parts_are_told_apart(middle, middle.size, reading)  // So the two can be compared at each part.
    middle_shares_the_start(
      parts(first, reading),
      parts(middle, reading),
      parts(last, reading),
      start.size,
      reading,
    )
    a_folder_gap_ends_a_folder(middle, middle.size, start, reading)
  }
}
