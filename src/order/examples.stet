// Worked examples, which show that real names meet the laws' conditions, whatever else they end
// with. A position in a name is written as the size of the text before it.
part of order

// Whether the name starts with this text, and doesn't carry on the number that the text ends with.
spec fn starts_with_whole(name: [u8], start: [u8], reading: Reading) -> Bool {
  start.is_prefix_of(name)
    and not is_digit_at(name, start.size)
    and not (reading.options.decimal and is_joint_at(name, start.size))
}

pub proof fn case_does_not_hide_a_number(a: CName, b: CName, reading: Reading) {
  require starts_with_whole(a, "Item 2", reading), starts_with_whole(b, "item 10", reading)
  require reading.ranking['I'] == reading.ranking['i']

  claim Name(a, reading) < Name(b, reading)

  numbers_go_by_value_after_like_parts(a, "Item ".size, b, "item ".size, reading)
}

pub proof fn padding_does_not_hide_a_later_number(a: CName, b: CName, reading: Reading) {
  require starts_with_whole(a, "disc 01 track 2", reading)
  require starts_with_whole(b, "disc 1 track 10", reading)

  claim Name(a, reading) < Name(b, reading)

  same_start_has_same_parts(a, b, "disc ".size, reading)
  prove parts_until(a, "disc 01".size, reading) == parts_until(b, "disc 1".size, reading)
  prove parts_until(a, "disc 01 ".size, reading) == parts_until(b, "disc 1 ".size, reading)
  prove parts_until(a, "disc 01 tr".size, reading) == parts_until(b, "disc 1 tr".size, reading)
  prove parts_until(a, "disc 01 trac".size, reading) == parts_until(b, "disc 1 trac".size, reading)
  prove parts_until(a, "disc 01 track".size, reading)
    == parts_until(b, "disc 1 track".size, reading)
  prove parts_until(a, "disc 01 track ".size, reading)
    == parts_until(b, "disc 1 track ".size, reading)

  numbers_go_by_value_after_like_parts(a, "disc 01 track ".size, b, "disc 1 track ".size, reading)
}

pub proof fn a_negative_number_goes_first(a: CName, b: CName, reading: Reading) {
  require starts_with_whole(a, "t -3", reading), starts_with_whole(b, "t 2", reading)

  claim Name(a, reading) < Name(b, reading)

  numbers_go_by_value_after_like_parts(a, "t -".size, b, "t ".size, reading)
}

pub proof fn a_minus_counts_after_a_comma(a: CName, b: CName, reading: Reading) {
  require starts_with_whole(a, "x,-5", reading), starts_with_whole(b, "x,-1", reading)

  claim Name(a, reading) < Name(b, reading)

  numbers_go_by_value(a, b, "x,-".size, reading)
}

pub proof fn a_minus_counts_after_a_slash(a: CName, b: CName, reading: Reading) {
  require starts_with_whole(a, "t/-5", reading), starts_with_whole(b, "t/-1", reading)

  claim Name(a, reading) < Name(b, reading)

  numbers_go_by_value(a, b, "t/-".size, reading)
}

pub proof fn a_smaller_drill_goes_first(a: CName, b: CName, reading: Reading) {
  require reading.options.decimal
  require starts_with_whole(a, "0.125", reading), starts_with_whole(b, "0.5", reading)

  claim Name(a, reading) < Name(b, reading)

  numbers_go_by_value(a, b, 0, reading)
}

pub proof fn a_missing_zero_does_not_hide_a_size(a: CName, b: CName, c: CName, reading: Reading) {
  require reading.options.decimal, starts_with_whole(a, "-.5", reading)
  require starts_with_whole(b, "0.125", reading), starts_with_whole(c, ".25", reading)

  claim Name(a, reading) < Name(b, reading) < Name(c, reading)

  numbers_go_by_value_after_like_parts(a, "-".size, b, 0, reading)
  numbers_go_by_value(b, c, 0, reading)
}

pub proof fn a_version_goes_piece_by_piece(a: CName, b: CName, reading: Reading) {
  require "1.9.2".bytes.is_prefix_of(a), "1.10.1".bytes.is_prefix_of(b)

  claim Name(a, reading) < Name(b, reading)

  numbers_go_by_value(a, b, "1.".size, reading)
}
