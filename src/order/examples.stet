// Worked examples, which show that real names meet the laws' conditions, whatever else they end
// with.
part of order

spec fn starts_with_whole(name: [u8], start: [u8], reading: Reading) -> Bool {
  start.is_prefix_of(name)
    and not is_digit_at(name, start.size)
    and not (reading.is_decimal and is_joint_at(name, start.size))
}

pub proof fn case_does_not_hide_a_number(a: CName, b: CName, reading: Reading) {
  require starts_with_whole(a, "Item 2", reading), starts_with_whole(b, "item 10", reading)
  require reading.ranking['I'] == reading.ranking['i']

  claim Name(a, reading) < Name(b, reading)

  numbers_go_by_value_after_like_parts(a, 5, b, 5, reading)
}

pub proof fn padding_does_not_hide_a_later_number(a: CName, b: CName, reading: Reading) {
  require starts_with_whole(a, "disc 01 track 2", reading)
  require starts_with_whole(b, "disc 1 track 10", reading)

  claim Name(a, reading) < Name(b, reading)

  same_start_has_same_parts(a, b, 5, reading)
  prove parts_until(a, 7, reading) == parts_until(b, 6, reading)
  prove parts_until(a, 8, reading) == parts_until(b, 7, reading)
  prove parts_until(a, 10, reading) == parts_until(b, 9, reading)
  prove parts_until(a, 12, reading) == parts_until(b, 11, reading)
  prove parts_until(a, 13, reading) == parts_until(b, 12, reading)
  prove parts_until(a, 14, reading) == parts_until(b, 13, reading)

  numbers_go_by_value_after_like_parts(a, 14, b, 13, reading)
}

pub proof fn a_negative_number_goes_first(a: CName, b: CName, reading: Reading) {
  require starts_with_whole(a, "t -3", reading), starts_with_whole(b, "t 2", reading)

  claim Name(a, reading) < Name(b, reading)

  numbers_go_by_value_after_like_parts(a, 3, b, 2, reading)
}

pub proof fn a_minus_counts_after_a_comma(a: CName, b: CName, reading: Reading) {
  require starts_with_whole(a, "x,-5", reading), starts_with_whole(b, "x,-1", reading)

  claim Name(a, reading) < Name(b, reading)

  numbers_go_by_value(a, b, 3, reading)
}

pub proof fn a_minus_counts_after_a_slash(a: CName, b: CName, reading: Reading) {
  require starts_with_whole(a, "t/-5", reading), starts_with_whole(b, "t/-1", reading)

  claim Name(a, reading) < Name(b, reading)

  numbers_go_by_value(a, b, 3, reading)
}

pub proof fn a_smaller_drill_goes_first(a: CName, b: CName, reading: Reading) {
  require reading.is_decimal
  require starts_with_whole(a, "0.125", reading), starts_with_whole(b, "0.5", reading)

  claim Name(a, reading) < Name(b, reading)

  numbers_go_by_value(a, b, 0, reading)
}

pub proof fn a_missing_zero_does_not_hide_a_size(a: CName, b: CName, c: CName, reading: Reading) {
  require reading.is_decimal, starts_with_whole(a, "-.5", reading)
  require starts_with_whole(b, "0.125", reading), starts_with_whole(c, ".25", reading)

  claim Name(a, reading) < Name(b, reading) < Name(c, reading)

  numbers_go_by_value_after_like_parts(a, 1, b, 0, reading)
  numbers_go_by_value(b, c, 0, reading)
}

pub proof fn a_version_goes_piece_by_piece(a: CName, b: CName, reading: Reading) {
  require "1.9.2".bytes.is_prefix_of(a), "1.10.1".bytes.is_prefix_of(b)

  claim Name(a, reading) < Name(b, reading)

  numbers_go_by_value(a, b, 2, reading)
}
