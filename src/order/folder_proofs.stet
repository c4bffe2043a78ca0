// Why a name reads the same in a folder, and why a folder's files stay together. Their parts all
// start with the folder's, so the parts of any name between two of them do too, and that name can
// be cut at a slash to read like the folder.
part of order

proof fn folder_reads_the_same(folder: [u8], path: [u8], reading: Reading) {
  require is_folder(folder), folder.is_prefix_of(path)

  claim parts_until(path, folder.size, reading) == parts(folder, reading)

  same_start_has_same_parts(folder, path, folder.size, reading)
}

// Whether `path` is a folder of `cut` bytes, and then `name`.
spec fn is_path_to(path: [u8], cut: Int, name: [u8]) -> Bool {
  is_after_slash(path, cut)
    and path.size == cut + name.size
    and every at in 0..name.size { path[cut + at] == name[at] }
}

proof fn digits_follow_the_folder(path: [u8], cut: Int, name: [u8], at: Int) {
  require is_path_to(path, cut, name), 0 <= at

  claim digits_start(path, cut + at) == cut + digits_start(name, at)
  claim digits_end(path, cut + at) == cut + digits_end(name, at)
}

proof fn points_follow_the_folder(path: [u8], cut: Int, name: [u8], at: Int, reading: Reading) {
  require is_path_to(path, cut, name), -1 <= at

  claim is_inner_point_at(path, cut + at, reading) == is_inner_point_at(name, at, reading)
  claim is_leading_point_at(path, cut + at, reading) == is_leading_point_at(name, at, reading)
}

proof fn signs_follow_the_folder(path: [u8], cut: Int, name: [u8], at: Int, reading: Reading) {
  require is_path_to(path, cut, name), 0 <= at

  claim is_sign_at(path, cut + at, reading) == is_sign_at(name, at, reading)
  claim is_gap_at(path, cut + at, reading) == is_gap_at(name, at, reading)
}

proof fn gaps_follow_the_folder(path: [u8], cut: Int, name: [u8], end: Int, reading: Reading) {
  require is_path_to(path, cut, name), 0 < end
  decreases end

  claim gap_start(path, cut + end, reading) == cut + gap_start(name, end, reading)

  if end > 1 { gaps_follow_the_folder(path, cut, name, end - 1, reading) }
}

proof fn numbers_follow_the_folder(path: [u8], cut: Int, name: [u8], end: Int, reading: Reading) {
  require is_path_to(path, cut, name), is_digit_at(name, end - 1)

  spec start = number_start(name, end, reading)
  claim number_start(path, cut + end, reading) == cut + start
  claim number_at(path, cut + start, reading) == number_at(name, start, reading)

  run = digits_start(name, end)
  point = digits_end(name, start)
  points_follow_the_folder(path, cut, name, run - 1, reading)
  digits_follow_the_folder(path, cut, name, start)
  points_follow_the_folder(path, cut, name, point, reading)
  digits_follow_the_folder(path, cut, name, point + 1)
}

proof fn parts_follow_the_folder(path: [u8], cut: Int, name: [u8], end: Int, reading: Reading) {
  require is_path_to(path, cut, name), 0 <= end <= name.size
  decreases end

  claim parts_until(path, cut + end, reading)
    == parts_until(path, cut, reading) + parts_until(name, end, reading)

  if end > 0 {
    signs_follow_the_folder(path, cut, name, end - 1, reading)
    if is_digit_at(name, end - 1) {
      numbers_follow_the_folder(path, cut, name, end, reading)
      parts_follow_the_folder(path, cut, name, number_start(name, end, reading), reading)
    } else if is_gap_at(name, end - 1, reading) {
      gaps_follow_the_folder(path, cut, name, end, reading)
      parts_follow_the_folder(path, cut, name, gap_start(name, end, reading), reading)
    } else {
      parts_follow_the_folder(path, cut, name, end - 1, reading)
    }
  }
}

// Whether each part's rank tells if it's a number, a gap or neither, and each number is in its
// shortest form. Of two such parts that differ, one is lower.
spec fn are_told_apart(list: [Part], reading: Reading) -> Bool {
  every at in 0..list.size {
    (list[at].rank == reading.ranking['0']) == (list[at].number is not none)
      and (list[at].rank == reading.ranking[' ']) == (list[at].gap is not none)
      and if list[at].number is some(number) { is_shortest(number) }
  }
}

proof fn parts_are_told_apart(name: [u8], end: Int, reading: Reading) {
  require keeps_numbers_and_gaps_apart(reading), 0 <= end <= name.size
  decreases end

  claim are_told_apart(parts_until(name, end, reading), reading)

  if is_digit_at(name, end - 1) {
    parts_are_told_apart(name, number_start(name, end, reading), reading)
  } else if is_gap_at(name, end - 1, reading) {
    parts_are_told_apart(name, gap_start(name, end, reading), reading)
  } else if end > 0 {
    parts_are_told_apart(name, end - 1, reading)
  }
}

// If the middle list left the others' shared start, it would go before both or after both.
proof fn middle_shares_the_start(
  first: [Part],
  middle: [Part],
  last: [Part],
  count: Int,
  reading: Reading,
) {
  require 0 <= count <= first.size, count <= last.size, first[..count] == last[..count]
  require not key_of(middle).less(key_of(first)), not key_of(last).less(key_of(middle))
  require are_told_apart(first, reading), are_told_apart(middle, reading)
  require reading.ranking['0'] != reading.ranking[' ']
  decreases count

  claim count <= middle.size and middle[..count] == first[..count]

  if count > 0 {
    at = count - 1
    middle_shares_the_start(first, middle, last, at, reading)
    if at == middle.size or is_lower_part(middle[at], first[at]) {
      keys_go_by_parts(middle, first, at)
    } else if is_lower_part(last[at], middle[at]) {
      keys_go_by_parts(last, middle, at)
    } else if middle[at].number is some(x) and first[at].number is some(y) {
      shortest_numbers_are_told_apart(x, y)
    }
  }
}

proof fn a_folder_gap_ends_a_folder(name: [u8], end: Int, list: [Part], reading: Reading) {
  require 0 <= end <= name.size, list.is_prefix_of(parts_until(name, end, reading))
  require list.size > 0, list[list.size - 1].gap == :folder
  decreases end

  claim is_in_folder_like(name, list, reading)

  if is_digit_at(name, end - 1) {
    a_folder_gap_ends_a_folder(name, number_start(name, end, reading), list, reading)
  } else if not is_gap_at(name, end - 1, reading) {
    a_folder_gap_ends_a_folder(name, end - 1, list, reading)
  } else if list.size <= parts_until(name, gap_start(name, end, reading), reading).size {
    a_folder_gap_ends_a_folder(name, gap_start(name, end, reading), list, reading)
  } else {
    // This slash is where the name is cut.
    folder_reads_the_same(name[..end], name, reading)
  }
}
