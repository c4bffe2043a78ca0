// Why a folder's files stay together. Their parts all start with the folder's, so the parts of any
// name between two of them do too, and that name can be cut at a slash to read like the folder.
part of order

// Whatever follows a folder's last slash in the same gap changes nothing.
proof fn folder_ends_with_its_gap(folder: [u8], name: [u8], start: Int, reading: Reading) {
  require is_folder(folder), folder.is_prefix_of(name), 0 <= start < folder.size
  require not is_gap_at(name, start - 1), every at in start..folder.size { is_gap_at(name, at) }

  claim parts(folder, reading) == parts_until(name, start, reading) + [gap_part(:folder, reading)]

  same_start_has_same_parts(folder, name, start, reading)
}

proof fn files_start_with_their_folder(folder: [u8], name: [u8], end: Int, reading: Reading) {
  require is_folder(folder), folder.is_prefix_of(name), folder.size <= end <= name.size
  decreases end

  claim parts(folder, reading).is_prefix_of(parts_until(name, end, reading))

  if is_digit_at(name, end - 1) {
    files_start_with_their_folder(folder, name, number_start(name, end, reading), reading)
  } else if not is_gap_at(name, end - 1) {
    files_start_with_their_folder(folder, name, end - 1, reading)
  } else if gap_start(name, end) >= folder.size {
    files_start_with_their_folder(folder, name, gap_start(name, end), reading)
  } else {
    folder_ends_with_its_gap(folder, name, gap_start(name, end), reading)
  }
}

// Whether each part's rank tells if it's a number, a gap or neither, and each number is in its
// shortest form. Of two such parts that differ, one is lower.
spec fn are_told_apart(list: [Part], reading: Reading) -> Bool {
  every at in 0..list.size {
    (list[at].rank == reading.ranking['0']) == (list[at].number is not none)
      and (list[at].rank == reading.ranking[' ']) == (list[at].gap is not none)
      and if list[at].number is some(number) { is_shortest(number) }
  }
}

proof fn parts_are_told_apart(name: [u8], end: Int, reading: Reading) {
  require keeps_numbers_and_gaps_apart(reading), 0 <= end <= name.size
  decreases end

  claim are_told_apart(parts_until(name, end, reading), reading)

  if is_digit_at(name, end - 1) {
    parts_are_told_apart(name, number_start(name, end, reading), reading)
  } else if is_gap_at(name, end - 1) {
    parts_are_told_apart(name, gap_start(name, end), reading)
  } else if end > 0 {
    parts_are_told_apart(name, end - 1, reading)
  }
}

// If the middle list left the others' shared start, it would go before both or after both.
proof fn middle_shares_the_start(
  first: [Part],
  middle: [Part],
  last: [Part],
  count: Int,
  reading: Reading,
) {
  require 0 <= count <= first.size, count <= last.size, first[..count] == last[..count]
  require not key_of(middle).less(key_of(first)), not key_of(last).less(key_of(middle))
  require are_told_apart(first, reading), are_told_apart(middle, reading)
  require reading.ranking['0'] != reading.ranking[' ']
  decreases count

  claim count <= middle.size and middle[..count] == first[..count]

  if count > 0 {
    at = count - 1
    middle_shares_the_start(first, middle, last, at, reading)
    if at == middle.size or is_lower_part(middle[at], first[at]) {
      keys_go_by_parts(middle, first, at)
    } else if is_lower_part(last[at], middle[at]) {
      keys_go_by_parts(last, middle, at)
    } else if middle[at].number is some(x) and first[at].number is some(y) {
      shortest_numbers_are_told_apart(x, y)
    }
  }
}

proof fn a_folder_gap_ends_a_folder(name: [u8], end: Int, list: [Part], reading: Reading) {
  require 0 <= end <= name.size, list.is_prefix_of(parts_until(name, end, reading))
  require list.size > 0, list[list.size - 1].gap == :folder
  decreases end

  claim is_in_folder_like(name, list, reading)

  if is_digit_at(name, end - 1) {
    a_folder_gap_ends_a_folder(name, number_start(name, end, reading), list, reading)
  } else if not is_gap_at(name, end - 1) {
    a_folder_gap_ends_a_folder(name, end - 1, list, reading)
  } else if list.size <= parts_until(name, gap_start(name, end), reading).size {
    a_folder_gap_ends_a_folder(name, gap_start(name, end), list, reading)
  } else if name[end - 1] != '/' {
    a_folder_gap_ends_a_folder(name, end - 1, list, reading)
  } else {
    // This slash is where the name is cut.
    folder_ends_with_its_gap(name[..end], name, gap_start(name, end), reading)
  }
}
