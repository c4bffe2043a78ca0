// Why keys compare as their names' parts do. Lists that start with the same parts have keys that
// start the same, and a lower part has a key that's lower at the first byte where the two differ.
part of order

proof fn key_only_grows(list: [Part], count: Int) {
  require 0 <= count <= list.size
  decreases list.size

  claim key_of(list[..count]).is_prefix_of(key_of(list))

  if count < list.size { key_only_grows(list[..list.size - 1], count) }
}

proof fn keys_join(head: [Part], tail: [Part]) {
  decreases tail.size

  claim key_of(head + tail) == key_of(head) + key_of(tail)

  if tail.size > 0 { keys_join(head, tail[..tail.size - 1]) }
}

// Whether two strings first differ at `at`, where `a` has the lower byte.
spec fn is_lower_at(a: [u8], b: [u8], at: Int) -> Bool {
  0 <= at < a.size and at < b.size and a[at] < b[at] and every i in 0..at { a[i] == b[i] }
}

spec fn shared_size(a: [u8], b: [u8], from: Int) -> Int {
  decreases a.size - from
  claim result >= from
    and every at in from..result { 0 <= at < a.size and at < b.size and a[at] == b[at] }
  claim not (0 <= result < a.size and result < b.size and a[result] == b[result])

  if 0 <= from < a.size and from < b.size and a[from] == b[from] {
    shared_size(a, b, from + 1)
  } else {
    from
  }
}

proof fn lower_part_decides(head: [u8], a: [u8], b: [u8], at: Int, a_key: [u8], b_key: [u8]) {
  require is_lower_at(a, b, at), (head + a).is_prefix_of(a_key), (head + b).is_prefix_of(b_key)

  claim a_key.less(b_key)

  prove every i in 0..=head.size + at { a_key[i] == (head + a)[i] and b_key[i] == (head + b)[i] }
  prove a_key[..head.size + at] == b_key[..head.size + at]

  less_past(a_key, b_key, head.size + at)
}

proof fn keys_go_by_parts(a: [Part], b: [Part], at: Int) {
  require goes_first_at(a, b, at)

  claim key_of(a).less(key_of(b))

  head = key_of(b[..at])
  key_only_grows(b, at + 1)
  if at < a.size {
    key_only_grows(a, at + 1)
    if a[at].rank == b[at].rank and a[at].number is some(x) and b[at].number is some(y) {
      value_keys_go_by_value(x, y)
      lower_part_decides(
        head + [a[at].rank],
        value_key(x),
        value_key(y),
        deciding_value_byte(x, y),
        key_of(a),
        key_of(b),
      )
    } else {
      deciding = if a[at].rank == b[at].rank { 1 } else { 0 }
      lower_part_decides(head, part_key(a[at]), part_key(b[at]), deciding, key_of(a), key_of(b))
    }
  }
}

proof fn early_part_decides(a: [u8], a_end: Int, b: [u8], b_end: Int, reading: Reading) {
  require is_boundary(a, a_end, reading), is_boundary(b, b_end, reading)
  require parts_until(a, a_end, reading).size > 0
  require goes_first_at(
    parts_until(a, a_end, reading),
    parts_until(b, b_end, reading),
    parts_until(a, a_end, reading).size - 1,
  )

  claim key_of(parts(a, reading)).less(key_of(parts(b, reading)))

  parts_only_grow(a, a_end, a.size, reading)
  parts_only_grow(b, b_end, b.size, reading)  // What follows can't matter in either name.
  keys_go_by_parts(parts(a, reading), parts(b, reading), parts_until(a, a_end, reading).size - 1)
}

proof fn key_is_the_ranks(name: [u8], end: Int, reading: Reading) {
  require is_only_characters(name), 0 <= end <= name.size
  decreases end

  claim key_of(parts_until(name, end, reading)) == name[..end].map(byte => reading.ranking[byte])

  if end > 0 { key_is_the_ranks(name, end - 1, reading) }
}
