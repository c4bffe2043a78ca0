test "every sum is what adding up a plain list gives" (start: List<i8>, changes: List<(u8, i8)>) {
  var plain = start.map(value => Int(value))
  var counts = Counts(plain)
  for (at, amount) in changes {
    if plain.is_empty() { break }
    plain[at % plain.size] += amount
    counts.add(at % plain.size, amount)
  }

  expect counts.values == plain
  for end in 0..=plain.size { expect counts.sum_before(end) == plain[..end].sum() }
}
