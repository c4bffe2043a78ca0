import ./samples { Fragment, real_reading, spelled }

test "each pair that differs is found once, with its names in the new order" (
  spellings: List<List<Fragment>>,
) {
  reading = real_reading()
  names = spellings.map(fragments => Name(spelled(fragments).into_bytes(), reading))
  var expected = Map<(List<u8>, List<u8>), Verdict>()
  for a in names {
    for at, verdict in legacy.verdicts(a.bytes, names.map(b => b.bytes)) {
      if a < names[at] { expected[(a.bytes, names[at].bytes)] = verdict }
    }
  }

  distinct = distinct_names(names)
  pair_count = expected.size
  total = find_differences(distinct, none, pair => {
    expect pair.verdict != :before
    expect expected.swap_remove((distinct[pair.first], distinct[pair.second])) == pair.verdict
  })

  expect expected.values().all(verdict => verdict == :before)
  expect total == pair_count - expected.size
  expect pair_count == distinct.size * (distinct.size - 1) / 2
}
