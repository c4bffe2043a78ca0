import ./legacy { Legacy }
import ./samples { Fragment, spelled }

test "each pair of different names is asked about once, in the new order" (
  spellings: List<List<Fragment>>,
) {
  ranking = Legacy.ranking()
  names = spellings.map(fragments => Name(spelled(fragments).into_bytes(), ranking))
  var expected = Map<(List<u8>, List<u8>), Verdict>()
  for a in names {
    for at, verdict in legacy.verdicts(a.bytes, names.map(b => b.bytes)) {
      if a < names[at] { expected[(a.bytes, names[at].bytes)] = verdict }
    }
  }

  distinct = distinct_names(names)
  each_verdict(distinct, (first, second, verdict) => {
    expect expected.swap_remove((distinct[first], distinct[second])) == verdict
  })

  expect expected.is_empty()
}
