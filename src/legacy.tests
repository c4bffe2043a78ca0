// These tests call the real C code. They pin its faults as well as what it gets right.
import ./old_model
import ./samples { Fragment, spelled }

fn verdict(a: Str, b: Str) -> Verdict { verdicts(copy a.bytes, [copy b.bytes])[0] }

test "it gets the easy cases right" {
  expect verdict("item 2", "item 10") == :before
  expect verdict("item 10", "item 2") == :after
  expect verdict("item", "item 2") == :before
  expect verdict("item 02", "item 10") == :before
  expect verdict("", "a") == :before
  expect verdict("", "") == :tie
}

test "long numbers wrap" {
  expect verdict("4294967297", "2") == :before
  expect verdict("4294967297", "1") == :tie
  expect verdict("1", "2147483649") == :contradictory
}

test "padded numbers go by text among themselves, and by value otherwise" {
  expect verdict("02", "5") == :before
  expect verdict("5", "010") == :before
  expect verdict("010", "02") == :before
}

test "any dash is a minus, and spaces are skipped" {
  expect verdict("file-10", "file-2") == :before
  expect verdict("a b", "ab") == :tie
}

test "the ranking is space, punctuation, digits, letters in either case, and the rest" {
  ranking = Legacy.ranking()
  ranks = "\t !_~09azé".bytes.first_items(10).map(byte => ranking[byte])
  expect ranks.is_sorted() and Set.of(ranks).size == 10
  expect ranking['A'] == ranking['a'] and ranking['Z'] == ranking['z']
}

test "every byte has the rank that's written down for it" {
  expect Legacy.ranking() == old_model.ranking()
}

test "no other byte has the rank of 0 or of the space" {
  ranking = Legacy.ranking()
  byte: u8 = each('0', ' ')
  expect ranking.count(rank => rank == ranking[byte]) == 1
}

test "the comparison follows that ranking, for every two bytes" {
  names: List<CName> = List.filled_by(255, at => ['x', u8(at + 1), 'y'])
  for name in names {
    expect verdicts(name, names) == names.map(other => old_model.verdict(name, other))
  }
}

test "each verdict is the model's, whatever else the call asks about" (
  head: List<Fragment>,
  tails: List<List<Fragment>>,
) {
  set_time_limit(120s)
  names: List<CName> = tails.map(tail => spelled(head + tail).into_bytes())
  for name in names {
    expect verdicts(name, names) == names.map(other => old_model.verdict(name, other))
  }
}

test "one call answers for names of different lengths" {
  others: List<CName> = ["c 100 long", "", "B 7", "a"].map(text => copy text.bytes)
  expect verdicts(copy "b 7".bytes, others) == [:before, :after, :tie, :after]
  expect verdicts([], []) == []
}
