import big
import random
import ./legacy { Legacy }
import ./samples { Fragment, spelled }

fn name(text: Str) -> Name { Name(copy text.bytes, Legacy.ranking()) }

fn rises(texts: [Str]) -> Bool { texts.map(text => name(text)).is_sorted() }

test "numbers go by value, whatever their length and padding" {
  expect rises(["item", "item 0", "item 2", "item 010", "item 11", "item 0099", "item 100"])
  expect rises(["2", "2147483649", "4294967297", "18446744073709551617", "18446744073709551618"])
  expect rises(["9".repeat(300), "1" + "0".repeat(300), "9".repeat(70_000), "1".repeat(70_001)])
  expect rises(["2 z", "02 zz", "10 a"])
}

test "case, separators and earlier padding don't hide a number" {
  expect rises(["item 1", "Item 2", "item 10", "ITEM_11", "Item - 100"])
  expect rises(["disc 1 track 1", "disc 01 track 2", "disc 1 track 10", "disc 001 track 11"])
  expect rises(["t -10", "T_-3", "t 2", "t +3", "T-4"])
}

test "a sign counts only where a number could begin a word" {
  expect rises(["-100", "-20", "-3", "0", "+1", "2", "+10"])
  before = each("t ", "t\t", "t_", "t(", "t[", "t=")
  expect rises(["{before}-10", "{before}-2", "{before}1", "{before}+2", "{before}3"])
  expect rises(["file-2", "file-10"])
  expect rises(["2027-01-06", "2027-1-20", "2027-10-01"])
  expect rises(["a - 2", "a - 10"]) and rises(["a--2", "a--10"]) and rises(["(a)-2", "(a)-10"])
  expect rises(["0 a", "-0 b", "+0 c", "-000 d"])
}

test "a run of separators is one break, which ranks as a space" {
  expect rises(["a_1", "a 2", "a-3", "a.4", "a/5", "a - 6", "a\t7", "a b", "a!", "a1", "ab"])
  expect rises(["1.9", "1.10", "1.10.1"])
  expect rises(["1,000", "999"])
}

test "names that would tie go by their bytes" {
  expect rises(["Item 2", "item 02", "item 2", "item_2", "Item 3"])
}

test "other characters rank as the old code ranks them" {
  others =
    List.filled_by(255, at => u8(at + 1)).filter(byte => not "0123456789 \t-_./".bytes.has(byte))
  ranking = Legacy.ranking()
  for a in others {
    // The endings show that a tie between the characters lets the rest of the name decide.
    first = Name(['x', a, 'z'], ranking)
    expected = legacy.verdicts(first.bytes, others.map(b => ['x', b, 'y']))
    for at, b in others {
      expect (first < Name(['x', b, 'y'], ranking)) == (expected[at] == :before)
    }
  }
}

// A slow model of the README's rules, which reads numbers as big integers.
data Token { rank: u8, value: big.Integer = big.Integer.from_int(0) }

fn tokens(text: Str, ranking: Ranking) -> List<Token> {
  var found = List<Token>(), rest = text.bytes[..], previous: u8 = ' ', is_in_break = false
  while rest.first() is some(first) {
    has_sign = "+-".bytes.has(first) and " \t_([=".bytes.has(previous)
    unsigned = if has_sign { rest[1..] } else { rest }
    digits = unsigned[..unsigned.skip(0, ascii_set("0123456789"))]
    is_break = digits.is_empty() and " \t-_./".bytes.has(first)
    if not digits.is_empty() {
      spelling = if first == '-' { "-{digits.utf8_lossy()}" } else { digits.utf8_lossy() }
      value = big.Integer.parse_decimal(spelling, max_digits: digits.size) else panic("not digits")
      found.push(Token { rank: ranking['0'], value })

      previous = '0'
      rest = unsigned[digits.size..]
    } else {
      if not is_break { found.push(Token { rank: ranking[first] }) }
      if is_break and not is_in_break { found.push(Token { rank: ranking[' '] }) }
      previous = first
      rest = rest[1..]
    }

    is_in_break = is_break
  }

  found
}

fn model_precedes(a: Str, b: Str, ranking: Ranking) -> Bool {
  left = tokens(a, ranking)
  right = tokens(b, ranking)
  for at in 0..min(left.size, right.size) {
    if left[at].rank != right[at].rank { return left[at].rank < right[at].rank }
    if left[at].value != right[at].value { return left[at].value.compare(right[at].value) < 0 }
  }

  if left.size != right.size { left.size < right.size } else { a < b }
}

test "the order matches the model" (head: List<Fragment>, a: List<Fragment>, b: List<Fragment>) {
  left = spelled(head + a)
  right = spelled(head + b)
  expect (name(left) < name(right)) == model_precedes(left, right, Legacy.ranking())
}

test "a shuffled list sorts the same" (spellings: List<List<Fragment>>, seed: u64) {
  var names = spellings.map(fragments => name(spelled(fragments)))
  expected = in_new_order(names)
  var generator = random.new(seed)
  generator.shuffle(edit names)
  expect in_new_order(names) == expected
}
