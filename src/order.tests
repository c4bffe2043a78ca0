import random
import ./new_model
import ./samples { Fragment, real_reading, spelled }

fn name(text: Str, is_decimal: Bool = false) -> Name {
  Name(copy text.bytes, real_reading(is_decimal))
}

fn rises(texts: [Str]) -> Bool { texts.map(text => name(text)).is_sorted() }
fn rises_with_decimals(texts: [Str]) -> Bool { texts.map(text => name(text, true)).is_sorted() }

fn sorted_texts(texts: [Text], is_decimal: Bool) -> List<Text> {
  in_new_order(texts.map(text => name(text, is_decimal))).map(found => found.bytes.utf8_lossy())
}

test "numbers go by value, whatever their length and padding" {
  expect rises(["item", "item 0", "item 2", "item 010", "item 11", "item 0099", "item 100"])
  expect rises(["2", "2147483649", "4294967297", "18446744073709551617", "18446744073709551618"])
  expect rises(["9".repeat(300), "1" + "0".repeat(300), "9".repeat(70_000), "1".repeat(70_001)])
  expect rises(["2 z", "02 zz", "10 a"])
}

test "case, separators and earlier padding don't hide a number" {
  expect rises(["item 1", "Item 2", "item 10", "ITEM_11", "Item - 100"])
  expect rises(["disc 1 track 1", "disc 01 track 2", "disc 1 track 10", "disc 001 track 11"])
  expect rises(["t -10", "T_-3", "t 2", "t +3", "T-4"])
}

type Digit = Int where 0 <= it <= 9

fn number(digits: [Digit]) -> Text { digits.map(digit => "{digit}").join("") }

test "the lower number goes first, whether or not either has a space after its word" (
  start: List<Fragment>,
  low: List<Digit>,
  extra: List<Digit>,
  low_end: List<Fragment>,
  high_end: List<Fragment>,
) {
  word = spelled(start) + each("m", "M", "é")
  expect rises([
    "{word}{each("", " ")}0{number(low)}x{spelled(low_end)}",
    "{word}{each("", " ")}1{number(extra + low)}x{spelled(high_end)}",
  ])
}

const letters: List<u8> = concat(["abcdefghijklmnopqrstuvwxyzABCDEFGHIJKLMNOPQRSTUVWXYZ"])
  + List.filled_by(128, at => u8(128 + at))

// Every byte that's neither a digit nor a separator.
const characters: List<u8> =
  List.filled_by(255, at => u8(at + 1)).filter(byte => not "0123456789 \t-_./".bytes.has(byte))

test "a space is read before a number after each letter, and after no other character" {
  reading = real_reading()
  for byte in characters {
    is_first = Name(['x', byte, '2'], reading) < Name(['x', byte, ' ', '3'], reading)
    expect is_first == letters.has(byte)
  }
}

test "a file goes before its copies, however they're marked" (
  start: List<Fragment>,
  count: List<Digit>,
  extension_end: List<Fragment>,
) {
  stem = spelled(start) + each("m", "7", ")")
  extension = each(".z", ".Z", ".é") + spelled(extension_end)
  n = "1{number(count)}"
  for mark in [" {n}", "-{n}", "_{n}", ".{n}", ". {n}", " ({n})", " copy", " - Copy", "_old"] {
    expect rises([stem + extension, stem + mark + extension])
  }

  if not stem.ends_with("7") { expect rises([stem + extension, stem + n + extension]) }
}

test "digits that are added to a number make another number, and not a copy" {
  expect rises(["-71.z", "-7.z", "7.z", "71.z"])
}

test "a point starts an extension before each letter, and before no other character" {
  reading = real_reading()
  for byte in characters {
    is_first = Name(['x', '.', byte, 'z'], reading) < Name(['x', ' ', byte, 'y'], reading)
    expect is_first == letters.has(byte)
  }
}

// Whether it starts with `folder`, or with another that reads like it. `folder` ends with a slash.
fn is_in_folder(path: Str, folder: Str, is_decimal: Bool) -> Bool {
  for at, byte in path.bytes {
    if byte == '/' and new_model.read_alike(path[..at + 1], folder, is_decimal) { return true }
  }

  false
}

test "nothing from outside a folder comes between two of its files" (
  start: List<Fragment>,
  files: List<List<Fragment>>,
  endings: List<List<Fragment>>,
) {
  stem = spelled(start)
  folder = "{stem}/"
  paths = files.map(file => folder + spelled(file)) + endings.map(end => stem + spelled(end))
  is_decimal = each(false, true)
  sorted = sorted_texts(paths, is_decimal)
  first = sorted.find_where(path => path.starts_with(folder)) else return
  last = sorted.find_last_where(path => path.starts_with(folder)) else return
  for path in sorted[first..last] { expect is_in_folder(path, folder, is_decimal) }
}

test "the same folder before every name never changes their order" (
  start: List<Fragment>,
  spellings: List<List<Fragment>>,
) {
  folder = "{spelled(start)}/"
  texts = spellings.map(fragments => spelled(fragments))
  is_decimal = each(false, true)
  expect sorted_texts(texts.map(text => folder + text), is_decimal)
    == sorted_texts(texts, is_decimal).map(text => folder + text)
}

test "a sign counts only where a number could begin a word" {
  expect rises(["-100", "-20", "-3", "0", "+1", "2", "+10"])
  before = each("t ", "t\t", "t_", "t(", "t[", "t=", "t/")
  expect rises(["{before}-10", "{before}-2", "{before}1", "{before}+2", "{before}3"])
  expect rises(["file-2", "file-10"])
  expect rises(["2027-01-06", "2027-1-20", "2027-10-01"])
  expect rises(["a - 2", "a - 10"]) and rises(["a--2", "a--10"]) and rises(["(a)-2", "(a)-10"])
  expect rises(["0 a", "-0 b", "+0 c", "-000 d"])
}

type Coordinates = (i8, i8, Int)

test "coordinates go by their values, from the first to the last" (points: List<Coordinates>) {
  between = each(",", ", ", " ", "\t", "_", "/", " y=")
  (start, end) = each(("", ""), ("tile ", ".png"), ("(", ")"), ("[", "]"))
  texts = points.sorted().map(((x, y, z)) => "{start}{x}{between}{y}{between}{z}{end}")
  expect sorted_texts(texts.reversed(), each(false, true)) == texts
}

test "a sign may follow just the characters that the README lists" {
  reading = real_reading()
  for byte in characters + concat([" \t-_./"]) {
    is_sign = Name(['x', byte, '-', '3'], reading) < Name(['x', byte, '-', '2'], reading)
    expect is_sign == " \t_([=/,".bytes.has(byte)
  }
}

test "a run of separators is one break, which ranks as a space" {
  expect rises(["a_1", "a 2", "a-3", "a.4", "a - 6", "a\t7", "a8", "a b", "a!", "ab"])
  expect rises(["a\x1fz", "a/", "a//c", "a/.b", "a/5", "a - /6", "a./d", "a.a", "a 1"])
  expect rises(["a\x1fz", "a.b", "a .c", "a_..d", "a.", "a.(", "a-1", "a. b", "a c", "a!"])
  expect rises(["1.9", "1.10", "1.10.1"])
  expect rises(["1,000", "999"])
}

fn indent(are_tabs: [Bool]) -> Text {
  are_tabs.map(is_tab => if is_tab { "\t" } else { " " }).join("")
}

test "indenting names only matters if they read alike" (
  a: List<Fragment>,
  b: List<Fragment>,
  a_tabs: List<Bool>,
  b_tabs: List<Bool>,
) {
  left = spelled(a)
  right = spelled(b)
  if new_model.read_alike(left, right) { return }
  expect rises([indent(a_tabs) + left, indent(b_tabs) + right]) == rises([left, right])
}

test "names that would tie go by their bytes" {
  expect rises(["Item 2", "item 02", "item 2", "item_2", "Item 3"])
}

test "other characters rank as the old code ranks them" {
  reading = real_reading()
  for a in characters {
    // The endings show that a tie between the characters lets the rest of the name decide.
    first = Name(['x', a, 'z'], reading)
    expected = legacy.verdicts(first.bytes, characters.map(b => ['x', b, 'y']))
    for at, b in characters {
      expect (first < Name(['x', b, 'y'], reading)) == (expected[at] == :before)
    }
  }
}

test "the order matches the model" (head: List<Fragment>, a: List<Fragment>, b: List<Fragment>) {
  left = spelled(head + a)
  right = spelled(head + b)
  is_decimal = each(false, true)
  expect (name(left, is_decimal) < name(right, is_decimal))
    == new_model.precedes(left, right, is_decimal)
}

fn expect_the_model_order(alphabet: [Str], max_size: Int, is_decimal: Bool) {
  var texts: List<Text> = [""], longest: List<Text> = [""]
  for _ in 0..max_size {
    longest = longest.flat_map(text => alphabet.map(last => "{text}{last}"))
    texts.extend(longest)
  }

  sorted = sorted_texts(texts, is_decimal)
  for at in 1..sorted.size {
    expect new_model.precedes(sorted[at - 1], sorted[at], is_decimal)
  }
}

test "every short name has the place that the model gives it" {
  alphabet = ["a", "é", "2", " ", "\t", "-", "_", ".", "/", "(", "\x01"]
  expect_the_model_order(alphabet, 4, each(false, true))
}

test "every short measurement and version has the place that the model gives it" {
  expect_the_model_order(["0", "1", "9", ".", "-"], 6, true)
  expect_the_model_order(["0", "1", ".", "a"], 7, true)
}

test "every short run of signs, points and slashes has the place that the model gives it" {
  expect_the_model_order(["5", ".", "-", "+", " ", ",", "/"], 5, each(false, true))
}

test "a shuffled list sorts the same" (spellings: List<List<Fragment>>, seed: u64) {
  is_decimal = each(false, true)
  var names = spellings.map(fragments => name(spelled(fragments), is_decimal))
  expected = in_new_order(names)
  var generator = random.new(seed)
  generator.shuffle(edit names)
  expect in_new_order(names) == expected
}

test "measurements go by their exact value, among whole numbers" {
  expect rises_with_decimals(["-10", "-1.5", "-1.25", "-1", "-0.5", "-0.05", "0", "0.125", "+0.5"])
  expect rises_with_decimals(["0.5", "1", "1.05", "1.25", "01.5", "9.99", "10"])
  expect rises_with_decimals(["t -0.5", "t 0.125", "t-0.25", "t0.3", "t_0.5"])
  zeros = "0".repeat(70_000)
  expect rises_with_decimals(["-0.{zeros}1", "0", "0.{zeros}09", "0.{zeros}1", "0.{zeros}11"])
  expect rises_with_decimals(["1{zeros}", "1{zeros}.25", "1{zeros}.5", "1{zeros}1.1"])
}

// A size in hundredths, and whether it's written with any zero before its point.
type Hundredths = (i8, Bool)

fn written(size: Hundredths) -> Text {
  (value, has_zero) = size
  digits = Int(value).abs().zero_pad(if has_zero { 3 } else { 2 })
  "{if value < 0 { "-" } else { "" }}{digits[..digits.size - 2]}.{digits[digits.size - 2..]}"
}

test "sizes go by their value, whether or not a zero stands before the point" (
  sizes: List<Hundredths>,
) {
  start = each("", "drill ", "t/", "x,", "1.5_")
  end = each("", " in", ".jpg")
  texts = sizes.sorted().map(size => "{start}{written(size)}{end}")
  expect sorted_texts(texts.reversed(), true) == texts
}

test "a measurement reads the same without its zero, wherever a sign may stand" (
  start: List<Fragment>,
  first: Digit,
  others: List<Digit>,
  end: List<Fragment>,
) {
  head = spelled(start) + each(" ", "\t", "_", "(", "[", "=", "/", ",") + each("", "-", "+")
  tail = ".{first}{number(others)}x{spelled(end)}"
  expect name(head + tail, true).key == name("{head}0{tail}", true).key
}

test "what follows a measurement is never taken for more of its digits" {
  reading = real_reading(is_decimal: true)
  (low, high) = each(("1", "1.01"), ("1.5", "1.59"), ("-1.01", "-1"), ("-1.59", "-1.5"))
  for byte in characters + concat([" /"]) {
    expect Name(concat([low]) + [byte], reading) < Name(concat([high]) + [byte], reading)
  }
}

test "zeros at a measurement's end don't count, so the rest and then the bytes decide" {
  expect rises_with_decimals(["1.5", "1.50", "1.500 a", "1.5 b", "1.50 c"])
  expect rises_with_decimals(["2", "2.0", "2.00", "2.0/z", "2.a", "2.0.b", "2.c", "2.0 a", "2 b"])
  expect rises_with_decimals(["-0.01 z", "0 a", "-0.0 b", "+0.00 c", "-0 d"])
}

test "a decimal point needs a digit after it, and a comma isn't one" {
  expect rises_with_decimals(["0.1", ".25", ".5", "5.", "5..5", "5. 25", "5.-30", "5.1"])
  expect rises_with_decimals(["scan 2.jpg", "scan 2.25.jpg", "scan 2.5.jpg", "scan 3.jpg"])
  expect rises_with_decimals(["3,5", "3,25", "3,000100.25", "3,100.5", "3.1"])
  expect rises_with_decimals(["backup 2.25z", "backup 2.7z", "section 1.10", "section 1.9"])
}

test "any other point before a number is still a separator" {
  expect rises_with_decimals(["t 1", "t.5", "t-.6", "t..7", "t --.8", "t . 9", "t.25"])
  expect rises_with_decimals([".1.2.3", ".1.25", "-.1.3", ".1.5", ".2.1", "0"])
  expect rises_with_decimals(["t:.5", "t:.25", "t:0"]) and rises_with_decimals(["t+.5", "t+.25"])
}

test "three or more joined runs go piece by piece" {
  expect rises_with_decimals(["0.75", "1.9.2", "1.9.10", "1.9.10.2", "1.9.10.11", "1.10.1", "2.5"])
  expect rises_with_decimals(["2027.01.06", "2027.1.10", "2027.10.01"])
  expect rises_with_decimals(["1.2.3..1.25", "1.2.3..1.5", "1.2.3-1.75"])
}

test "a version goes before the measurements that are above its first piece" {
  expect rises_with_decimals(["1", "1.0", "1 8", "1.9.2", "1 10", "1 mm", "1.05", "1.10", "1.9"])
}

type Pieces = (Digit, Digit, Digit, List<Digit>)

test "a version keeps its place among names that hold no measurement" (
  pieces: Pieces,
  others: List<List<Fragment>>,
) {
  version =
    each("", "-", "v") + ([pieces.0, pieces.1, pieces.2] + pieces.3).map(n => "{n}").join(".")

  // No point in these has a digit right after it.
  endings = others.map(other => spelled(other).replace(".", ". "))
  texts = endings + endings.map(end => "{version[..version.find_or_end('.')]}{end}") + [version]
  expect sorted_texts(texts, true) == sorted_texts(texts, false)
}
