// What the tests make their names from.
import ./order { Name, Options, Reading }

// How the program reads a name.
pub fn real_reading(is_decimal: Bool = false) -> Reading {
  Reading(Options { decimal: is_decimal })
}

// Generated text seldom has numbers, signs or separators, so tests build names from these.
pub table Fragment | text: Str {
  letter           | "a"
  capital          | "A"
  accent           | "é"
  zero             | "0"
  two              | "2"
  five             | "5"
  ten              | "10"
  half_wrap        | "2147483648"
  full_wrap        | "4294967296"
  huge             | "340282366920938463463374607431768211456"
  half             | "0.5"
  fraction         | ".250"
  minus            | "-"
  plus             | "+"
  space            | " "
  underscore       | "_"
  point            | "."
  slash            | "/"
  comma            | ","
  bracket          | "("
}

pub fn spelled(fragments: [Fragment]) -> Text { fragments.map(fragment => fragment.text).join("") }

// There are few of these, so that a generated list has repeats.
pub type ItemNumber = Int where 0 <= it <= 12

// Names that sort as these numbers do.
pub fn items(numbers: [Int]) -> List<Name> {
  reading = real_reading()
  numbers.map(number => Name(copy "item {number}".bytes, reading))
}
