// Generated text seldom has numbers, signs or separators, so tests build names from these.
pub table Fragment | text: Str {
  letter           | "a"
  capital          | "A"
  accent           | "é"
  zero             | "0"
  two              | "2"
  five             | "5"
  ten              | "10"
  half_wrap        | "2147483648"
  full_wrap        | "4294967296"
  huge             | "340282366920938463463374607431768211456"
  half             | "0.5"
  fraction         | ".250"
  minus            | "-"
  plus             | "+"
  space            | " "
  underscore       | "_"
  point            | "."
  slash            | "/"
  comma            | ","
  bracket          | "("
}

pub fn spelled(fragments: [Fragment]) -> Text { fragments.map(fragment => fragment.text).join("") }
