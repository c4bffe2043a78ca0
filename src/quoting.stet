// Writes a name so that a reader can tell exactly which one it is.
import codec
import unicode

// Escapes whatever could control a terminal, is invisible, or is another way to write the same
// letter, as e followed by an accent is. Letters that only resemble each other, such as the Latin
// and the Cyrillic a, are left as they are, so that names in any script can be read.
pub fn quoted(name: [u8]) -> Text {
  // The name can be read back, so two different names never give the same text.
  claim spells(result.bytes, name)

  is_composed = is_in_nfc(name)
  var text = "\"", at = 0
  while at < name.size {
    // What's been written so far reads back as the part of the name that's done.
    invariant text.size >= 1 and unescaped(text.bytes[1..]) == some(name[..at])

    spec before = text.bytes[1..]
    if plain_character(name, at, is_composed) is some(character) {
      text.add(character)
      proof plain_bytes_stand_for_themselves(character.bytes)
      proof pieces_join(before, character.bytes)
      at += character.size
    } else {
      piece = escaped(name[at])
      text.add(piece)
      proof pieces_join(before, piece.bytes)
      at += 1
    }
  }

  text + "\""
}

// The size of the name in quotes that `text` starts with, if it has only the escapes above.
pub fn quoted_size(text: [u8]) -> Int? {
  var rest = try text.strip_prefix("\"")
  loop {
    size = match rest {
      ['"', ..] => return text.size - rest.size + 1
      ['\\', 'x', '0'..='9' | 'a'..='f', '0'..='9' | 'a'..='f', ..] => 4
      ['\\', 't' | 'n' | 'r' | '\\' | '"', ..] => 2
      [] | ['\\', ..] => return none
      else => 1
    }

    rest = rest[size..]
  }
}

pub spec fn spells(text: [u8], name: [u8]) -> Bool {
  text.size >= 2
    and text[0] == '"'
    and text[text.size - 1] == '"'
    and unescaped(text[1..text.size - 1]) == some(name)
}

// What a reader makes of the text between the quotes. It's none if a quote there would end it
// early.
spec fn unescaped(text: [u8]) -> [u8]? {
  decreases text.size

  if text.size == 0 { return some([]) }
  (byte, size) = try first_byte(text)
  some([byte] + try unescaped(text[size..]))
}

// The byte that the start of `text` stands for, and how many bytes spell it.
spec fn first_byte(text: [u8]) -> (u8, Int)? {
  claim if result is some((_, size)) { 1 <= size <= text.size }

  match text {
    ['\\', 'x', high, low, ..] => (u8(16 * (try hex_value(high)) + (try hex_value(low))), 4)
    ['\\', 't', ..] => ('\t', 2)
    ['\\', 'n', ..] => ('\n', 2)
    ['\\', 'r', ..] => ('\r', 2)
    ['\\', '\\', ..] => ('\\', 2)
    ['\\', '"', ..] => ('"', 2)
    [] | ['\\', ..] | ['"', ..] => none
    [byte, ..] => (byte, 1)
  }
}

spec fn hex_value(digit: u8) -> Int? {
  match digit {
    '0'..='9' => digit - '0'
    'a'..='f' => digit - 'a' + 10
    else => none
  }
}

// Returns the character at `at`, unless it has to be escaped.
fn plain_character(name: [u8], at: Int, is_name_composed: Bool) -> Str? {
  claim if result is some(text) {
    0 <= at
      and at + text.size <= name.size
      and text.bytes == name[at..at + text.size]
      and every byte in text.bytes { byte is not '"' | '\\' }
  }

  (char, size) = try name.decode_char(at)
  if name[at] is '"' | '\\' or not is_plain(char, is_name_composed) { return none }
  name[at..at + size].utf8()
}

fn escaped(byte: u8) -> Text {
  claim unescaped(result.bytes) == some([byte])

  match byte {
    '\t' => `\t`
    '\n' => `\n`
    '\r' => `\r`
    '\\' => `\\`
    '"' => `\"`
    else => `\x` + codec.hex([byte])
  }
}

fn is_in_nfc(name: [u8]) -> Bool {
  if name.is_ascii() { return true }
  text = name.utf8_lossy()
  unicode.nfc(text) == text
}

// Many scripts need their marks, so those are only escaped in a name that NFC would change.
fn is_plain(char: Char, is_name_composed: Bool) -> Bool {
  if char is ' '..='~' { return true }
  is_visible(char) and (is_name_composed or not may_change_in_nfc(char))
}

fn is_visible(char: Char) -> Bool {
  unicode.is_printable(char) and not unicode.is_default_ignorable(char) and not is_drawn_blank(char)
}

// Unicode counts these as printable, and has no property for them.
table is_drawn_blank(char: Char) -> Bool {
  '\u{2800}'  => true  // Braille pattern blank
  '\u{fffc}'  => true  // object replacement character
  '\u{13441}' => true  // Egyptian hieroglyph full blank
  '\u{13442}' => true  // Egyptian hieroglyph half blank
  '\u{16fe4}' => true  // Khitan small script filler
  '\u{1d159}' => true  // musical symbol null notehead
  else        => false
}

fn may_change_in_nfc(char: Char) -> Bool {
  // These are the Hangul and Kirat Rai letters that join the one before them, as a mark does.
  char is '\u{1161}'..='\u{11c2}' | '\u{16d67}'..='\u{16d68}'
    or unicode.category(char) is :nonspacing_mark | :spacing_mark | :enclosing_mark
    or not is_in_nfc("{char}")
}

proof fn pieces_join(a: [u8], b: [u8]) {
  decreases a.size

  claim if unescaped(a) is some(x) and unescaped(b) is some(y) { unescaped(a + b) == some(x + y) }

  if first_byte(a) is some((_, size)) { pieces_join(a[size..], b) }
}

proof fn plain_bytes_stand_for_themselves(text: [u8]) {
  require every byte in text { byte is not '"' | '\\' }
  decreases text.size

  claim unescaped(text) == some(text)

  if text.size > 0 { plain_bytes_stand_for_themselves(text[1..]) }
}
