// Writes a name so that a reader can tell exactly which one it is.
import codec
import unicode

// Escapes whatever could control a terminal, is invisible, or is another way to write the same
// letter, as e followed by an accent is. Letters that only resemble each other, such as the Latin
// and the Cyrillic a, are left as they are, so that names in any script can be read.
pub fn quoted(name: [u8]) -> Text {
  is_composed = is_in_nfc(name)
  var text = "\"", at = 0
  while at < name.size {
    if name.decode_char(at) is some((char, size)) and is_plain(char, is_composed) {
      text.push_char(char)
      at += size
    } else {
      text.add(codec.escape_bytes(name[at..at + 1]))
      at += 1
    }
  }

  text + "\""
}

fn is_in_nfc(name: [u8]) -> Bool {
  if name.is_ascii() { return true }
  text = name.utf8_lossy()
  unicode.nfc(text) == text
}

// Many scripts need their marks, so those are only escaped in a name that NFC would change.
fn is_plain(char: Char, is_name_composed: Bool) -> Bool {
  if char is ' '..='~' { return char is not '"' | '\\' }
  is_visible(char) and (is_name_composed or not may_change_in_nfc(char))
}

const blank_braille: Char = '\u{2800}'

fn is_visible(char: Char) -> Bool {
  unicode.is_printable(char) and not unicode.is_default_ignorable(char) and char != blank_braille
}

fn may_change_in_nfc(char: Char) -> Bool {
  // These are the Hangul and Kirat Rai letters that join the one before them, as a mark does.
  char is '\u{1161}'..='\u{11c2}' | '\u{16d67}'
    or unicode.category(char) is :nonspacing_mark | :spacing_mark | :enclosing_mark
    or not is_in_nfc("{char}")
}
