test "ordinary names print as they are, in any script" {
  name = each("Zoë's 2", "том 2", "第2巻", "제2권", "हिन्दी", "ที่ 2", "🙂")
  expect quoted(name) == "\"{name}\""
}

test "quotes, backslashes, control characters and invalid bytes are escaped" {
  expect quoted("a\t\"b\"\\\x1b[2J\u{202e}") == `"a\t\"b\"\\\x1b[2J\xe2\x80\xae"`
  expect quoted([0x63, 0xe9, 0x32]) == `"c\xe92"`
  expect quoted("\r\n\x7f") == `"\r\n\x7f"`
}

test "a lone byte is escaped as std would escape it, apart from the apostrophe" {
  for code in 0..256 {
    expected = if code == '\'' { "'" } else { codec.escape_bytes([u8(code)]) }
    expect quoted([u8(code)]) == "\"{expected}\""
  }
}

test "an invisible character is escaped" {
  expect quoted("a\u{200b}b") == `"a\xe2\x80\x8bb"`

  hidden = each("\u{ad}", "\u{34f}", "\u{200d}", "\u{2060}", "\u{3164}", "\u{fe0f}", "\u{feff}")
  expect quoted("a{hidden}b") == "\"a{codec.escape_bytes(hidden)}b\""
}

test "a character that passes for a space, or has no agreed shape, is escaped" {
  blank = each("\u{a0}", "\u{2009}", "\u{2800}", "\u{3000}", "\u{e000}", "\u{10ffff}")
  expect quoted("a{blank}b") == "\"a{codec.escape_bytes(blank)}b\""
}

test "a letter, mark or symbol whose shape is blank is escaped" {
  blank = each("\u{2800}", "\u{fffc}", "\u{13441}", "\u{13442}", "\u{16fe4}", "\u{1d159}")
  expect quoted("a{blank}b") == "\"a{codec.escape_bytes(blank)}b\""
}

test "a letter that's written another way is escaped, and the rest stays readable" {
  expect quoted("Zoe\u{308} é") == `"Zoe\xcc\x88 é"`
  expect quoted("мои\u{306}") == `"мои\xcc\x86"`
  expect quoted("2 \u{212a}") == `"2 \xe2\x84\xaa"`
  expect quoted("q\u{307}\u{323}") == `"q\xcc\x87\xcc\xa3"`
}

test "an invalid byte doesn't hide a letter that's written another way" {
  expect quoted(concat([[u8(0xff)], " e\u{301}"])) == `"\xff e\xcc\x81"`
}

test "no character prints unsafely, invisibly, as a space or as its decomposed form does" {
  set_time_limit(120s)
  for code in 0..=0x10ffff {
    char = Char.of(u32(code)) else continue
    name = "{char}"
    printed = quoted(name)
    is_blank = unicode.trim(name).is_empty()
    if is_blank or char.is_unsafe_to_print() or unicode.is_default_ignorable(char) {
      expect printed.bytes.all(byte => byte is ' '..='~')
    }

    decomposed = unicode.nfd(name)
    if decomposed != name {
      expect unicode.nfc(quoted(decomposed)) != unicode.nfc(printed)
    }
  }
}

test "a Kirat Rai vowel that's written in two parts is escaped" {
  expect quoted("\u{16d6a}") == "\"\u{16d6a}\""
  expect quoted("\u{16d63}\u{16d68}") == "\"\u{16d63}\\xf0\\x96\\xb5\\xa8\""
}

test "no character prints as any spelling of it in two parts does" {
  set_time_limit(120s)
  for code in 0..=0x10ffff {
    char = Char.of(u32(code)) else continue
    name = "{char}"
    decomposed = unicode.nfd(name)
    for (at, _) in unicode.char_indices(decomposed) {
      spelling = unicode.nfc(decomposed[..at]) + unicode.nfc(decomposed[at..])
      if spelling != name {
        expect unicode.nfc(quoted(spelling)) != unicode.nfc(quoted(name))
      }
    }
  }
}
