// Splits a file into lines, whether it's a list or a plan.

// The lines come without their endings and byte-order marks.
pub fn lines_in(contents: [u8]) -> List<[u8]> {
  var lines = contents.split('\n').map(line => trim_line(line))

  // What follows the last LF is a line only if something is left of it.
  if lines.last() is some(rest) and rest.is_empty() { lines.truncate(lines.size - 1) }

  lines
}

const byte_order_mark: Str = "\u{feff}"

// Every line is read alike, since shuffling or joining lists can put a file's first line anywhere.
fn trim_line(line: [u8]) -> [u8] {
  var text = line.trim_end_chars("\r")
  while text.strip_prefix(byte_order_mark) is some(rest) { text = rest }
  text
}
