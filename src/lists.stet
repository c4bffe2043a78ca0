// Reads a saved list, which has one name on each line.
import io
import ./legacy { CName }
import ./order { Name, Reading }

pub data ZeroByte { line_number: Int }

// An empty line is a name too, so that an item's position is always its line number.
pub fn read_names(take input: io.Reader, reading: Reading) -> List<Name> {
  claim if succeeds {
    every name in result { name.is_read_by(reading) }
  }

  contents = input.read_all()
  var names = List<Name>()
  for at, line in lines_in(contents) {
    bytes = CName.of(copy line) else fail ZeroByte { line_number: at + 1 }
    names.push(Name(bytes, reading))
  }

  names
}

// The lines of a list or a plan, without their endings and byte-order marks.
pub fn lines_in(contents: [u8]) -> List<[u8]> {
  var lines = contents.split('\n').map(line => name_on(line))

  // What follows the last LF is an item only if there's a name in it.
  if lines.last() is some(rest) and rest.is_empty() { lines.truncate(lines.size - 1) }

  lines
}

const byte_order_mark: Str = "\u{feff}"

// Every line is read alike, since shuffling or joining lists can put a file's first line anywhere.
fn name_on(line: [u8]) -> [u8] {
  var name = line.trim_end_chars("\r")
  while name.strip_prefix(byte_order_mark) is some(rest) { name = rest }
  name
}
