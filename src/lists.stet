// Reads a saved list, which has one name on each line.
import io
import ./file_lines { lines_in }
import ./legacy { CName }
import ./order { Name, Reading }

pub data ZeroByte { line_number: Int }

// Reads the names ready to be compared.
pub fn read_names(take input: io.Reader, reading: Reading) -> List<Name> {
  claim if succeeds {
    every name in result { name.is_read_by(reading) }
  }

  var names = List<Name>()
  read_each(input, bytes => names.push(Name(bytes, reading)))
  names
}

// Reads just the names' bytes.
pub fn read_plain_names(take input: io.Reader) -> List<CName> {
  var names = List<CName>()
  read_each(input, bytes => names.push(bytes))
  names
}

// An empty line is a name too, so that an item's position is always its line number.
fn read_each(take input: io.Reader, keep: fn(take CName)) {
  contents = input.read_all()
  for at, line in lines_in(contents) {
    keep(CName.of(copy line) else fail ZeroByte { line_number: at + 1 })
  }
}
