// Reads a saved list, which has one name on each line.
import io
import ./file_lines { lines_in }
import ./legacy { CName }
import ./order { Name, Reading }

pub data ZeroByte { line_number: Int }

// An empty line is a name too, so that an item's position is always its line number.
pub fn read_names(take input: io.Reader, reading: Reading) -> List<Name> {
  claim if succeeds {
    every name in result { name.is_read_by(reading) }
  }

  contents = input.read_all()
  var names = List<Name>()
  for at, line in lines_in(contents) {
    bytes = CName.of(copy line) else fail ZeroByte { line_number: at + 1 }
    names.push(Name(bytes, reading))
  }

  names
}
