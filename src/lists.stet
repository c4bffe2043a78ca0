// Reads a saved list, which has one name on each line.
import io
import ./legacy { CName, Ranking }
import ./order { Name }

pub data ZeroByte { line_number: Int }

// An empty line is a name too, so that an item's position is always its line number.
pub fn read_names(take input: io.Reader, ranking: Ranking) -> List<Name> {
  claim if succeeds {
    every name in result { name.is_ranked_by(ranking) }
  }

  var names = List<Name>()
  input.each_line(line => {
    bytes = CName.of(copy line) else fail ZeroByte { line_number: names.size + 1 }
    names.push(Name(bytes, ranking))
  })

  names
}
