// The command line. The other modules hold the logic.
import cli
import io
import system
import ./legacy { Legacy }
import ./lists
import ./order { Name }
import ./plans
import ./quoting { quoted }
import ./report

// Sorts item 2 before item 10. A FILE has one name on each line, and - is standard input.
type Command =
  | report(files: Files, Listing)       // list the pairs, the circles and the moves
  | pairs(files: Files, Listing)        // list the pairs on which the old and the new order differ
  | circles(files: Files, Listing)      // list the triples that the old code orders in a circle
  | moves(files: Files)                 // list the fewest items to move in each list
  | steps(files: Files, plans.Options)  // list those moves as steps to make one at a time
  | sort(file: cli.FileOrDash)          // print a list in the new order

type Files = List<cli.FileOrDash>
  where it.size > 0 and it.count(file => file.file() is none) <= 1,
    "give at least one file, and - at most once"

data Listing {
  show: Size?,  // list only the first N pairs and circles, and count the rest
}

Command is cli.Cli
Listing is cli.Cli { show as "--show N" }

type Section = pairs | circles | moves

type BadInput { message: LogLine }

fn read_list(file: cli.FileOrDash) -> List<Name> {
  lists.read_names(io.reader_or_stdin(file.path()), Legacy.ranking()) catch e {
    fail match e {
      io.Error(problem) => BadInput { message: "{problem}" }
      lists.ZeroByte(found) => BadInput {
        message: "{file}: line {found.line_number} has a zero byte, which no name can",
      }
    }
  }
}

spec fn as_lines(names: [Name]) -> [u8] { names.flat_map(name => name.bytes + ['\n']) }

fn print_sorted(file: cli.FileOrDash) {
  claim if succeeds {
    any read_list(_) returned names { io.printed() == as_lines(order.in_new_order(names)) }
  }

  print_names(order.in_new_order(read_list(file)))
}

fn print_names(names: [Name]) {
  claim if succeeds { io.printed() == as_lines(names) }

  io.with_stdout(add => {
    for name in names {
      add(name.bytes)
      add("\n")
    }
  })
}

fn heading(file: cli.FileOrDash) -> Text { "list {quoted(system.raw_name_bytes(file.text()))}\n" }

// Every list is read first, so that a bad file doesn't leave half a report.
fn read_lists(files: Files) -> List<List<Name>> { files.map(file => read_list(file)) }

fn print_report(files: Files, sections: [Section], limit: Size?) {
  saved = read_lists(files)
  io.with_stdout(add => {
    for at, names in saved {
      add(heading(files[at]))
      for section in sections {
        match section {
          :pairs => report.write_pairs(names, limit, add)
          :circles => report.write_circles(names, limit, add)
          :moves => report.write_moves(names, add)
        }
      }
    }
  })
}

fn print_plans(files: Files, options: plans.Options) {
  saved = read_lists(files)
  io.with_stdout(add => {
    for at, names in saved {
      add(heading(files[at]))
      plans.write_plan(names, options, add)
    }
  })
}

fn run(command: Command) {
  match command {
    :report(files, listing) => print_report(files, Section.all, listing.show)
    :pairs(files, listing) => print_report(files, [:pairs], listing.show)
    :circles(files, listing) => print_report(files, [:circles], listing.show)
    :moves(files) => print_report(files, [:moves], none)
    :steps(files, options) => print_plans(files, options)
    :sort(file) => print_sorted(file)
  }
}

fn main() -> u8 {
  command = cli.read<Command>("twoten") catch e { return cli.report(e) }
  run(command) catch e {
    return match e {
      BadInput(input) => io.report(2, "twoten: {input.message}")
      io.Error(problem) => io.report(3, "twoten: the output is incomplete: {problem}")
    }
  }

  0
}
