// The command line. The other modules hold the logic.
import cli
import io
import system
import ./file_lines { lines_in }
import ./lists
import ./order { Name, Reading }
import ./plan_lines { Line }
import ./plans
import ./quoting { quoted }
import ./replay
import ./report

// Sorts item 2 before item 10. A FILE has one name on each line, and - is standard input.
type Command =
  // list the pairs, the circles and the moves
  | report(files: Files, Listing, order.Options)
  // list the pairs on which the old and the new order differ
  | pairs(files: Files, Listing, order.Options)
  // list the triples that the old code orders in a circle
  | circles(files: Files, Listing, order.Options)
  // list the fewest items to move in each list
  | moves(files: Files, order.Options)
  // list those moves as steps to make one at a time
  | steps(files: Files, plans.Options, order.Options)
  // make a plan's steps on a list, and print the result
  | replay(Replay)
  // print a list in the new order
  | sort(file: cli.FileOrDash, order.Options)

type Files = List<cli.FileOrDash>
  where it.size > 0 and it.count(file => file.file() is none) <= 1,
    "give at least one file, and - at most once"

data Listing {
  show: Size?,  // list only the first N pairs and circles, and count the rest
}

data Replay { plan: cli.FileOrDash, file: cli.FileOrDash }
  where plan.file() is not none or file.file() is not none, "only one of PLAN and FILE can be -"

Command is cli.Cli
Replay is cli.Cli { plan as "PLAN", file as "FILE" }
Listing is cli.Cli { show as "--show N" }

// What can be printed under a list's heading.
type Section = pairs(Listing) | circles(Listing) | moves | steps(plans.Options)

type BadInput { message: LogLine }

// Calls `parse` on the file, and words any failure.
fn read_input<T>(
  file: cli.FileOrDash,
  parse: fn(take io.Reader) -> T fails io.Error | lists.ZeroByte,
) -> T {
  parse(io.reader_or_stdin(file.path())) catch e {
    fail match e {
      io.Error(problem) => BadInput { message: "{problem}" }
      lists.ZeroByte(found) => BadInput {
        message: "{file}: line {found.line_number} has a zero byte, which no name can",
      }
    }
  }
}

fn read_list(file: cli.FileOrDash, ordering: order.Options) -> List<Name> {
  read_input(file, input => lists.read_names(input, Reading(ordering)))
}

spec fn as_lines(names: [Name]) -> [u8] { names.flat_map(name => name.bytes + ['\n']) }

fn print_sorted(file: cli.FileOrDash, ordering: order.Options) {
  claim if succeeds {
    any read_list(_, given) returned names {
      given == ordering and io.printed() == as_lines(order.in_new_order(names))
    }
  }

  print_names(order.in_new_order(read_list(file, ordering)), name => name.bytes)
}

fn print_names<T>(names: [T], bytes_of: fn(T) -> [u8]) {
  claim if succeeds {
    io.printed() == names.flat_map(name => bytes_of(name) + ['\n'])
  }

  io.with_stdout(add => {
    for name in names {
      add(bytes_of(name))
      add("\n")
    }
  })
}

fn heading(file: cli.FileOrDash) -> Text { "list {quoted(system.raw_name_bytes(file.text()))}\n" }

fn print_sections(files: Files, sections: [Section], ordering: order.Options) {
  // Every list is read first, so that a bad file doesn't leave half a report.
  saved = files.map(file => read_list(file, ordering))
  io.with_stdout(add => {
    for at, names in saved {
      add(heading(files[at]))
      for section in sections {
        match section {
          :pairs(listing) => report.write_pairs(names, listing.show, add)
          :circles(listing) => report.write_circles(names, listing.show, add)
          :moves => report.write_moves(names, add)
          :steps(options) => plans.write_plan(names, options, add)
        }
      }
    }
  })
}

fn read_plan(file: cli.FileOrDash) -> List<Line> {
  contents = read_input(file, input => input.read_all())
  lines_in(contents).map(line => plan_lines.parse(line))
}

fn print_replayed(plan: cli.FileOrDash, file: cli.FileOrDash) {
  lines = read_plan(plan)
  saved = read_input(file, input => lists.read_plain_names(input))
  names = replay.replayed(lines, saved) catch e {
    problem = system.unquoted_line(e.problem.message())
    fail BadInput { message: "{plan}: line {e.line_number}: {problem}" }
  }

  print_names(names, name => name)
}

spec fn has_decimal_option(command: Command) -> Bool {
  match command {
    :report(_, _, ordering) | :pairs(_, _, ordering) | :circles(_, _, ordering) => ordering.decimal
    :moves(_, ordering) | :steps(_, _, ordering) | :sort(_, ordering) => ordering.decimal
    :replay(_) => false
  }
}

fn run(command: Command) {
  // Every command reads every list as the option says, so they all mean the same new order.
  claim before lists.read_names(_, reading) {
    reading.options.decimal == has_decimal_option(command)
  }

  match command {
    :report(files, listing, ordering) =>
      print_sections(files, [:pairs(listing), :circles(listing), :moves], ordering)
    :pairs(files, listing, ordering) => print_sections(files, [:pairs(listing)], ordering)
    :circles(files, listing, ordering) => print_sections(files, [:circles(listing)], ordering)
    :moves(files, ordering) => print_sections(files, [:moves], ordering)
    :steps(files, options, ordering) => print_sections(files, [:steps(options)], ordering)
    :replay(files) => print_replayed(files.plan, files.file)
    :sort(file, ordering) => print_sorted(file, ordering)
  }
}

fn main() -> u8 {
  command = cli.read<Command>("twoten") catch e { return cli.report(e) }
  run(command) catch e {
    return match e {
      BadInput(input) => io.report(2, "twoten: {input.message}")
      io.Error(problem) => io.report(3, "twoten: the output is incomplete: {problem}")
    }
  }

  0
}
