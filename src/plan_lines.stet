// The lines of a plan, and how each is written and read.
import ./quoting
import ./steps { Step }

pub type Line = heading | step(number: Int, Wording) | totals(Totals) | out_of_form

// What a plan says of a step. The names are in quotes, and `above` is none at the top.
pub data Wording { step: Step, item: Text, above: Text? }

pub data Totals { steps: Int, moved: Int, size: Int }

pub fn Wording.ending(self) -> Text {
  if @above is some(name) { "after {name}" } else { "at the top" }
}

pub fn Wording.line(self, number: Int) -> Text {
  others = if @step.count > 1 { " and the next {@step.count - 1}" } else { "" }
  lines = "from line {@step.from + 1} to line {@step.to + 1}"
  "  step {number}: move {@item}{others} {lines}, {@ending()}"
}

pub fn Totals.line(self) -> Text { "  steps: {@steps}, items to move: {@moved} of {@size}" }

pub fn parse(line: [u8]) -> Line {
  var reader = Reader { rest: line }
  found = reader.read_line() else return :out_of_form
  if reader.rest.is_empty() and not line.has(0) { found } else { :out_of_form }
}

type Reader { rest: [u8] }

fn Reader.read_line(edit self) -> Line? {
  if @eat("list ") {
    _ = try @read_quoted()
    return :heading
  }

  if @rest.starts_with("  step ") {
    number = try @number_after("  step ")
    return :step(number, try @read_wording())
  }

  steps = try @number_after("  steps: ")
  moved = try @number_after(", items to move: ")
  size = try @number_after(" of ")
  :totals(Totals { steps, moved, size })
}

fn Reader.read_wording(edit self) -> Wording? {
  item = try @name_after(": move ")
  var count: Size = 1
  if @rest.starts_with(" and") {
    others = try @number_after(" and the next ")
    if others == 0 { return none }
    count = try Size.of(others + 1)
  }

  from = try Size.of((try @number_after(" from line ")) - 1)
  to = try Size.of((try @number_after(" to line ")) - 1)
  step = Step { from, count, to }
  if @eat(", at the top") { return Wording { step, item, above: none } }
  Wording { step, item, above: try @name_after(", after ") }
}

fn Reader.eat(edit self, words: Str) -> Bool {
  @rest = @rest.strip_prefix(words) else return false
  true
}

const digit = ascii_set("0123456789")

// A number has no sign or padding.
fn Reader.number_after(edit self, words: Str) -> Size? {
  if not @eat(words) { return none }
  digits = @rest[..@rest.skip(0, digit)]
  if digits.size > 1 and digits[0] == '0' { return none }
  @rest = @rest[digits.size..]
  Size.of(try digits.to_int())
}

fn Reader.name_after(edit self, words: Str) -> Text? {
  if not @eat(words) { return none }
  (try @read_quoted()).into_text()
}

fn Reader.read_quoted(edit self) -> List<u8>? {
  size = try quoting.quoted_size(@rest)
  name = copy @rest[..size]
  @rest = @rest[size..]
  name
}
