// Makes a plan's steps on a list, if every line of the plan fits.
import ./legacy { CName }
import ./plan_lines { Line, Totals, Wording }
import ./plans
import ./rope { Rope }
import ./steps

pub data BadLine { line_number: Int, problem: Problem }

// Where a line doesn't fit, this holds what the list has in its place.
pub type Problem =
  | no_heading
  | out_of_form
  | second_heading
  | after_totals
  | wrong_number(Int)
  | outside_list(size: Int)
  | wrong_item(Text)
  | wrong_ending(Text)
  | wrong_totals(Totals)

// None of these says "line N", which is kept for the line of the plan.
pub fn Problem.message(self) -> Text {
  match self {
    :no_heading => `a plan has to start with list "NAME"`
    :out_of_form => "this isn't a step or the totals, as the steps command writes them"
    :second_heading => "a plan can be for only one list"
    :after_totals => "nothing can follow the totals"
    :wrong_number(number) => "this should be step {number}"
    :outside_list(size) =>
      "the step goes past the end of the list, which has {size.with_noun("item", "items")}"
    :wrong_item(name) => "the step names the wrong item: the list has {name} there"
    :wrong_ending(ending) => "the step has the wrong ending: its item would be {ending}"
    :wrong_totals(totals) => "the totals should read {totals.line().trim()}"
  }
}

// The list once the steps on these lines have been made.
spec fn after_lines(names: [CName], lines: [Line]) -> [CName] {
  line = lines.last() else return names
  before = after_lines(names, lines[..lines.size - 1])
  if line is :step(_, said) { steps.after_step(before, said.step) } else { before }
}

spec fn moved_by(lines: [Line]) -> Int {
  lines.sum(line => if line is :step(_, said) { Int(said.step.count) } else { 0 })
}

// Whether `line` is in its place after the lines `above`, and is true of the list as they leave it.
spec fn fits(line: Line, above: [Line], names: [CName]) -> Bool {
  previous = above.last() else return line is :heading
  previous is not :totals(_) and match line {
    :heading | :out_of_form => false
    :step(number, said) =>
      number == above.size and plans.is_true_of(said, after_lines(names, above))
    :totals(said) =>
      said.steps == above.size - 1 and said.moved == moved_by(above) and said.size == names.size
  }
}

pub fn replayed(lines: [Line], names: [CName]) -> List<CName> {
  // No name is lost, added or altered.
  claim if succeeds { is_permutation(result, names) }

  // Every line fits, and the result is what the steps make of the list.
  claim if succeeds {
    every at in 0..lines.size { fits(lines[at], lines[..at], names) }
  }

  claim if succeeds { result == after_lines(names, lines) }

  if lines is not [:heading, ..] { fail BadLine { line_number: 1, problem: :no_heading } }

  var list = rope.from_list(names), moved = 0
  for at in 1..lines.size {
    invariant list.items() == after_lines(names, lines[..at]) and moved == moved_by(lines[..at])
    invariant is_permutation(list.items(), names)
    invariant every done in 0..at { fits(lines[done], lines[..done], names) }

    totals = Totals { steps: at - 1, moved, size: names.size }
    found: Problem? = if lines[at - 1] is :totals(_) {
      :after_totals
    } else {
      line_problem(lines[at], list, totals)
    }

    if found is some(problem) { fail BadLine { line_number: at + 1, problem } }

    if lines[at] is :step(_, said) {
      proof steps.a_step_loses_nothing(list.items(), said.step)
      plans.make(edit list, said.step)
      moved += said.step.count
    }
  }

  list.into_list()
}

// `list` and `totals` are as the steps above the line have left them.
fn line_problem(line: Line, list: Rope<CName>, totals: Totals) -> Problem? {
  match line {
    :out_of_form => :out_of_form
    :heading => :second_heading
    :step(number, _) if number != totals.steps + 1 => :wrong_number(totals.steps + 1)
    :step(_, said) => step_problem(said, list)
    :totals(said) => if said == totals { none } else { :wrong_totals(totals) }
  }
}

fn step_problem(said: Wording, list: Rope<CName>) -> Problem? {
  claim if result is none { plans.is_true_of(said, list.items()) }

  step = said.step
  if step.count == 0 or max(step.from, step.to) + step.count > list.length() {
    return :outside_list(list.length())
  }

  right = plans.wording(list, step)
  if said.item != right.item { return :wrong_item(right.item) }
  if said.above != right.above { return :wrong_ending(right.ending()) }
  none
}
