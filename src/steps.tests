import ./samples { ItemNumber, items }
import ./steps_model

fn after(numbers: [Int], steps: [Step]) -> List<Int> {
  var list = copy numbers
  for step in steps { steps_model.make(edit list, step) }
  list
}

fn expect_right_steps(numbers: [Int]) {
  names = items(numbers)
  singles = single_steps(names)
  for has_blocks in [false, true] {
    steps = if has_blocks { in_blocks(singles) } else { singles }
    expect steps == steps_model.steps_for(names.size, fewest_moves(names), has_blocks)
    expect after(numbers, steps) == numbers.sorted()
    expect after(numbers.sorted(), undone(steps)) == numbers
    expect steps.all(step => step.from != step.to)
  }
}

test "a step's positions are those of the list as it then is" {
  expect single_steps(items([10, 2, 3, 1])) == [Step { from: 3, to: 0 }, Step { from: 1, to: 3 }]
  expect single_steps(items([])) == []
}

test "every list of five items gets the model's steps" {
  for code in 0..5.pow(5) {
    expect_right_steps(List.filled_by(5, place => code / 5.pow(place) % 5))
  }
}

test "any list gets the model's steps" (numbers: List<ItemNumber>) {
  expect_right_steps(numbers.map(number => Int(number)))
}

type RunSize = Int where 1 <= it <= 4

test "a list of ascending runs gets the model's steps" (runs: List<(ItemNumber, RunSize)>) {
  expect_right_steps(runs.flat_map(((first, size)) => List.filled_by(size, at => 2 * first + at)))
}
