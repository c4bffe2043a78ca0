// The steps as README.md words them, made on a plain list of the items' saved positions.
import ./moves { Move }
import ./steps { Step }

pub fn make(edit list: List<Int>, step: Step) {
  items = copy list[step.from..step.from + step.count]
  list.remove_range(step.from, step.from + step.count)
  list.replace_range(step.to, step.to, items)
}

fn position(list: [Int], item: Int) -> Int { list.find(item) else panic("an item was lost") }

pub fn steps_for(size: Int, moves: [Move], has_blocks: Bool) -> List<Step> {
  var list = List.filled_by(size, at => at)
  var goal = list.filter(at => not moves.any(move => move.from == at))
  for move in moves { goal.insert(move.to, move.from) }

  var found = List<Step>(), done = 0
  while done < moves.size {
    first = moves[done]
    from = position(list, first.from)
    var count = 1
    while has_blocks
        and moves.get(done + count) is some(next)
        and position(list, next.from) == from + count
        and position(goal, next.from) == position(goal, first.from) + count {
      count += 1
    }

    others = list[..from] + list[from + count..]
    to = if first.to == 0 { 0 } else { position(others, goal[first.to - 1]) + 1 }
    step = Step { from, count, to }
    make(edit list, step)
    found.push(step)
    done += count
  }

  found
}

pub data WordedPlan {
  lines: List<Text>,
  stages: List<List<Text>>,  // The list before each step, and at the end.
}

// The plan that makes these steps. It takes names that need no escapes.
pub fn worded(names: [Text], steps: [Step]) -> WordedPlan {
  var list = List.filled_by(names.size, at => at), moved = 0
  var lines: List<Text> = [`list "-"`], stages: List<List<Text>> = [copy names]
  for at, step in steps {
    item = names[list[step.from]]
    make(edit list, step)
    moved += step.count
    others = if step.count == 1 { "" } else { " and the next {step.count - 1}" }
    ending = if step.to == 0 { "at the top" } else { "after \"{names[list[step.to - 1]]}\"" }
    places = "from line {step.from + 1} to line {step.to + 1}"
    lines.push("  step {at + 1}: move \"{item}\"{others} {places}, {ending}")
    stages.push(list.map(saved => names[saved]))
  }

  lines.push("  steps: {steps.size}, items to move: {moved} of {names.size}")
  WordedPlan { lines, stages }
}

// The moves in what the moves command printed.
pub fn moves_in(report: Str) -> List<Move> {
  report.lines().filter_map(line => {
    [.., "from", "line", from, "to", "line", to] = line.words().list() else return none
    Move { from: (try from.to_int()) - 1, to: (try to.to_int()) - 1 }
  })
}
