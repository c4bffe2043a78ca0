// The steps as README.md words them, made on a plain list of the items' saved positions.
import ./moves { Move }
import ./steps { Step }

pub fn make(edit list: List<Int>, step: Step) {
  items = copy list[step.from..step.from + step.count]
  list.remove_range(step.from, step.from + step.count)
  list.replace_range(step.to, step.to, items)
}

fn position(list: [Int], item: Int) -> Int { list.find(item) else panic("an item was lost") }

pub fn steps_for(size: Int, plan: [Move], has_blocks: Bool) -> List<Step> {
  var list = List.filled_by(size, at => at)
  var goal = list.filter(at => not plan.any(move => move.from == at))
  for move in plan { goal.insert(move.to, move.from) }

  var found = List<Step>(), done = 0
  while done < plan.size {
    first = plan[done]
    from = position(list, first.from)
    var count = 1
    while has_blocks
        and plan.get(done + count) is some(next)
        and position(list, next.from) == from + count
        and position(goal, next.from) == position(goal, first.from) + count {
      count += 1
    }

    others = list[..from] + list[from + count..]
    to = if first.to == 0 { 0 } else { position(others, goal[first.to - 1]) + 1 }
    step = Step { from, count, to }
    make(edit list, step)
    found.push(step)
    done += count
  }

  found
}
