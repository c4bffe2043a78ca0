// The steps as README.md words them, made on a plain list of the items' saved positions.
import ./moves { Move }
import ./steps { Step }

pub fn make(edit list: List<Int>, step: Step) {
  items = copy list[step.from..step.from + step.count]
  list.remove_range(step.from, step.from + step.count)
  list.replace_range(step.to, step.to, items)
}

fn position(list: [Int], item: Int) -> Int { list.find(item) else panic("an item was lost") }

pub fn steps_for(size: Int, plan: [Move]) -> List<Step> {
  var list = List.filled_by(size, at => at)
  var goal = list.filter(at => not plan.any(move => move.from == at))
  for move in plan { goal.insert(move.to, move.from) }

  var found = List<Step>()
  for move in plan {
    from = position(list, move.from)
    list.remove(from)
    to = if move.to == 0 { 0 } else { position(list, goal[move.to - 1]) + 1 }
    list.insert(to, move.from)
    found.push(Step { from, to })
  }

  found
}
