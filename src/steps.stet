// Turns the fewest moves into steps that can be made one at a time.
import ./counts { Counts }
import ./moves { Move }
import ./order { Name }

// Moves `count` neighbors together. The first of them is at `from` just before the step, and at
// `to` just after it.
pub data Step { from: Size, count: Size = 1, to: Size }

// Whether all of the step's items are within a list of `size` items, before and after it.
pub spec fn Step.is_within(self, size: Int) -> Bool {
  @count >= 1 and @from + @count <= size and @to + @count <= size
}

pub spec fn after_step<T: Exact>(list: [T], step: Step) -> [T] {
  claim result.size == list.size

  if not step.is_within(list.size) { return list }
  others = list[..step.from] + list[step.from + step.count..]
  others[..step.to] + list[step.from..step.from + step.count] + others[step.to..]
}

pub proof fn a_step_loses_nothing(list: [Name], step: Step) {
  claim is_permutation(after_step(list, step), list)
}

// A step for each of the fewest moves, in the same order.
pub fn single_steps(names: [Name]) -> List<Step> {
  one_at_a_time(names.size, moves.fewest_moves(names))
}

// The list is kept as groups. Group 0 is the top, and group p + 1 starts as the item at p. A step
// empties its item's group, and adds the item to the group of the staying item that ends up nearest
// above it. An item's position is then the size of all that's before it, so only sizes are stored.
fn one_at_a_time(size: Size, plan: [Move]) -> List<Step> {
  staying = moves.staying_positions(size, plan)
  var sizes = Counts(List.filled_by(size + 1, group => min(group, 1))), steps = List<Step>()
  for at, move in plan {
    passed = move.to - at
    target = if passed == 0 { 0 } else { staying[passed - 1] + 1 }
    from = sizes.sum_before(move.from + 1)
    sizes.add(move.from + 1, -1)
    to = sizes.sum_before(target + 1)
    sizes.add(target, 1)
    steps.push(Step { from, to })
  }

  steps
}

// Joins each run of steps whose items can be dragged together.
pub fn in_blocks(singles: [Step]) -> List<Step> {
  var blocks = List<Step>()
  for next in singles {
    if blocks.last() is some(block) and taken_along(block, next) is some(both) {
      blocks[blocks.size - 1] = both
    } else {
      blocks.push(next)
    }
  }

  blocks
}

// One step that does the work of both, if the items of `next` stand directly below the block's
// before it moves, and land directly below them too.
fn taken_along(block: Step, next: Step) -> Step? {
  // A block that goes down passes those items. They take its place, and it rises as they leave.
  (from, to) = if block.to > block.from {
    (Int(block.from), block.to - next.count)
  } else {
    (block.from + block.count, Int(block.to))
  }

  if next.from != from or next.to != to + block.count { return none }
  Step { from: block.from, count: block.count + next.count, to }
}

// The way back from where `plan` ends.
pub fn undone(plan: [Step]) -> List<Step> {
  plan.reversed().map(step => Step { from: step.to, count: step.count, to: step.from })
}
