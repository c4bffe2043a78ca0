// Turns the fewest moves into steps that can be made one at a time.
part steps_proofs

import ./counts { Counts }
import ./moves {
  Move, after_moves, are_top_down, can_stay, fewest_moves, staying_positions, untouched,
  with_inserted,
}
import ./order { Name }

// Moves `count` neighbors together. The first of them is at `from` just before the step, and at
// `to` just after it.
pub data Step { from: Size, count: Size = 1, to: Size }

// Whether all of the step's items are within a list of `size` items, before and after it.
pub spec fn Step.is_within(self, size: Int) -> Bool {
  @count >= 1 and @from + @count <= size and @to + @count <= size
}

pub spec fn after_step<T: Exact>(list: [T], step: Step) -> [T] {
  claim result.size == list.size

  if not step.is_within(list.size) { return list }
  others = list[..step.from] + list[step.from + step.count..]
  others[..step.to] + list[step.from..step.from + step.count] + others[step.to..]
}

pub spec fn are_within(steps: [Step], size: Int) -> Bool {
  every step in steps { step.is_within(size) }
}

pub spec fn after_steps<T: Exact>(list: [T], steps: [Step]) -> [T] {
  claim result.size == list.size

  step = steps.last() else return list
  after_step(after_steps(list, steps[..steps.size - 1]), step)
}

pub spec fn moved_by(steps: [Step]) -> Int { steps.sum(step => Int(step.count)) }

pub proof fn a_step_loses_nothing<T: Exact>(list: [T], step: Step) {
  claim is_permutation(after_step(list, step), list)
}

// A step for each of the fewest moves, in the same order.
pub fn single_steps(names: [Name]) -> List<Step> {
  claim are_within(result, names.size) and after_steps(names, result) == order.in_new_order(names)
  claim every step in result { step.count == 1 }
  claim every others: List<Int> {
    if can_stay(names, others) { moved_by(result) <= names.size - others.size }
  }

  steps = one_at_a_time(names.size, fewest_moves(names))
  proof names_follow_their_positions(names, steps)
  steps
}

// The list is kept as groups. Group 0 is the top, and group p + 1 starts as the item at p. A step
// empties its item's group, and adds the item to the group of the staying item that ends up nearest
// above it. An item's position is then the size of all that's before it, so only sizes are stored.
fn one_at_a_time(size: Size, moves: [Move]) -> List<Step> {
  proved require are_top_down(moves, size)
  claim are_within(result, size)
    and after_steps(range_list(0, size), result) == after_moves(size, moves)
  claim moved_by(result) == moves.size and every step in result { step.count == 1 }

  staying = staying_positions(size, moves)
  var sizes = Counts(List.filled_by(size + 1, group => min(group, 1))), steps = List<Step>()
  spec var groups = first_groups(size), settled = staying_groups(size, moves)
  proof groups_start_right(size, moves)
  for at, move in moves {
    invariant are_sizes_of(sizes.values, groups)
      and are_groups_after(size, moves, at, groups, settled)
    invariant are_within(steps, size)
      and after_steps(range_list(0, size), steps) == joined(groups, size + 1)
    invariant moved_by(steps) == at and every step in steps { step.count == 1 }

    spec emptied = groups.with_item_at(move.from + 1, [])
    proof a_move_keeps_groups(size, moves, at, groups, settled)
    passed = move.to - at
    target = if passed == 0 { 0 } else { staying[passed - 1] + 1 }
    from = sizes.sum_before(move.from + 1)
    sizes.add(move.from + 1, -1)
    proof sizes_add_up(sizes.values, emptied, target + 1)
    to = sizes.sum_before(target + 1)
    sizes.add(target, 1)
    steps.push(Step { from, to })
    proof regrouping_is_a_step(groups, move.from + 1, target, Step { from, to })
    spec groups = with_added(emptied, target, move.from)
    spec settled = with_added(settled, target, move.from)
  }

  prove groups == settled
  steps
}

// Joins each run of steps whose items can be dragged together.
pub fn in_blocks(singles: [Step]) -> List<Step> {
  proved require every step in singles { step.count == 1 }
  claim moved_by(result) == moved_by(singles)
  claim every list: List<Name> { does_as_well(result, singles, list) }

  var blocks = List<Step>()
  for at, next in singles {
    // The blocks so far leave any list as the steps that they stand for do.
    invariant every list: List<Name> { does_as_well(blocks, singles[..at], list) }

    if blocks.last() is some(block) and taken_along(block, next) is some(both) {
      prove every list: List<Name> {
        does_as_well(blocks.with_item_at(blocks.size - 1, both), singles[..at + 1], list)
      } by {
        a_longer_block_does_as_well(blocks, singles[..at + 1], both, list)
      }

      blocks[blocks.size - 1] = both
    } else {
      blocks.push(next)
    }
  }

  blocks
}

// One step that does the work of both, if the one item of `next` stands directly below the block's
// before it moves, and lands directly below them too.
fn taken_along(block: Step, next: Step) -> Step? {
  // `from` is where that item is once the block has moved, and `to` is where the block ends up.
  // - Going down, the block passes the item, which rises to the block's old place. Taking the item
  //   out from above the block then lifts the block by one.
  // - Going up, the block leaves the item where it was, just past the block's old place. The item
  //   is below the block, so taking it out doesn't shift the block.
  (from, to) = if block.to > block.from {
    (Int(block.from), block.to - 1)
  } else {
    (block.from + block.count, Int(block.to))
  }

  if next.from != from or next.to != to + block.count { return none }
  Step { from: block.from, count: block.count + 1, to }
}

// The way back from where `steps` end.
pub fn undone(steps: [Step]) -> List<Step> {
  claim moved_by(result) == moved_by(steps)
  claim every list: List<Name> {
    if are_within(steps, list.size) {
      are_within(result, list.size) and after_steps(after_steps(list, steps), result) == list
    }
  }

  back = steps.reversed().map(step => Step { from: step.to, count: step.count, to: step.from })
  prove every list: List<Name> { after_steps(after_steps(list, steps), back) == list } by {
    going_back_retraces(list, steps, back, steps.size)
  }

  back
}
