// Why the steps give the new order, in blocks too, and why the undo steps lead back.
part of steps

// The list that the first `end` groups make.
spec fn joined(groups: [[Int]], end: Int) -> [Int] {
  decreases end

  if 0 < end <= groups.size { joined(groups, end - 1) + groups[end - 1] } else { [] }
}

spec fn with_added(groups: [[Int]], target: Int, item: Int) -> [[Int]] {
  if 0 <= target < groups.size {
    groups.with_item_at(target, groups[target] + [item])
  } else {
    groups
  }
}

spec fn are_sizes_of(sizes: [Int], groups: [[Int]]) -> Bool {
  sizes.size == groups.size and every group in 0..groups.size { sizes[group] == groups[group].size }
}

spec fn first_group(group: Int) -> [Int] {
  if group > 0 { [group - 1] } else { [] }
}

spec fn staying_group(group: Int, moves: [Move]) -> [Int] {
  if moves.any(move => move.from == group - 1) { [] } else { first_group(group) }
}

spec fn first_groups(size: Int) -> [[Int]] {
  range_list(0, size + 1).map(group => first_group(group))
}

spec fn staying_groups(size: Int, moves: [Move]) -> [[Int]] {
  range_list(0, size + 1).map(group => staying_group(group, moves))
}

// The group that the move at `at` adds its item to.
spec fn target_of(size: Int, moves: [Move], at: Int) -> Int {
  move = moves.get(at) else return 0
  (untouched(size, moves).get(move.to - at - 1) else -1) + 1
}

// `groups` is the list after `done` steps. `settled` leaves out the items that have yet to move, so
// it's the list that `done` moves give, once all the items have been taken out.
spec fn are_groups_after(
  size: Int,
  moves: [Move],
  done: Int,
  groups: [[Int]],
  settled: [[Int]],
) -> Bool {
  0 <= done <= moves.size
    and groups.size == size + 1
    and settled.size == size + 1
    and joined(settled, size + 1) == with_inserted(untouched(size, moves), moves[..done])
    and (every at in done..moves.size {
      moves[at].from < size
        and groups[moves[at].from + 1] == [Int(moves[at].from)]
        and settled[moves[at].from + 1].size == 0
    })
    and (every group in 0..size + 1 {
      groups[group] == settled[group] or any at in done..moves.size { moves[at].from + 1 == group }
    })
    and every at in done..moves.size {
      joined(settled, target_of(size, moves, at) + 1).size == moves[at].to - at + done
    }
}

proof fn sizes_add_up(sizes: [Int], groups: [[Int]], end: Int) {
  require are_sizes_of(sizes, groups), 0 <= end <= groups.size
  decreases end

  claim sizes[..end].sum() == joined(groups, end).size

  if end > 0 { sizes_add_up(sizes, groups, end - 1) }
}

proof fn adding_inserts(groups: [[Int]], target: Int, item: Int, end: Int) {
  require 0 <= target < end <= groups.size
  decreases end

  list = joined(groups, end)
  at = joined(groups, target + 1).size
  claim at <= list.size
    and joined(with_added(groups, target, item), end) == list[..at] + [item] + list[at..]

  if end > target + 1 { adding_inserts(groups, target, item, end - 1) }
}

proof fn emptying_removes(groups: [[Int]], source: Int, end: Int) {
  require 0 <= source < end <= groups.size, groups[source].size == 1
  decreases end

  list = joined(groups, end)
  at = joined(groups, source).size
  claim at < list.size
    and list[at] == groups[source][0]
    and joined(groups.with_item_at(source, []), end) == list[..at] + list[at + 1..]

  if end > source + 1 { emptying_removes(groups, source, end - 1) }
}

proof fn regrouping_is_a_step(groups: [[Int]], source: Int, target: Int, step: Step) {
  require 0 <= source < groups.size, 0 <= target < groups.size, groups[source] == [source - 1]
  require step.count == 1, step.from == joined(groups, source).size
  require step.to == joined(groups.with_item_at(source, []), target + 1).size

  emptied = groups.with_item_at(source, [])
  list = joined(groups, groups.size)
  claim step.is_within(list.size)
  claim after_step(list, step) == joined(with_added(emptied, target, source - 1), groups.size)

  emptying_removes(groups, source, groups.size)
  adding_inserts(emptied, target, source - 1, groups.size)
}

proof fn first_groups_join(size: Int, moves: [Move], end: Int) {
  require 0 <= end <= size
  decreases end

  claim joined(first_groups(size), end + 1) == range_list(0, end)
  claim joined(staying_groups(size, moves), end + 1) == untouched(end, moves)

  if end > 0 { first_groups_join(size, moves, end - 1) }
}

proof fn staying_items_rise(size: Int, moves: [Move]) {
  require size >= 0
  decreases size

  staying = untouched(size, moves)
  claim every i in 0..staying.size {
    0 <= staying[i] < size and untouched(staying[i] + 1, moves).size == i + 1
  }

  claim every j in 0..staying.size {
    every i in 0..j { staying[i] < staying[j] }
  }

  if size > 0 { staying_items_rise(size - 1, moves) }
}

proof fn target_is_a_staying_group(size: Int, moves: [Move], at: Int) {
  require size >= 0, are_top_down(moves, size), 0 <= at < moves.size

  target = target_of(size, moves, at)
  claim 0 <= target <= size and untouched(target, moves).size == moves[at].to - at
  claim every move in moves { move.from + 1 != target }
  claim every later in at..moves.size { target <= target_of(size, moves, later) <= size }

  staying_items_rise(size, moves)
}

proof fn groups_start_right(size: Int, moves: [Move]) {
  require size >= 0, are_top_down(moves, size)

  claim are_groups_after(size, moves, 0, first_groups(size), staying_groups(size, moves))
  claim joined(first_groups(size), size + 1) == range_list(0, size)

  first_groups_join(size, moves, size)
  prove every at in 0..moves.size {
    joined(staying_groups(size, moves), target_of(size, moves, at) + 1).size == moves[at].to - at
  } by {
    target_is_a_staying_group(size, moves, at)
    first_groups_join(size, moves, target_of(size, moves, at))
  }
}

proof fn a_move_keeps_groups(size: Int, moves: [Move], at: Int, groups: [[Int]], settled: [[Int]]) {
  require size >= 0, are_top_down(moves, size), 0 <= at < moves.size
  require are_groups_after(size, moves, at, groups, settled)

  item = Int(moves[at].from)
  target = target_of(size, moves, at)
  claim 0 <= target <= size and groups[item + 1] == [item]
  claim are_groups_after(
    size,
    moves,
    at + 1,
    with_added(groups.with_item_at(item + 1, []), target, item),
    with_added(settled, target, item),
  )

  target_is_a_staying_group(size, moves, at)
  adding_inserts(settled, target, item, size + 1)
}

proof fn names_follow_their_positions(names: [Name], steps: [Step]) {
  decreases steps.size

  positions = after_steps(range_list(0, names.size), steps)
  claim every at in 0..names.size {
    0 <= positions[at] < names.size and after_steps(names, steps)[at] == names[positions[at]]
  }

  if steps.size > 0 { names_follow_their_positions(names, steps[..steps.size - 1]) }
}

// If `singles` can be made on the list, so can `blocks`, with the same result.
spec fn does_as_well(blocks: [Step], singles: [Step], list: [Name]) -> Bool {
  if are_within(singles, list.size) {
    are_within(blocks, list.size) and after_steps(list, blocks) == after_steps(list, singles)
  }
}

proof fn one_drag_does_both(list: [Name], block: Step, next: Step, both: Step) {
  require block.is_within(list.size), next.is_within(list.size), next.count == 1
  require taken_along(block, next) == both

  claim both.is_within(list.size)
  claim after_step(list, both) == after_step(after_step(list, block), next)
}

proof fn a_longer_block_does_as_well(blocks: [Step], singles: [Step], both: Step, list: [Name]) {
  require blocks.size > 0, singles.size > 0, singles[singles.size - 1].count == 1
  require does_as_well(blocks, singles[..singles.size - 1], list)
  require taken_along(blocks[blocks.size - 1], singles[singles.size - 1]) == both

  claim does_as_well(blocks.with_item_at(blocks.size - 1, both), singles, list)

  last = blocks.size - 1
  if are_within(singles, list.size) {
    one_drag_does_both(
      after_steps(list, blocks[..last]),
      blocks[last],
      singles[singles.size - 1],
      both,
    )
  }
}

spec fn is_opposite(a: Step, b: Step) -> Bool {
  a.from == b.to and a.count == b.count and a.to == b.from
}

spec fn is_way_back(back: [Step], steps: [Step]) -> Bool {
  back.size == steps.size
    and every at in 0..back.size { is_opposite(back[at], steps[steps.size - 1 - at]) }
}

proof fn the_opposite_step_undoes(list: [Name], step: Step, back: Step) {
  require is_opposite(back, step)

  claim after_step(after_step(list, step), back) == list
}

proof fn going_back_retraces(list: [Name], steps: [Step], back: [Step], count: Int) {
  require is_way_back(back, steps), 0 <= count <= steps.size
  decreases count

  left = steps.size - count
  claim after_steps(after_steps(list, steps), back[..count]) == after_steps(list, steps[..left])

  if count > 0 {
    going_back_retraces(list, steps, back, count - 1)
    the_opposite_step_undoes(after_steps(list, steps[..left]), steps[left], back[count - 1])
  }
}
