// Why the steps give the new order, in blocks too, and why the undo steps lead back.
part of steps

// The list that the first `end` groups make.
spec fn joined(groups: [[Int]], end: Int) -> [Int] {
  decreases end

  if 0 < end <= groups.size { joined(groups, end - 1) + groups[end - 1] } else { [] }
}

spec fn with_added(groups: [[Int]], target: Int, item: Int) -> [[Int]] {
  if 0 <= target < groups.size {
    groups.with_item_at(target, groups[target] + [item])
  } else {
    groups
  }
}

spec fn are_sizes_of(sizes: [Int], groups: [[Int]]) -> Bool {
  sizes.size == groups.size and every group in 0..groups.size { sizes[group] == groups[group].size }
}

spec fn first_group(group: Int) -> [Int] {
  if group > 0 { [group - 1] } else { [] }
}

spec fn staying_group(group: Int, plan: [Move]) -> [Int] {
  if plan.any(move => move.from == group - 1) { [] } else { first_group(group) }
}

spec fn first_groups(size: Int) -> [[Int]] {
  range_list(0, size + 1).map(group => first_group(group))
}

spec fn staying_groups(size: Int, plan: [Move]) -> [[Int]] {
  range_list(0, size + 1).map(group => staying_group(group, plan))
}

// The group that the move at `at` adds its item to.
spec fn target_of(size: Int, plan: [Move], at: Int) -> Int {
  move = plan.get(at) else return 0
  (moves.untouched(size, plan).get(move.to - at - 1) else -1) + 1
}

// `groups` is the list after `done` steps. `settled` leaves out the items that have yet to move, so
// it's the list that `done` moves give, once all the items have been taken out.
spec fn are_groups_after(
  size: Int,
  plan: [Move],
  done: Int,
  groups: [[Int]],
  settled: [[Int]],
) -> Bool {
  0 <= done <= plan.size
    and groups.size == size + 1
    and settled.size == size + 1
    and joined(settled, size + 1) == moves.with_inserted(moves.untouched(size, plan), plan[..done])
    and (every at in done..plan.size {
      plan[at].from < size
        and groups[plan[at].from + 1] == [Int(plan[at].from)]
        and settled[plan[at].from + 1].size == 0
    })
    and (every group in 0..size + 1 {
      groups[group] == settled[group] or any at in done..plan.size { plan[at].from + 1 == group }
    })
    and every at in done..plan.size {
      joined(settled, target_of(size, plan, at) + 1).size == plan[at].to - at + done
    }
}

proof fn sizes_add_up(sizes: [Int], groups: [[Int]], end: Int) {
  require are_sizes_of(sizes, groups), 0 <= end <= groups.size
  decreases end

  claim sizes[..end].sum() == joined(groups, end).size

  if end > 0 { sizes_add_up(sizes, groups, end - 1) }
}

proof fn adding_inserts(groups: [[Int]], target: Int, item: Int, end: Int) {
  require 0 <= target < end <= groups.size
  decreases end

  list = joined(groups, end)
  at = joined(groups, target + 1).size
  claim at <= list.size
    and joined(with_added(groups, target, item), end) == list[..at] + [item] + list[at..]

  if end > target + 1 { adding_inserts(groups, target, item, end - 1) }
}

proof fn emptying_removes(groups: [[Int]], source: Int, end: Int) {
  require 0 <= source < end <= groups.size, groups[source].size == 1
  decreases end

  list = joined(groups, end)
  at = joined(groups, source).size
  claim at < list.size
    and list[at] == groups[source][0]
    and joined(groups.with_item_at(source, []), end) == list[..at] + list[at + 1..]

  if end > source + 1 { emptying_removes(groups, source, end - 1) }
}

proof fn regrouping_is_a_step(groups: [[Int]], source: Int, target: Int, step: Step) {
  require 0 <= source < groups.size, 0 <= target < groups.size, groups[source] == [source - 1]
  require step.count == 1, step.from == joined(groups, source).size
  require step.to == joined(groups.with_item_at(source, []), target + 1).size

  emptied = groups.with_item_at(source, [])
  list = joined(groups, groups.size)
  claim step.is_within(list.size)
  claim after_step(list, step) == joined(with_added(emptied, target, source - 1), groups.size)

  emptying_removes(groups, source, groups.size)
  adding_inserts(emptied, target, source - 1, groups.size)
}

proof fn first_groups_join(size: Int, plan: [Move], end: Int) {
  require 0 <= end <= size
  decreases end

  claim joined(first_groups(size), end + 1) == range_list(0, end)
  claim joined(staying_groups(size, plan), end + 1) == moves.untouched(end, plan)

  if end > 0 { first_groups_join(size, plan, end - 1) }
}

proof fn staying_items_rise(size: Int, plan: [Move]) {
  require size >= 0
  decreases size

  staying = moves.untouched(size, plan)
  claim every i in 0..staying.size {
    0 <= staying[i] < size and moves.untouched(staying[i] + 1, plan).size == i + 1
  }

  claim every j in 0..staying.size {
    every i in 0..j { staying[i] < staying[j] }
  }

  if size > 0 { staying_items_rise(size - 1, plan) }
}

proof fn target_is_a_staying_group(size: Int, plan: [Move], at: Int) {
  require size >= 0, moves.are_top_down(plan, size), 0 <= at < plan.size

  target = target_of(size, plan, at)
  claim 0 <= target <= size and moves.untouched(target, plan).size == plan[at].to - at
  claim every move in plan { move.from + 1 != target }
  claim every later in at..plan.size { target <= target_of(size, plan, later) <= size }

  staying_items_rise(size, plan)
}

proof fn groups_start_right(size: Int, plan: [Move]) {
  require size >= 0, moves.are_top_down(plan, size)

  claim are_groups_after(size, plan, 0, first_groups(size), staying_groups(size, plan))
  claim joined(first_groups(size), size + 1) == range_list(0, size)

  first_groups_join(size, plan, size)
  prove every at in 0..plan.size {
    joined(staying_groups(size, plan), target_of(size, plan, at) + 1).size == plan[at].to - at
  } by {
    target_is_a_staying_group(size, plan, at)
    first_groups_join(size, plan, target_of(size, plan, at))
  }
}

proof fn a_move_keeps_groups(size: Int, plan: [Move], at: Int, groups: [[Int]], settled: [[Int]]) {
  require size >= 0, moves.are_top_down(plan, size), 0 <= at < plan.size
  require are_groups_after(size, plan, at, groups, settled)

  item = Int(plan[at].from)
  target = target_of(size, plan, at)
  claim 0 <= target <= size and groups[item + 1] == [item]
  claim are_groups_after(
    size,
    plan,
    at + 1,
    with_added(groups.with_item_at(item + 1, []), target, item),
    with_added(settled, target, item),
  )

  target_is_a_staying_group(size, plan, at)
  adding_inserts(settled, target, item, size + 1)
}

proof fn names_follow_their_positions(names: [Name], steps: [Step]) {
  decreases steps.size

  positions = after_steps(range_list(0, names.size), steps)
  claim every at in 0..names.size {
    0 <= positions[at] < names.size and after_steps(names, steps)[at] == names[positions[at]]
  }

  if steps.size > 0 { names_follow_their_positions(names, steps[..steps.size - 1]) }
}

// If `singles` can be made on the list, so can `blocks`, with the same result.
spec fn does_as_well(blocks: [Step], singles: [Step], list: [Name]) -> Bool {
  if are_within(singles, list.size) {
    are_within(blocks, list.size) and after_steps(list, blocks) == after_steps(list, singles)
  }
}

proof fn one_drag_does_both(list: [Name], block: Step, next: Step, both: Step) {
  require block.is_within(list.size), next.is_within(list.size), next.count == 1
  require taken_along(block, next) == both

  claim both.is_within(list.size)
  claim after_step(list, both) == after_step(after_step(list, block), next)
}

proof fn a_longer_block_does_as_well(blocks: [Step], singles: [Step], both: Step, list: [Name]) {
  require blocks.size > 0, singles.size > 0, singles[singles.size - 1].count == 1
  require does_as_well(blocks, singles[..singles.size - 1], list)
  require taken_along(blocks[blocks.size - 1], singles[singles.size - 1]) == both

  claim does_as_well(blocks.with_item_at(blocks.size - 1, both), singles, list)

  last = blocks.size - 1
  if are_within(singles, list.size) {
    one_drag_does_both(
      after_steps(list, blocks[..last]),
      blocks[last],
      singles[singles.size - 1],
      both,
    )
  }
}

spec fn is_opposite(a: Step, b: Step) -> Bool {
  a.from == b.to and a.count == b.count and a.to == b.from
}

spec fn is_way_back(back: [Step], plan: [Step]) -> Bool {
  back.size == plan.size
    and every at in 0..back.size { is_opposite(back[at], plan[plan.size - 1 - at]) }
}

proof fn the_opposite_step_undoes(list: [Name], step: Step, back: Step) {
  require is_opposite(back, step)

  claim after_step(after_step(list, step), back) == list
}

proof fn going_back_retraces(list: [Name], plan: [Step], back: [Step], count: Int) {
  require is_way_back(back, plan), 0 <= count <= plan.size
  decreases count

  left = plan.size - count
  claim after_steps(after_steps(list, plan), back[..count]) == after_steps(list, plan[..left])

  if count > 0 {
    going_back_retraces(list, plan, back, count - 1)
    the_opposite_step_undoes(after_steps(list, plan[..left]), plan[left], back[count - 1])
  }
}
