// Why the moves are right, and the fewest.
part of moves

// A name's depth is how many names precede it in the longest sorted subsequence that it ends. Along
// any sorted subsequence the depths rise, so none has more names than there are depths.
spec fn depths_rise(names: [Name], depths: [Int]) -> Bool {
  depths.size <= names.size and every j in 0..depths.size {
    every i in 0..j {
      if names[i] <= names[j] { depths[i] < depths[j] }
    }
  }
}

spec fn are_least_ends(names: [Name], ends: [Int], depths: [Int]) -> Bool {
  depths.size <= names.size
    and (every k in 0..ends.size { 0 <= ends[k] < depths.size and depths[ends[k]] == k })
    and (every l in 0..ends.size {
      every k in 0..l { names[ends[k]] <= names[ends[l]] }
    })
    and every i in 0..depths.size {
      0 <= depths[i] < ends.size and names[ends[depths[i]]] <= names[i]
    }
}

spec fn are_links(names: [Name], previous: [Int?], depths: [Int]) -> Bool {
  previous.size == depths.size and depths.size <= names.size and every at in 0..previous.size {
    if previous[at] is some(link) {
      0 <= link < at and depths[link] == depths[at] - 1 and names[link] <= names[at]
    } else {
      depths[at] == 0
    }
  }
}

spec fn is_traced_back(names: [Name], positions: [Int]) -> Bool {
  are_positions(positions, names.size)
    and (every j in 0..positions.size {
      every i in 0..j { positions[j] < positions[i] }
    })
    and every i in 1..positions.size { names[positions[i]] <= names[positions[i - 1]] }
}

proof fn dealing_keeps_piles(names: [Name], ends: [Int], depths: [Int], depth: Int) {
  require are_least_ends(names, ends, depths), depths_rise(names, depths)
  require depths.size < names.size, 0 <= depth <= ends.size
  require depth == 0 or names[ends[depth - 1]] <= names[depths.size]
  require depth == ends.size or names[depths.size] < names[ends[depth]]

  claim depths_rise(names, depths + [depth])
  claim if depth == ends.size {
    are_least_ends(names, ends + [depths.size], depths + [depth])
  }

  claim if depth < ends.size {
    are_least_ends(names, ends.with_item_at(depth, depths.size), depths + [depth])
  }
}

proof fn none_is_longer(names: [Name], depths: [Int], count: Int, positions: [Int]) {
  require depths.size == names.size, depths_rise(names, depths), count >= 0
  require every i in 0..depths.size { 0 <= depths[i] < count }
  require can_stay(names, positions)

  claim positions.size <= count

  if positions.size > 0 {
    depth_is_at_least(names, depths, positions, positions.size - 1)
  }
}

proof fn depth_is_at_least(names: [Name], depths: [Int], positions: [Int], at: Int) {
  require depths.size == names.size, depths_rise(names, depths), can_stay(names, positions)
  require 0 <= at < positions.size, every i in 0..depths.size { 0 <= depths[i] }
  decreases at

  claim depths[positions[at]] >= at

  if at > 0 { depth_is_at_least(names, depths, positions, at - 1) }
}

// `list` is in order, has `inserted` more items than `staying`, and ends with those not yet passed.
spec fn is_merged_until(
  names: [Name],
  list: [Int],
  inserted: Int,
  staying: [Int],
  passed: Int,
) -> Bool {
  inserted >= 0
    and passed >= 0
    and is_in_order(names, list)
    and list.size == inserted + staying.size
    and every i in passed..staying.size { list[inserted + i] == staying[i] }
}

spec fn may_follow(names: [Name], list: [Int], count: Int, from: Int) -> Bool {
  0 <= from < names.size
    and 0 <= count <= list.size
    and (count == 0
      or (0 <= list[count - 1] < names.size and names[list[count - 1]] <= names[from]))
}

proof fn insertion_keeps_order(
  names: [Name],
  list: [Int],
  inserted: Int,
  staying: [Int],
  passed: Int,
  from: Int,
) {
  require is_merged_until(names, list, inserted, staying, passed), is_in_order(names, staying)
  require may_follow(names, list, inserted + passed, from)
  require passed == staying.size or names[from] < names[staying[passed]]

  claim is_merged_until(
    names,
    list[..inserted + passed] + [from] + list[inserted + passed..],
    inserted + 1,
    staying,
    passed,
  )
}

spec fn left_over(taken: [Int], size: Int) -> [Int] {
  range_list(0, size).filter(at => not taken.has(at))
}

proof fn the_rest_are_left_over(ascending: [Int], size: Int) {
  require size >= 0, is_ascending(ascending), are_positions(ascending, size)
  decreases size

  claim are_positions(left_over(ascending, size), size)
  claim is_permutation(ascending + left_over(ascending, size), range_list(0, size))

  if ascending.last() == size - 1 {
    earlier = ascending[..ascending.size - 1]
    the_rest_are_left_over(earlier, size - 1)
    filter_same(range_list(0, size - 1), at => not ascending.has(at), at => not earlier.has(at))
  } else if size > 0 {
    the_rest_are_left_over(ascending, size - 1)
  }
}

proof fn nothing_is_lost(list: [Int], moves: [Move]) {
  require every i in 0..moves.size { moves[i].to <= list.size + i }
  decreases moves.size

  claim with_inserted(list, moves).size == list.size + moves.size
  claim is_permutation(with_inserted(list, moves), list + moves.map(move => Int(move.from)))

  if moves.size > 0 { nothing_is_lost(list, moves[..moves.size - 1]) }
}

proof fn the_rest_are_untouched(size: Int, staying: [Int], moves: [Move]) {
  require is_ascending(staying)
  require is_permutation(staying + moves.map(move => Int(move.from)), range_list(0, size))

  claim untouched(size, moves) == staying

  moving = moves.map(move => Int(move.from))
  permutation_distinct(staying + moving, range_list(0, size), at => at)
  same_members_sorted(untouched(size, moves), staying, (a, b) => a < b)
}

proof fn only_one_order(names: [Name], positions: [Int], sorted: [Name]) {
  require is_in_order(names, positions), is_permutation(positions, range_list(0, names.size))
  require is_permutation(sorted, names), every i in 1..sorted.size { sorted[i - 1] <= sorted[i] }

  claim positions.map(at => names[at]) == sorted

  permutation_map(positions, range_list(0, names.size), at => names[at])
  permutation_sorted(sorted, positions.map(at => names[at]), (a, b) => a < b)
}

proof fn inserting_mends_no_order(names: [Name], list: [Int], moves: [Move]) {
  require is_in_order(names, with_inserted(list, moves))
  decreases moves.size

  claim is_in_order(names, list)

  if moves.size > 0 {
    inserting_mends_no_order(names, list, moves[..moves.size - 1])
  }
}

proof fn each_move_touches_one(size: Int, moves: [Move]) {
  require size >= 0
  decreases moves.size

  claim untouched(size, moves).size >= size - moves.size

  if moves.last() is some(last) {
    earlier = moves[..moves.size - 1]
    each_move_touches_one(size, earlier)
    if last.from < size {
      count_differs_at(
        range_list(0, size),
        last.from,
        at => not moves.any(move => move.from == at),
        at => not earlier.any(move => move.from == at),
      )
    } else {
      count_same(
        range_list(0, size),
        at => not moves.any(move => move.from == at),
        at => not earlier.any(move => move.from == at),
      )
    }
  }
}

proof fn no_item_moves_twice(size: Int, staying: [Int], moves: [Move]) {
  require is_permutation(staying + moves.map(move => Int(move.from)), range_list(0, size))

  claim every j in 0..moves.size {
    every i in 0..j { moves[i].from != moves[j].from }
  }
}
