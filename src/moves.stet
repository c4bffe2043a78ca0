// Finds the fewest items to move. Items that aren't touched keep their relative order, so the best
// way leaves a longest sorted subsequence where it is, and moves the rest.
part moves_proofs

import ./order { Name }

// `from` is a position in the saved list, and `to` is one in the new list. To make a list of moves,
// take all of their items out, and then insert each in turn at its `to`.
pub data Move { from: Size, to: Size }

// The old position of each item, once the moves have been made on a list of `size` items.
pub spec fn after_moves(size: Int, moves: [Move]) -> [Int] {
  with_inserted(untouched(size, moves), moves)
}

pub spec fn untouched(size: Int, moves: [Move]) -> [Int] {
  range_list(0, size).filter(at => not moves.any(move => move.from == at))
}

// An item whose `to` is past the end is lost, so no claim below can hold of such a move.
pub spec fn with_inserted(list: [Int], moves: [Move]) -> [Int] {
  move = moves.last() else return list
  before = with_inserted(list, moves[..moves.size - 1])
  if move.to <= before.size { before[..move.to] + [move.from] + before[move.to..] } else { before }
}

pub spec fn are_positions(positions: [Int], size: Int) -> Bool {
  every i in 0..positions.size { 0 <= positions[i] < size }
}

spec fn is_ascending(positions: [Int]) -> Bool {
  every j in 0..positions.size {
    every i in 0..j { positions[i] < positions[j] }
  }
}

spec fn is_in_order(names: [Name], positions: [Int]) -> Bool {
  are_positions(positions, names.size)
    and every i in 1..positions.size { names[positions[i - 1]] <= names[positions[i]] }
}

// Whether some way of sorting the list could leave all of these items untouched.
pub spec fn can_stay(names: [Name], positions: [Int]) -> Bool {
  is_ascending(positions) and is_in_order(names, positions)
}

// Each move takes a different item, and lands below those before it and within the list.
pub spec fn are_top_down(moves: [Move], size: Int) -> Bool {
  (every j in 0..moves.size {
    moves[j].from < size and j <= moves[j].to <= untouched(size, moves).size + j
  })
    and every j in 0..moves.size {
      every i in 0..j {
        moves[i].from != moves[j].from and moves[i].to - i <= moves[j].to - j
      }
    }
}

pub fn fewest_moves(names: [Name]) -> List<Move> {
  claim are_top_down(result, names.size)

  // The moves lose and repeat no item, and give the new order.
  claim is_permutation(after_moves(names.size, result), range_list(0, names.size))
  claim are_positions(after_moves(names.size, result), names.size)
    and after_moves(names.size, result).map(at => names[at]) == order.in_new_order(names)

  // Every other way has to touch at least as many.
  claim every others: List<Int> {
    if can_stay(names, others) { result.size <= names.size - others.size }
  }

  staying = longest_sorted_subsequence(names)
  var moving = other_positions(staying, names.size)
  proof the_rest_are_left_over(staying, names.size)
  moving.sort_with((a, b) => names[a] < names[b])
  moves = insertions(names, staying, moving)
  proof the_rest_are_untouched(names.size, staying, moves)
  proof no_item_moves_twice(names.size, staying, moves)
  proof nothing_is_lost(staying, moves)
  proof only_one_order(names, after_moves(names.size, moves), order.in_new_order(names))
  moves
}

// The same, said of the moves themselves: no shorter list of them puts the names in order.
pub proof fn no_moves_are_fewer(names: [Name], others: [Move]) {
  require is_in_order(names, after_moves(names.size, others))

  claim if fewest_moves(names) returns moves { moves.size <= others.size }

  staying = untouched(names.size, others)
  inserting_mends_no_order(names, staying, others)
  each_move_touches_one(names.size, others)
}

// The positions of the items that `moves` leave alone.
pub fn staying_positions(size: Size, moves: [Move]) -> List<Int> {
  claim result == untouched(size, moves)

  other_positions(moves.map(move => Int(move.from)), size)
}

// The positions below `size` that aren't in `taken`, from the lowest.
fn other_positions(taken: [Int], size: Size) -> List<Int> {
  claim result == left_over(taken, size)

  var is_taken = List.filled(size, false)
  for done, position in taken {
    invariant every at in 0..size { is_taken[at] == taken[..done].has(at) }

    is_taken[position] = true
  }

  var others = List<Int>()
  for at in 0..size {
    if not is_taken[at] { others.push(at) }
  }

  others
}

// Merges the moving items into the staying ones. Each lands after those that were moved before it,
// and the staying ones that it has passed.
fn insertions(names: [Name], staying: [Int], moving: [Int]) -> List<Move> {
  proved require is_in_order(names, staying), is_in_order(names, moving)
  claim result.map(move => Int(move.from)) == moving
  claim every i in 0..result.size { i <= result[i].to <= staying.size + i }
  claim every j in 0..result.size {
    every i in 0..j { result[i].to - i <= result[j].to - j }
  }

  claim is_in_order(names, with_inserted(staying, result))

  var moves = List<Move>(), passed = 0
  for at, from in moving {
    // The list stays in order after every insertion.
    invariant is_merged_until(names, with_inserted(staying, moves), at, staying, passed)
    invariant at == moving.size
      or may_follow(names, with_inserted(staying, moves), at + passed, moving[at])
    invariant every i in 0..moves.size { i <= moves[i].to <= passed + i }

    spec list = with_inserted(staying, moves)
    while passed < staying.size and names[staying[passed]] <= names[from] { passed += 1 }

    moves.push(Move { from, to: at + passed })
    proof insertion_keeps_order(names, list, at, staying, passed, from)
  }

  moves
}

// Returns its positions. This is patience sorting, which takes n log n steps.
fn longest_sorted_subsequence(names: [Name]) -> List<Int> {
  claim can_stay(names, result)
  claim every others: List<Int> {
    if can_stay(names, others) { others.size <= result.size }
  }

  // ends[k] is the position of the least name that ends a sorted subsequence of k + 1 names, and
  // previous[at] is the position before `at` in the longest one that ends there.
  var ends = List<Int>(), previous = List<Int?>()
  spec var depths = List<Int>()
  for at, name in names {
    invariant previous.size == at and depths.size == at
    invariant are_links(names, previous, depths)

    // These two are why no sorted subsequence can have more names than `ends`.
    invariant are_least_ends(names, ends, depths)
    invariant depths_rise(names, depths)  // The last step of the proof relies on this one.

    extended = ends.partition_point(end => names[end] <= name)
    proof dealing_keeps_piles(names, ends, depths, extended)
    previous.push(if extended > 0 { ends[extended - 1] } else { none })
    if extended == ends.size { ends.push(at) } else { ends[extended] = at }
    spec depths = depths + [extended]
  }

  prove every others: List<Int> {
    if can_stay(names, others) { others.size <= ends.size }
  } by {
    none_is_longer(names, depths, ends.size, others)
  }

  var positions = List<Int>(), next: Int? = ends.last()
  while next is some(at) {
    invariant is_traced_back(names, positions)
    invariant if next is some(n) {
      0 <= n < names.size
        and depths[n] + 1 + positions.size == ends.size
        and (positions.size == 0
          or (n < positions[positions.size - 1]
            and names[n] <= names[positions[positions.size - 1]]))
    } else {
      positions.size == ends.size
    }

    positions.push(at)
    next = previous[at]
  }

  positions.reverse()
  positions
}
