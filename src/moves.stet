// Finds the fewest items to move. Items that aren't touched keep their relative order, so the best
// plan leaves a longest sorted subsequence where it is, and moves the rest.
import ./order { Name }

// `from` is a position in the saved list, and `to` is one in the new list. To make a list of moves,
// take all of their items out, and then insert each in turn at its `to`.
pub data Move { from: Size, to: Size }

pub fn fewest_moves(names: [Name]) -> List<Move> {
  staying = longest_sorted_subsequence(names)
  var moving = other_positions(staying, names.size)
  moving.sort_with((a, b) => names[a] < names[b])

  // An item lands after those that were moved before it, and the staying ones that it has passed.
  var moves = List<Move>(), passed = 0
  for from in moving {
    while passed < staying.size and names[staying[passed]] <= names[from] { passed += 1 }
    moves.push(Move { from, to: moves.size + passed })
  }

  moves
}

// Returns the positions below `size` that aren't in `ascending`.
fn other_positions(ascending: [Size], size: Size) -> List<Size> {
  var others = List<Size>(), passed = 0
  for at in 0..size {
    if passed < ascending.size and ascending[passed] == at { passed += 1 } else { others.push(at) }
  }

  others
}

// Returns its positions, in ascending order. This is patience sorting, which takes n log n steps.
fn longest_sorted_subsequence(names: [Name]) -> List<Size> {
  // ends[k] is the position of the least name that ends a sorted subsequence of k + 1 names, and
  // previous[at] is the position before `at` in the longest one that ends there.
  var ends = List<Size>(), previous = List<Size?>()
  for at, name in names {
    extended = ends.partition_point(end => names[end] <= name)
    previous.push(if extended > 0 { ends[extended - 1] } else { none })
    if extended == ends.size { ends.push(at) } else { ends[extended] = at }
  }

  var positions = List<Size>(), next: Size? = ends.last()
  while next is some(at) {
    positions.push(at)
    next = previous[at]
  }

  positions.reverse()
  positions
}
