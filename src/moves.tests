import ./samples { ItemNumber, items }

fn replayed(numbers: [Int], moves: [Move]) -> List<Int> {
  var list = List<Int>()
  for at, number in numbers {
    if not moves.any(move => move.from == at) { list.push(number) }
  }

  for move in moves { list.insert(move.to, numbers[move.from]) }
  list
}

// The most items that can stay, by the usual table for a longest common subsequence.
fn most_in_common(a: [Int], b: [Int]) -> Int {
  var above = List.filled(b.size + 1, 0)
  for x in a {
    var row: List<Int> = [0]
    for at, y in b {
      row.push(if x == y { above[at] + 1 } else { max(row[at], above[at + 1]) })
    }

    above = row
  }

  above[b.size]
}

fn has_best_moves(numbers: [Int]) -> Bool {
  moves = fewest_moves(items(numbers))
  replayed(numbers, moves) == numbers.sorted()
    and moves.size == numbers.size - most_in_common(numbers, numbers.sorted())
}

test "one stray item is one move, however far it goes" {
  expect fewest_moves(items([10, 1, 2, 3])) == [Move { from: 0, to: 3 }]
  expect fewest_moves(items([2, 3, 10, 1])) == [Move { from: 3, to: 0 }]
}

test "a sorted list needs no moves, even with repeats" {
  expect fewest_moves(items([])) == []
  expect fewest_moves(items([2, 2, 2, 10, 10])) == []
}

test "every list of five items gets the best moves" {
  for code in 0..5.pow(5) {
    expect has_best_moves(List.filled_by(5, place => code / 5.pow(place) % 5))
  }
}

test "any list gets the best moves" (numbers: List<ItemNumber>) {
  expect has_best_moves(numbers.map(number => Int(number)))
}
