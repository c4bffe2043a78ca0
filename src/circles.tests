import random

// Returns a random verdict on each pair, as a table that has both directions.
fn random_verdicts(size: Size, seed: u64) -> List<List<Verdict>> {
  var generator = random.new(seed), rows = List.filled(size, List.filled(size, Verdict.tie))
  for high in 0..size {
    for low in 0..high {
      verdict = Verdict.all[generator.below(Verdict.all.size)]
      rows[low][high] = verdict
      rows[high][low] = match verdict {
        :before => :after
        :after => :before
        else => verdict
      }
    }
  }

  rows
}

fn recorded(rows: [List<Verdict>]) -> Verdicts {
  var verdicts = Verdicts(rows.size)
  for high in 0..rows.size {
    for low in 0..high { verdicts.record(low, high, rows[low][high]) }
  }

  verdicts
}

fn circles_by_trying_all(rows: [List<Verdict>]) -> List<Circle> {
  var found = List<Circle>()
  for first in 0..rows.size {
    for third in first + 1..rows.size {
      for second in first + 1..rows.size {
        steps = [rows[first][second], rows[second][third], rows[third][first]]
        if steps.all(step => step == :before) { found.push(Circle { first, second, third }) }
      }
    }
  }

  found
}

fn finds_the_same(size: Size, seed: u64, limit: Size?) -> Bool {
  rows = random_verdicts(size, seed)
  expected = circles_by_trying_all(rows)
  var found = List<Circle>()
  total = recorded(rows).find_circles(limit, circle => found.push(circle))
  total == expected.size and found == expected.first_items(limit else total)
}

type Few = Int where 0 <= it <= 20

test "it finds what trying every triple finds" (size: Few, seed: u64, limit: Size?) {
  expect finds_the_same(size, seed, limit)
}

test "it finds what trying every triple finds when a bit set takes several words" {
  expect finds_the_same(each(64, 65, 140), 1, none) and finds_the_same(140, 2, 1000)
}
