import random

// Every branch has its true size and height, and its sides' heights differ by at most one.
fn is_balanced(rope: Rope<Int>) -> Bool {
  match rope {
    :leaf(items) => items.size <= max_leaf_size
    :branch(node) => node.size == node.left.length() + node.right.length()
      and node.height == max(node.left.height(), node.right.height()) + 1
      and (node.left.height() - node.right.height()).abs() <= 1
      and is_balanced(node.left)
      and is_balanced(node.right)
  }
}

type Length = Int where 0 <= it <= 3000

fn expect_what_a_list_does(size: Int, longest_run: Int, seed: u64) {
  var list = List.filled_by(size, at => at), generator = random.new(seed)
  var rope = from_list(list)
  for _ in 0..200 {
    count = generator.below(min(longest_run, size) + 1)
    from = generator.below(size - count + 1)
    to = generator.below(size - count + 1)
    run = rope.cut(from, from + count)
    expect is_balanced(rope) and is_balanced(run) and run.length() == count
    rope.paste(to, run)
    expect is_balanced(rope) and rope.length() == size

    items = copy list[from..from + count]
    list.remove_range(from, from + count)
    list.replace_range(to, to, items)
    if to < size { expect rope.item(to) == list[to] }
  }

  expect rope.into_list() == list
}

test "a rope holds what a list would, and stays balanced" (size: Length, run: Length, seed: u64) {
  expect_what_a_list_does(size, run, seed)
}

test "a deep rope holds what a list would, and stays balanced, for runs of any length" {
  expect_what_a_list_does(each(64, 65, 5000), each(1, 70, 5000), 1)
}

test "a rope stays balanced where a branch has few enough items for a leaf" {
  expect_what_a_list_does(945, 595, 13)
}

test "a rope stays balanced when every item in turn goes to the top" {
  var rope = from_list(List.filled_by(5000, at => at))
  for at in 0..5000 {
    run = rope.cut(at, at + 1)
    rope.paste(0, run)
  }

  expect is_balanced(rope)
  expect rope.into_list() == List.filled_by(5000, at => 4999 - at)
}
