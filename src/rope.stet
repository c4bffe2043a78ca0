// A list in which a run of items of any length can be cut out and pasted back without shifting all
// the others. It's a balanced (AVL) tree with a few items in each leaf.

// A larger leaf makes the tree shallower, but has more items to shift.
const max_leaf_size = 64

pub type Rope<T> = leaf(List<T>) | branch(Branch<T>)

pub type Branch<T> { left: Rope<T>, right: Rope<T>, size: Size, height: Size }
  claim @size == @left.items().size + @right.items().size

// The list that a rope stands for.
pub spec fn Rope.items(self) -> [T] {
  match self {
    :leaf(items) => items
    :branch(node) => node.left.items() + node.right.items()
  }
}

pub fn from_list<T: Copy>(items: [T]) -> Rope<T> {
  claim identical(result.items(), items)

  if items.size <= max_leaf_size { return :leaf(copy items) }
  half = items.size / 2
  branch(from_list(items[..half]), from_list(items[half..]))
}

pub fn Rope.into_list(take self) -> List<T> {
  claim identical(result, (old self).items())

  match take self {
    :leaf(items) => items
    :branch(node) => {
      Branch { left, right, .. } = take node
      var items = left.into_list()
      items.append(right.into_list())
      items
    }
  }
}

pub fn Rope.length(self) -> Size {
  claim result == @items().size

  match self {
    :leaf(items) => items.size
    :branch(node) => node.size
  }
}

fn Rope.height(self) -> Size {
  match self {
    :leaf(_) => 0
    :branch(node) => node.height
  }
}

pub fn Rope.item(self, at: Int) -> read T {
  require 0 <= at < @length()
  claim identical(result, @items()[at])

  match self {
    :leaf(items) => items[at]
    :branch(node) => {
      middle = node.left.length()
      if at < middle { node.left.item(at) } else { node.right.item(at - middle) }
    }
  }
}

// Removes and returns the items from `start` up to `end`.
pub fn Rope.cut(edit self, start: Int, end: Int) -> Rope<T> {
  require 0 <= start <= end <= @length()
  claim identical(result.items(), (old self).items()[start..end])
  claim identical(@items(), (old self).items()[..start] + (old self).items()[end..])

  if start == end { return :leaf([]) }
  whole = replace(edit self, :leaf([]))
  if end - start == whole.length() { return whole }

  match take whole {
    :leaf(items) => {
      var before = items
      after = before.split_off(end)
      run = before.split_off(start)
      before.append(after)
      self = :leaf(before)
      :leaf(run)
    }
    :branch(node) => {
      var left = take node.left, right = take node.right
      middle = left.length()
      first = left.cut(min(start, middle), min(end, middle))
      second = right.cut(max(start - middle, 0), max(end - middle, 0))
      self = joined(left, right)
      joined(first, second)
    }
  }
}

// Inserts `run`, so that its first item is at `at`.
pub fn Rope.paste(edit self, at: Int, take run: Rope<T>) {
  require 0 <= at <= @length()
  claim identical(@items(), (old self).items()[..at] + (old run).items() + (old self).items()[at..])

  match take replace(edit self, :leaf([])) {
    :leaf(items) => {
      var before = items
      after = before.split_off(at)
      self = joined(joined(:leaf(before), run), :leaf(after))
    }
    :branch(node) => {
      var left = take node.left, right = take node.right
      middle = left.length()
      if at <= middle { left.paste(at, run) } else { right.paste(at - middle, run) }
      self = joined(left, right)
    }
  }
}

fn joined<T>(take left: Rope<T>, take right: Rope<T>) -> Rope<T> {
  claim identical(result.items(), (old left).items() + (old right).items())

  if left.length() == 0 { return right }
  if right.length() == 0 { return left }

  // Only leaves merge. Flattening a small branch could lower it by more than `balanced` can mend.
  if left is :leaf(_) and right is :leaf(_) and left.length() + right.length() <= max_leaf_size {
    var items = left.into_list()
    items.append(right.into_list())
    :leaf(items)
  } else if left.height() > right.height() + 1 {
    (outer, inner) = left.halves()
    balanced(outer, joined(inner, right))
  } else if right.height() > left.height() + 1 {
    (inner, outer) = right.halves()
    balanced(joined(left, inner), outer)
  } else {
    branch(left, right)
  }
}

// Joins two trees whose heights differ by at most two.
fn balanced<T>(take left: Rope<T>, take right: Rope<T>) -> Rope<T> {
  claim identical(result.items(), (old left).items() + (old right).items())

  if left.height() > right.height() + 1 {
    (outer, inner) = left.halves()
    if outer.height() >= inner.height() { return branch(outer, branch(inner, right)) }
    (first, second) = inner.halves()
    branch(branch(outer, first), branch(second, right))
  } else if right.height() > left.height() + 1 {
    (inner, outer) = right.halves()
    if outer.height() >= inner.height() { return branch(branch(left, inner), outer) }
    (first, second) = inner.halves()
    branch(branch(left, first), branch(second, outer))
  } else {
    branch(left, right)
  }
}

fn branch<T>(take left: Rope<T>, take right: Rope<T>) -> Rope<T> {
  claim identical(result.items(), (old left).items() + (old right).items())

  size = left.length() + right.length()
  height = max(left.height(), right.height()) + 1
  :branch(Branch { left, right, size, height })
}

fn Rope.halves(take self) -> (Rope<T>, Rope<T>) {
  claim identical(result.0.items() + result.1.items(), (old self).items())

  :branch(node) = take self else panic("a tree that's taller than another is a branch")
  (take node.left, take node.right)
}
