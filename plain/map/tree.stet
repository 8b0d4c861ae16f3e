// A row of entries, held in a balanced binary tree. Each node keeps the count of the entries below
// it and the sum of their hashes.
//
// Edits go by position, and keeping the keys in order is the caller's job. The tree is balanced by
// weight, since the counts are there anyway.

import ./entry { Entry, Hash, is_ascending, total, total_of_joined, zero }

pub type Tree = Box<Node>?

pub type Node { left: Tree, entry: Entry, right: Tree, count: Size, sum: Hash }

// The entries, from left to right.
pub spec fn row(tree: Tree) -> [Entry] {
  node = tree else return []
  row(node.left) + [node.entry] + row(node.right)
}

// Every node is balanced, and has the right count and sum.
pub spec fn is_sound(tree: Tree) -> Bool {
  node = tree else return true
  is_sound(node.left)
    and is_sound(node.right)
    and node.count == count(node.left) + 1 + count(node.right)
    and node.sum == sum(node.left).plus(node.entry.hash).plus(sum(node.right))
    and are_balanced(count(node.left), count(node.right))
}

// A side's weight is its count plus one, and neither side weighs over three times the other.
spec fn are_balanced(left: Int, right: Int) -> Bool {
  left + 1 <= 3 * (right + 1) and right + 1 <= 3 * (left + 1)
}

// The sides were balanced until one of them gained or lost an entry.
spec fn are_nearly_balanced(left: Int, right: Int) -> Bool {
  are_balanced(left, right)
    or are_balanced(left - 1, right)
    or are_balanced(left + 1, right)
    or are_balanced(left, right - 1)
    or are_balanced(left, right + 1)
}

pub fn count(tree: Tree) -> Size { tree?.count else 0 }

fn sum(tree: Tree) -> Hash { tree?.sum else zero }

fn weight(tree: Tree) -> Int { count(tree) + 1 }

pub proof fn count_is_right(tree: Tree) {
  about is_sound(tree)
  claim if is_sound(tree) { count(tree) == row(tree).size }
}

proof fn sum_is_right(tree: Tree) {
  require is_sound(tree)
  claim sum(tree) == total(row(tree))

  if tree is some(node) {
    sum_is_right(node.left)
    sum_is_right(node.right)
    total_of_joined(row(node.left) + [node.entry], row(node.right))
  }
}

pub spec fn height(tree: Tree) -> Int {
  claim result >= 0

  node = tree else return 0
  1 + max(height(node.left), height(node.right))
}

// (4/3)^height is at most count + 1, so the height is at most 2.41 log2(count + 1).
pub proof fn height_is_logarithmic(tree: Tree) {
  require is_sound(tree)
  claim 4.power(height(tree)) <= 3.power(height(tree)) * (count(tree) + 1)

  if tree is some(node) {
    height_is_logarithmic(node.left)
    height_is_logarithmic(node.right)
  }
}

pub fn entry_at(tree: Tree, at: Int) -> read Entry {
  proved require is_sound(tree) and 0 <= at < count(tree)
  claim result == row(tree)[at]

  node = tree else panic("a position is inside the tree")
  middle = count(node.left)
  if at < middle { return entry_at(node.left, at) }
  if at > middle { return entry_at(node.right, at - middle - 1) }
  node.entry
}

// Returns how many keys are less than `key`.
pub fn rank(tree: Tree, key: [u8]) -> Size {
  proved require is_sound(tree) and is_ascending(row(tree))
  claim result <= count(tree)
  claim every at, entry in row(tree) { (at < result) == (entry.key < key) }

  node = tree else return 0
  if node.entry.key < key {
    count(node.left) + 1 + rank(node.right, key)
  } else {
    rank(node.left, key)
  }
}

// Returns the sum of the hashes of the entries before position `end`.
pub fn sum_before(tree: Tree, end: Int) -> Hash {
  proved require is_sound(tree) and 0 <= end <= count(tree)
  claim result == total(row(tree)[..end])

  node = tree else return zero
  middle = count(node.left)
  if end <= middle { return sum_before(node.left, end) }

  proof sum_is_right(node.left)
  proof total_of_joined(row(node.left) + [node.entry], row(node.right)[..end - middle - 1])
  sum(node.left).plus(node.entry.hash).plus(sum_before(node.right, end - middle - 1))
}

pub fn insert(edit tree: Tree, at: Int, take entry: Entry) {
  proved require is_sound(tree) and 0 <= at <= count(tree)
  claim is_sound(tree) and count(tree) == count(old tree) + 1
  claim row(tree) == row(old tree)[..at] + [old entry] + row(old tree)[at..]

  edit node = tree else {
    tree = Box.of(Node { left: none, right: none, count: 1, sum: entry.hash, entry })
    return
  }

  middle = count(node.left)
  if at <= middle {
    insert(edit node.left, at, entry)
  } else {
    insert(edit node.right, at - middle - 1, entry)
  }

  rebalance(edit node)
}

// Puts an entry in place of the one at `at`, and returns that one.
pub fn overwrite(edit tree: Tree, at: Int, take entry: Entry) -> Entry {
  proved require is_sound(tree) and 0 <= at < count(tree)
  claim is_sound(tree) and count(tree) == count(old tree)
  claim result == row(old tree)[at] and row(tree) == row(old tree).with_item_at(at, old entry)

  edit node = tree else panic("a position is inside the tree")
  middle = count(node.left)
  previous = if at < middle {
    overwrite(edit node.left, at, entry)
  } else if at > middle {
    overwrite(edit node.right, at - middle - 1, entry)
  } else {
    replace(edit node.entry, entry)
  }

  recount(edit node)
  previous
}

pub fn remove(edit tree: Tree, at: Int) -> Entry {
  proved require is_sound(tree) and 0 <= at < count(tree)
  claim is_sound(tree) and count(tree) == count(old tree) - 1
  claim result == row(old tree)[at] and row(tree) == row(old tree).without(at)
  decreases count(tree)

  var node = tree.take() else panic("a position is inside the tree")
  middle = count(node.left)
  if at == middle and node.right is none {
    Node { left, entry, .. } = take node.value
    tree = left
    return entry
  }

  removed = if at < middle {
    remove(edit node.left, at)
  } else if at > middle {
    remove(edit node.right, at - middle - 1)
  } else {
    next = remove(edit node.right, 0)
    replace(edit node.entry, next)
  }

  rebalance(edit node)
  tree = node
  removed
}

// Mends a node after one entry below it has been added, removed or changed. The ratios 3 and 2 are
// the only whole ones for which this always works (Hirai and Yamamoto, 2011).
fn rebalance(edit node: Box<Node>) {
  proved require is_sound(node.left) and is_sound(node.right)
  proved require are_nearly_balanced(count(node.left), count(node.right))
  claim is_sound(node) and row(node) == row(old node)

  if weight(node.right) > 3 * weight(node.left) {
    edit right = node.right else panic("the heavier side has a node")
    if weight(right.left) >= 2 * weight(right.right) { rotate_right(edit right) }
    rotate_left(edit node)
  } else if weight(node.left) > 3 * weight(node.right) {
    edit left = node.left else panic("the heavier side has a node")
    if weight(left.right) >= 2 * weight(left.left) { rotate_left(edit left) }
    rotate_right(edit node)
  } else {
    recount(edit node)
  }
}

fn rotate_left(edit node: Box<Node>) {
  var other = node.right.take() else panic("the heavier side has a node")
  node.right = other.left.take()
  recount(edit node)
  swap(edit node, edit other)
  node.left = other
  recount(edit node)
}

fn rotate_right(edit node: Box<Node>) {
  var other = node.left.take() else panic("the heavier side has a node")
  node.left = other.right.take()
  recount(edit node)
  swap(edit node, edit other)
  node.right = other
  recount(edit node)
}

fn recount(edit node: Box<Node>) {
  node.count =
    Size.of(count(node.left) + 1 + count(node.right)) else panic("the nodes fit in memory")
  node.sum = sum(node.left).plus(node.entry.hash).plus(sum(node.right))
}
