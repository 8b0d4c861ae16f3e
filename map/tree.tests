type End = front | middle | back

// Each number's key is before, between or after those of all the smaller numbers.
fn key_for(end: End, number: Int) -> [u8; 4] {
  rank = match end {
    :front => 100_000 - number
    :middle => if number % 2 == 0 { number } else { 100_000 - number }
    :back => number
  }

  u32(rank).be_bytes()
}

fn has_levels(tree: Tree, levels: Int) -> Bool {
  checked_total(tree.root, tree.store).count == tree.count() and levels_in(tree.root) == levels
}

test "a tree stays sound and shallow when every edit is in the same place" {
  set_time_limit(120s)
  end = each(End.all)
  var tree = Tree.new()
  for number in 0..5000 { _ = tree.put(key_for(end, number), "") }
  expect has_levels(tree, 3)

  for number in reverse 0..5000 {
    expect tree.remove(key_for(end, number)) is not none
    if number == 4000 { expect has_levels(tree, 3) }

    if number == 300 { expect has_levels(tree, 2) }

    if number == 20 { expect has_levels(tree, 1) }
  }
}

fn levels_in(node: Node) -> Int {
  if node.children is some(children) { 1 + levels_in(children.nodes[0]) } else { 1 }
}

// Checks the sizes and the totals of every node, and returns the total of its entries.
fn checked_total(node: Node, store: Store) -> Total {
  var total = Total {}
  for slot in 0..node.index.count {
    part = if node.children is some(children) {
      child = children.nodes[slot]
      expect min_items <= child.index.count < max_keys and levels_in(child) == levels_in(node) - 1
      expect children.cuts[slot] <= child.key_in(0, store)
      expect children.count_before(slot) == total.count
      checked_total(child, store)
    } else {
      entry = store.at(node.ids[slot])
      Total { count: 1, sum: hash_entry(entry.key, entry.value) }
    }

    total = Total { count: total.count + part.count, sum: total.sum.plus(part.sum) }
    expect node.sums[slot] == total.sum
  }

  expect node.total() == total
  total
}

test "a tree of four levels stays balanced as it's emptied" {
  set_time_limit(120s)
  size = 70_000
  var tree = Tree.new()
  for number in 0..size { _ = tree.put(key_for(:front, number), "") }
  expect levels_in(tree.root) == 4

  // These go from the back, from the front and all over.
  stride = each(1, size - 1, 7919)
  for removed in 0..size {
    expect tree.remove(key_for(:front, removed * stride % size)) is not none
    if removed % 17_000 == 16_999 {
      expect checked_total(tree.root, tree.store).count == size - removed - 1
    }
  }

  expect levels_in(tree.root) == 1 and tree.total() == Total {}
}

test "keys that come in order leave their leaves nearly full" {
  var tree = Tree.new()
  for number in 0..500 { _ = tree.put(key_for(:back, number), "") }
  leaves = tree.root.below().nodes
  expect leaves[..leaves.size - 1].all(leaf => leaf.count() == max_keys - min_items)
}

// A key that starts like this multiplies the rest of its bytes by zero, on the way to its tag.
fn colliding_key(number: Int) -> List<u8> {
  concat([u64(0xa076_1d64_78bd_642f).le_bytes(), u64(number).le_bytes()])
}

test "keys whose tags all collide are still found" {
  expect finder.tag_of(colliding_key(1)) == finder.tag_of(colliding_key(2))
  var tree = Tree.new()
  for number in 0..200 { _ = tree.put(colliding_key(number), [u8(number)]) }
  for number in 0..200 by 2 { expect tree.remove(colliding_key(number)) == [u8(number)] }
  expect not tree.store.finds_all()
  for number in 0..200 {
    value = tree.entry_for(colliding_key(number))?.value[0]
    expect value == if number % 2 == 1 { u8(number) } else { none }
  }

  expect has_levels(tree, 2)
}
