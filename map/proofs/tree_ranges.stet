// Where a search of a tree has got to.

part of tree

// A search for a key has reached this node, and has the total of the entries before it.
spec fn Tree.is_on_way(self, key: [u8], node: Node, before: Total) -> Bool {
  @has_node(node, before.count)
    and @leads_to(key, node, before.count)
    and before.sum == sum_to(@root.row, before.count)
}

spec fn Node.goes_on_at(self, key: [u8], slot: Int) -> Bool {
  opaque

  claim if result { 0 <= slot <= @index.count - Int(@children is not none) }

  if @children is not none { return @routes_to(key, slot) }
  @is_slot_of(key, slot, slot < @index.count and @key_of(slot) == key)
}

spec fn is_child(parent: Node, slot: Int, child: Node) -> Bool {
  parent.children is some(children)
    and 0 <= slot < children.nodes.size
    and identical(child, children.nodes[slot])
}

// The entry at a position is this far into a node.
spec fn Tree.is_at(self, position: Int, node: Node, offset: Int) -> Bool {
  @has_node(node, position - offset) and 0 <= offset < node.row.size
}

spec fn Tree.has_ids_at(self, position: Size, ids: [Id]) -> Bool {
  position + ids.size <= @root.row.size
    and every at in 0..ids.size { ids[at] == @root.row[position + at].id }
}

// A search for a position has reached a node, and has the sum of the entries before that.
spec fn Tree.is_nearing(self, position: Int, spot: Spot) -> Bool {
  @is_at(position, spot.leaf, spot.slot)
    and spot.before.sum == sum_to(@root.row, position - spot.slot)
}

// If the next position is in this one's node, that's where its search is too.
spec fn share_node(spot: Spot, next: Spot, distance: Int) -> Bool {
  spot.slot + distance >= spot.leaf.row.size
    or (identical(next.leaf, spot.leaf) and next.slot == spot.slot + distance)
}

spec fn is_step_down(parent: Spot, slot: Int, child: Spot) -> Bool {
  is_child(parent.leaf, slot, child.leaf)
    and child.slot == parent.slot - parent.leaf.start_of(slot)
    and parent.leaf.start_of(slot) + child.leaf.row.size
      == parent.leaf.start_of(slot + 1)
      <= parent.leaf.row.size
}

proof fn cut_gives_rank(tree: Tree, cut: [u8], position: Int) {
  require 0 < position < tree.root.row.size
  require tree.root.row[position - 1].entry.key < cut <= tree.root.row[position].entry.key
  claim tree.is_rank(cut, position)

  prove ascends(tree.root.row)
}

proof fn index_gives_cut(leaf: Node, slot: Slot) {
  require leaf.has_outline()
    and 0 < slot < leaf.index.count
    and leaf.index.shared(slot) < max_indexed

  spec shared = Int(leaf.index.shared(slot))
  claim shared < leaf.index.keys[slot].size
  claim leaf.key_of(slot - 1) < leaf.index.keys[slot][..shared + 1] <= leaf.key_of(slot)

  low = leaf.key_of(slot - 1)
  high = leaf.key_of(slot)
  key_index.shares_with_last(leaf.index, slot)
  start_is_between(low, high, shared)
}

proof fn way_goes_on(tree: Tree, key: [u8], node: Node, before: Total, slot: Int, child: Node) {
  require tree.is_on_way(key, node, before)
    and node.goes_on_at(key, slot)
    and is_child(node, slot, child)

  spec start = before.count + node.start_of(slot)
  claim node.children is some(children) and slot < min(node.sums.size, children.counts.size)
  claim 0 <= start <= tree.root.row.size <= 1 << 56 and child.level == node.level - 1
  claim tree.has_node(child, start) and tree.leads_to(key, child, start)
  claim sum_to(tree.root.row, start)
    == before.sum.plus(if slot == 0 { zero } else { node.sums[slot - 1] })

  node_is_usable(tree, node, before.count)
  child_is_inside(tree, node, before.count, slot)
  key_leads_to_child(tree, node, before.count, slot, key)
  sum_before_slot(tree, node, before.count, slot)
}

pub proof fn ranks_ascend(tree: Tree, low: [u8], first: Int, high: [u8], last: Int) {
  require tree.is_rank(low, first) and tree.is_rank(high, last) and low <= high
  claim first <= last
}
