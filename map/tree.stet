// A B+ tree of entries. Each node keeps running totals of the counts and the hashes below it, so
// the total of everything before a key takes one read at each level.
//
// A large tree mostly waits for memory. So a search reads only the nodes' indexes, and no entry,
// and an index is fetched whole before it's searched. A plain lookup goes straight to the store.

import ./entry {
  Entry, Hash, Total, agree_but_for, has_value, hash_entry, is_ascending, sum_of, zero,
}
import ./finder { Tag, tag_of }
import ./key_index { KeyIndex, Place, ShortKey, Slot, indexed, max_indexed, max_keys, precedes }
import ./store as stores { Id, Store }

part tree_edits, tree_ranges, proofs/tree, proofs/tree_edits, proofs/tree_ranges, proofs/tree_sizes

// A node is split as soon as it has `max_keys` items. All but the root have at least this many.
const min_items = 7

// A node is joined with a neighbor if a removal leaves it with fewer items than this.
const join_below = 16

// A node's lists grow by this many items at a time. Doubling would leave a third of them unused.
const growth = 7

pub type Tree {
  root: Node = Node {},
  store: Store = Store.new(),
  appended: Id? = none,  // The last entry, if adding it was the latest change.
}
  claim is_root(@root)
  claim has_all(@store, @root.row) and has_no_others(@store, @root.row)
  claim @appended is none or @appended == @root.row.last()?.id

// A node's items are the ids of entries if it's a leaf, and otherwise children.
type Node {
  index: KeyIndex = KeyIndex.new(),
  sums: List<Hash> = [],  // The sum of the hashes in each item, and in all the items before it.
  ids: List<Id> = [],
  children: Box<Children>? = none,
  row: ProofOnly<List<Item>> = proof_only([]),  // The entries below it, from left to right.
  level: ProofOnly<Size> = proof_only(0),       // How far it is above the leaves.
}

// No key in a child is less than its cut, and every key in the children before it is. A node's own
// cut is also its first child's, and the root's is empty.
type Children {
  nodes: List<Node>,
  cuts: List<List<u8>>,
  counts: List<Size>,  // The number of entries in each child, and in all those before it.
  are_leaves: Bool,
}

// The entries, from left to right.
pub spec fn Tree.row(self) -> [Entry] {
  claim result.size == @root.row.size
  claim every at in 0..result.size { result[at] == @root.row[at].entry }

  @root.row.map(item => copy item.entry)
}

// The count and the sum of the entries before a position.
pub spec fn Tree.is_total_before(self, total: Total, position: Int) -> Bool {
  total.count == position <= @root.row.size and total.sum == sum_to(@root.row, position)
}

// No path from the root to a leaf has more nodes than this.
pub spec fn Tree.has_at_most(self, levels: Int) -> Bool { has_at_most(@root, levels) }

spec fn has_at_most(node: Node, levels: Int) -> Bool {
  levels > 0
    and if node.children is some(children) {
      every child in children.nodes { has_at_most(child, levels - 1) }
    }
}

pub fn Tree.new() -> Tree {
  claim result.row().size == 0

  Tree {}
}

pub fn Tree.count(self) -> Size {
  claim result == @row().size

  @root.count()
}

pub fn Tree.total(self) -> Total {
  claim @is_total_before(result, @row().size)

  @root.total()
}

fn Node.below(self) -> edit Children {
  require @children is not none

  @children else never
}

fn Node.total(self) -> Total {
  proved require @has_outline()
  claim result.count == @row.size and result.sum == sum_to(@row, @row.size)

  Total { count: @count(), sum: @sum_before(@sums.size) }
}

fn Node.count(self) -> Size {
  proved require @has_outline()
  claim result == @row.size

  children = @children else return @ids.size
  children.count_before(children.counts.size)
}

inline fn Children.count_before(self, slot: Int) -> Size {
  proved require 0 <= slot <= @counts.size

  if slot == 0 { 0 } else { @counts[slot - 1] }
}

inline fn Node.sum_before(self, slot: Int) -> Hash {
  proved require 0 <= slot <= @sums.size

  if slot == 0 { zero } else { @sums[slot - 1] }
}

// Returns the hash of a leaf's entry.
inline fn Node.hash_in(self, slot: Int) -> Hash {
  proved require @has_right_sums() and @children is none and 0 <= slot < min(@sums.size, @row.size)
  claim result == hash_of(@row[slot].entry)

  @sums[slot].minus(@sum_before(slot))
}

// Returns an entry's key, or a child's cut.
fn Node.key_in(self, slot: Int, store: Store) -> [u8] {
  proved require @has_outline() and has_all(store, @row) and 0 <= slot < @index.count
  claim result == @key_of(slot)

  if @children is some(children) { children.cuts[slot] } else { store.at(@ids[slot]).key }
}

// Returns how many of a node's keys are less than this one, and whether the next is equal.
inline fn Node.settle(self, place: Place, key: [u8], store: Store) -> (Slot, Bool) {
  proved require @has_outline() and has_all(store, @row)
  proved require @index.is_place_of(place, indexed(key))
    or (not place.is_match and @is_slot_of(key, place.slot, false))
  claim @is_slot_of(key, result.0, result.1)

  proof if @index.is_place_of(place, indexed(key)) { index_finds_slot(self, place, key) }
  if key.size >= max_indexed and place.is_match { return @break_tie(place.slot, key, store) }

  (place.slot, place.is_match)
}

// Searches the whole keys, for one that's too long for the index to tell from its neighbors.
fn Node.break_tie(self, first: Slot, key: [u8], store: Store) -> (Slot, Bool) {
  proved require @has_outline() and has_all(store, @row)
  proved require first <= @index.count and every slot in 0..first { @key_of(slot) < key }
  claim @is_slot_of(key, result.0, result.1)

  // Every key between two others shares at least as much with this one as both of those do.
  proof keys_ascend(self)
  var low = first, high = @index.count, shared_low = 0, shared_high = 0
  while low < high {
    invariant low <= high <= @index.count

    // The key belongs between `low` and `high`.
    invariant every slot in 0..low { @key_of(slot) < key }
    invariant every slot in high..@index.count { key < @key_of(slot) }
    invariant shared_low == 0 or (low > 0 and precedes(@key_of(low - 1), key, shared_low))
    invariant shared_high == 0
      or (high < @index.count and precedes(key, @key_of(high), shared_high))

    middle = (low + high) / 2
    other = @key_in(middle, store)
    known = min(shared_low, shared_high)
    prove known <= other.size and other[..known] == key[..known] by {
      if known > 0 {
        between_shares_start(@key_of(low - 1), other, @key_of(high), known)
      }
    }

    shared = known + key[known..].common_prefix(other[known..]).size
    proof less_past(other, key, shared)
    if shared == key.size and shared == other.size { return (middle, true) }
    if other[shared..] < key[shared..] {
      (low, shared_low) = (middle + 1, shared)
    } else {
      (high, shared_high) = (middle, shared)
    }
  }

  (low, false)
}

// Returns the slot of the child that a key belongs in.
inline fn Node.route(self, place: Place, key: [u8], store: Store) -> Int {
  proved require @has_outline() and has_all(store, @row) and @children is not none
  proved require @reaches(key) and @index.is_place_of(place, indexed(key))
  claim @routes_to(key, result)

  (slot, is_match) = @settle(place, key, store)
  proof keys_ascend(self)
  slot - 1 + Int(is_match)
}

// Starts to fetch what a search of this node will read.
inline fn Node.prefetch(self) {
  @index.prefetch()

  // A Box can't be prefetched, but this has to read it to find the list.
  if @children is some(children) { children.nodes.prefetch(0) }
}

inline fn prefetch_all<T: Any>(items: [T], per_line: Int) {
  for at in 0..items.size by per_line { items.prefetch(at) }
}

pub inline fn Tree.entry_for(self, key: [u8]) -> read Entry? {
  from self
  claim @is_entry_for(key, result)

  if @store.find(key) is some(entry) { return entry }
  if @store.finds_all() { none } else { @search_for(key) }
}

pub spec fn Tree.is_entry_for(self, key: [u8], found: Entry?) -> Bool {
  if found is some(entry) {
    entry.key == key and @row().has(entry)
  } else {
    every entry in @row() { entry.key != key }
  }
}

simd fn Tree.search_for(self, key: [u8]) -> read Entry? {
  from self
  claim @is_entry_for(key, result)

  short = ShortKey.new(key)
  var node: read Node = @root
  spec var start = 0
  proof root_is_inside(self)
  while node.children is some(children) {
    // If the tree has the key, it's below this node.
    invariant @has_node(node, start) and @leads_to(key, node, start)
    decreases node.height()

    child = node.route(node.index.search(short), key, @store)
    proof child_is_inside(self, node, start, child)
    proof key_leads_to_child(self, node, start, child, key)
    spec start += node.start_of(child)
    node = children.nodes[child]
  }

  (slot, is_match) = node.settle(node.index.search(short), key, @store)
  proof leaf_gives_rank(self, node, start, key, slot, is_match)
  if is_match { @store.at(node.ids[slot]) } else { none }
}

// Returns the shortest start of `high` that's greater than `low`.
fn shortest_cut(low: [u8], high: [u8]) -> [u8] {
  from high
  proved require low < high
  claim low < result <= high

  shared = high.common_prefix(low).size
  proof start_is_between(low, high, shared)
  high[..shared + 1]
}
