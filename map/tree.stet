// A B+ tree of entries. Each node keeps running totals of the counts and the hashes below it, so
// the total of everything before a key takes one read at each level.
//
// A large tree mostly waits for memory. So a search reads only the nodes' indexes, and no entry,
// and an index is fetched whole before it's searched. A plain lookup goes straight to the store.

import ./entry { Entry, Hash, Total, hash_entry, zero }
import ./finder { Tag }
import ./key_index { KeyIndex, Place, ShortKey, Slot, max_keys }
import ./store as stores { Id, Store }

part tree_edits, tree_ranges

// A node is split as soon as it has `max_keys` items. All but the root have at least this many.
const min_items = 7

// A node is joined with a neighbor if a removal leaves it with fewer items than this.
const join_below = 16

// A node's lists grow by this many items at a time. Doubling would leave a third of them unused.
const growth = 7

pub type Tree {
  root: Node = Node {},
  store: Store = Store.new(),
  appended: Id? = none,  // The last entry, if adding it was the latest change.
}

// A node's items are the ids of entries if it's a leaf, and otherwise children.
type Node {
  index: KeyIndex = KeyIndex.new(),
  sums: List<Hash> = [],  // The sum of the hashes in each item, and in all the items before it.
  ids: List<Id> = [],
  children: Box<Children>? = none,
}

// No key in a child is less than its cut, and every key in the children before it is. A node's own
// cut is also its first child's, and the root's is empty.
type Children {
  nodes: List<Node>,
  cuts: List<List<u8>>,
  counts: List<Size>,  // The number of entries in each child, and in all those before it.
  are_leaves: Bool,
}

// The entries, from left to right.
pub spec fn Tree.row(self) -> [Entry] { ids_in(@root).map(id => copy @store.at(id)) }

spec fn ids_in(node: Node) -> [Id] {
  children = node.children else return node.ids
  children.nodes.flat_map(child => ids_in(child))
}

pub spec fn Tree.is_sound(self) -> Bool {
  is_sound(@root, @store)
    and (@appended is none or @appended == ids_in(@root).last())
    and (@root.children is none or @root.key_in(0, @store).is_empty())
}

// Every node is of the right size, and has the right index, totals and cuts.
spec fn is_sound(node: Node, store: Store) -> Bool {
  size = node.index.count
  if size >= max_keys or node.sums.size != size { return false }
  children = node.children else return every slot, id in node.ids {
    node.hash_in(slot) == hash_entry(store.at(id).key, store.at(id).value)
  }

  size >= 2
    and node.ids.is_empty()
    and children.nodes.size == size
    and children.counts.size == size
    and every slot, child in children.nodes {
      is_sound(child, store)
        and child.index.count >= min_items
        and children.are_leaves == (child.children is none)
        and height(child) == height(children.nodes[0])
        and node.hash_in(slot) == child.total().sum
        and children.counts[slot] == children.count_before(slot) + child.count()
        and is_between(child, store, children.cuts[slot], children.cuts.get(slot + 1))
    }
}

spec fn is_between(node: Node, store: Store, cut: [u8], next_cut: [u8]?) -> Bool {
  first = node.key_in(0, store)
  (if node.children is none { cut <= first } else { cut == first })
    and if next_cut is some(end) { ids_in(node).all(id => store.at(id).key < end) }
}

spec fn height(node: Node) -> Int {
  if node.children?.nodes.first() is some(child) { 1 + height(child) } else { 1 }
}

pub fn Tree.new() -> Tree { Tree {} }

pub fn Tree.count(self) -> Size { @root.count() }

pub fn Tree.total(self) -> Total { @root.total() }

fn Node.below(self) -> edit Children {
  @children else panic("all the leaves are at the same depth")
}

fn Node.total(self) -> Total { Total { count: @count(), sum: @sum_before(@sums.size) } }

fn Node.count(self) -> Size {
  children = @children else return @ids.size
  children.count_before(children.counts.size)
}

inline fn Children.count_before(self, slot: Int) -> Size {
  if slot == 0 { 0 } else { @counts[slot - 1] }
}

inline fn Node.sum_before(self, slot: Int) -> Hash {
  if slot == 0 { zero } else { @sums[slot - 1] }
}

inline fn Node.hash_in(self, slot: Int) -> Hash { @sums[slot].minus(@sum_before(slot)) }

// Returns an entry's key, or a child's cut.
fn Node.key_in(self, slot: Int, store: Store) -> [u8] {
  if @children is some(children) { children.cuts[slot] } else { store.at(@ids[slot]).key }
}

// Returns how many of a node's keys are less than this one, and whether the next is equal.
inline fn Node.settle(self, place: Place, key: [u8], store: Store) -> (Slot, Bool) {
  if key.size >= key_index.max_indexed and place.is_match {
    return @break_tie(place.slot, key, store)
  }

  (place.slot, place.is_match)
}

// Searches the whole keys, for one that's too long for the index to tell from its neighbors.
fn Node.break_tie(self, first: Slot, key: [u8], store: Store) -> (Slot, Bool) {
  // Every key between two others shares at least as much with this one as both of those do.
  var low = first, high = @index.count, shared_low = 0, shared_high = 0
  while low < high {
    middle = (low + high) / 2
    other = @key_in(middle, store)
    known = min(shared_low, shared_high)
    shared = known + key[known..].common_prefix(other[known..]).size
    if shared == key.size and shared == other.size { return (middle, true) }
    if other[shared..] < key[shared..] {
      (low, shared_low) = (middle + 1, shared)
    } else {
      (high, shared_high) = (middle, shared)
    }
  }

  (low, false)
}

// Returns the slot of the child that a key belongs in.
inline fn Node.route(self, place: Place, key: [u8], store: Store) -> Int {
  (slot, is_match) = @settle(place, key, store)
  slot - 1 + Int(is_match)
}

// Starts to fetch what a search of this node will read.
inline fn Node.prefetch(self) {
  @index.prefetch()

  // A Box can't be prefetched, but this has to read it to find the list.
  if @children is some(children) { children.nodes.prefetch(0) }
}

inline fn prefetch_all<T: Any>(items: [T], per_line: Int) {
  for at in 0..items.size by per_line { items.prefetch(at) }
}

pub inline fn Tree.entry_for(self, key: [u8]) -> read Entry? {
  from self

  if @store.find(key) is some(entry) { return entry }
  if @store.finds_all() { none } else { @search_for(key) }
}

simd fn Tree.search_for(self, key: [u8]) -> read Entry? {
  from self

  short = ShortKey.new(key)
  var node: read Node = @root
  while node.children is some(children) {
    node = children.nodes[node.route(node.index.search(short), key, @store)]
  }

  (slot, is_match) = node.settle(node.index.search(short), key, @store)
  if is_match { @store.at(node.ids[slot]) } else { none }
}

// Returns the shortest start of `high` that's greater than `low`.
fn shortest_cut(low: [u8], high: [u8]) -> [u8] {
  from high

  high[..high.common_prefix(low).size + 1]
}
