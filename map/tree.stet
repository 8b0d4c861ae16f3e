// A B+ tree of entries. Each node keeps running totals of the counts and the hashes below it, so
// the total of everything before a key takes one read at each level.
//
// A large tree mostly waits for memory. So a search reads only the nodes' indexes, and no entry,
// and a node is fetched whole before it's searched.

import ./entry { Entry, Hash, Total, hash_entry, zero }
import ./key_index { KeyIndex, Place, ShortKey, Slot, max_keys }

// A node is split as soon as it has `max_keys` items. All but the root have at least this many.
const min_items = max_keys / 4

// A node's lists grow by this many items at a time. Doubling would leave a third of them unused.
const growth = 7

// A node's items are entries if it's a leaf, and otherwise children.
pub type Node {
  index: KeyIndex = KeyIndex.new(),
  sums: List<Hash> = [],  // The sum of the hashes in each item, and in all the items before it.
  entries: List<Box<Entry>> = [],
  children: Box<Children>? = none,
}

// No key in a child is less than its cut, and every key in the children before it is. A node's own
// cut is also its first child's, and the root's is empty.
type Children {
  nodes: List<Node>,
  cuts: List<List<u8>>,
  counts: List<Size>,  // The number of entries in each child, and in all those before it.
}

// The entries, from left to right.
pub spec fn row(node: Node) -> [Entry] {
  children = node.children else return node.entries.map(entry => unboxed(entry))
  children.nodes.flat_map(child => row(child))
}

spec fn unboxed(entry: Entry) -> Entry { entry }

// Every node is of the right size, and has the right index, totals and cuts.
pub spec fn is_sound(node: Node) -> Bool {
  size = node.index.count
  if size >= max_keys or node.sums.size != size { return false }
  children = node.children
    else return node.index.stands_for(node.entries.map(entry => copy entry.key))
      and every slot, entry in row(node) {
        node.sums[slot] == node.sum_before(slot).plus(hash_entry(entry.key, entry.value))
      }

  size >= 2
    and node.entries.is_empty()
    and children.nodes.size == size
    and children.counts.size == size
    and node.index.stands_for(children.cuts)
    and every slot, child in children.nodes {
      is_sound(child)
        and child.index.count >= min_items
        and height(child) == height(children.nodes[0])
        and node.sums[slot] == node.sum_before(slot).plus(child.total().sum)
        and children.counts[slot] == children.count_before(slot) + child.count()
        and is_between(child, children.cuts[slot], children.cuts.get(slot + 1))
    }
}

spec fn is_between(node: Node, cut: [u8], next_cut: [u8]?) -> Bool {
  (if node.children is none { cut <= node.key_in(0) } else { cut == node.key_in(0) })
    and if next_cut is some(end) { row(node).all(entry => entry.key < end) }
}

pub spec fn has_root_cut(root: Node) -> Bool { root.children is none or root.key_in(0).is_empty() }

spec fn height(node: Node) -> Int {
  if node.children?.nodes.first() is some(child) { 1 + height(child) } else { 1 }
}

pub fn Node.new() -> Node { Node {} }

fn Node.below(self) -> edit Children {
  @children else panic("all the leaves are at the same depth")
}

pub fn Node.count(self) -> Size {
  children = @children else return @entries.size
  children.count_before(children.counts.size)
}

inline fn Children.count_before(self, slot: Int) -> Size {
  if slot == 0 { 0 } else { @counts[slot - 1] }
}

inline fn Node.sum_before(self, slot: Int) -> Hash {
  if slot == 0 { zero } else { @sums[slot - 1] }
}

// Returns an entry's key, or a child's cut.
fn Node.key_in(self, slot: Int) -> [u8] {
  if @children is some(children) { children.cuts[slot] } else { @entries[slot].key }
}

// Returns how many of a node's keys are less than this one, and whether the next is equal.
inline fn Node.settle(self, place: Place, key: [u8]) -> (Slot, Bool) {
  if key.size >= key_index.max_indexed and place.is_match { return @break_tie(place.slot, key) }
  (place.slot, place.is_match)
}

// Searches the whole keys, for one that's too long for the index to tell from its neighbors.
fn Node.break_tie(self, first: Slot, key: [u8]) -> (Slot, Bool) {
  var low = first, high = @index.count
  while low < high {
    middle = (low + high) / 2
    if @key_in(middle) < key { low = middle + 1 } else { high = middle }
  }

  (low, low < @index.count and @key_in(low) == key)
}

// Returns the slot of the child that a key belongs in.
inline fn Node.route(self, place: Place, key: [u8]) -> Int {
  (slot, is_match) = @settle(place, key)
  slot - 1 + Int(is_match)
}

inline fn prefetch_all<T: Any>(items: [T], per_line: Int) {
  for at in 0..items.size by per_line { items.prefetch(at) }
}

pub simd fn Node.entry_for(self, key: [u8]) -> read Entry? {
  from self

  short = ShortKey.new(key)
  var node: read Node = self
  while node.children is some(children) {
    node = children.nodes[node.route(node.index.search(short), key)]
    node.index.prefetch()
  }

  prefetch_all(node.entries, 8)
  (slot, is_match) = node.settle(node.index.search(short), key)
  if is_match { node.entries[slot] } else { none }
}

pub fn Node.total(self) -> Total { Total { count: @count(), sum: @sum_before(@sums.size) } }

// Returns the total of the entries before each key, for keys that are in order. The searches go
// down a level at a time, so that they wait for memory together, and one that's in the same node as
// the last carries on from where that stopped.
pub simd fn Node.totals_before<n>(self, keys: [[u8]; n]) -> [Total; n] {
  var shorts = [ShortKey.new(); n], shared = [0; n]
  for at in 0..n { shorts[at].set(keys[at]) }
  for at in 1..n { shared[at] = shorts[at].count_shared(shorts[at - 1]) }

  root: read Node = self
  var nodes = [root; n], totals = [Total {}; n], is_with_last = [true; n], slots = [0; n]
  is_with_last[0] = false
  loop {
    var place = Place {}
    for at in 0..n {
      node = nodes[at]
      if not is_with_last[at] { place = Place {} }
      place = node.index.search_from(shorts[at], place.slot, min(place.shared_before, shared[at]))
      slots[at] = if node.children is some(children) {
        slot = node.route(place, keys[at])
        children.nodes.prefetch(slot)
        slot
      } else {
        node.settle(place, keys[at]).0
      }

      node.sums.prefetch(slots[at] - 1)
    }

    parents = nodes
    if nodes[0].children is none {
      for at in 0..n {
        totals[at].count += slots[at]
        totals[at].sum = totals[at].sum.plus(nodes[at].sum_before(slots[at]))
      }

      return totals
    }

    for at in 0..n {
      parent = parents[at]
      children = parent.below()
      nodes[at] = children.nodes[slots[at]]
      is_with_last[at] = is_with_last[at] and slots[at] == slots[at - 1]
      if not is_with_last[at] { nodes[at].index.prefetch() }
      totals[at].count += children.count_before(slots[at])
      totals[at].sum = totals[at].sum.plus(parent.sum_before(slots[at]))
    }
  }
}

// Returns the totals of the entries before a range's start, and before its end.
pub fn Node.totals_around(self, start: [u8], end: [u8]?) -> (Total, Total) {
  key = end else return (@totals_before([start])[0], @total())
  totals = @totals_before([start, max(start, key)])
  (totals[0], totals[1])
}

// Returns the leaf that has the entry at a position, and that entry's slot.
inline fn Node.leaf_at(self, position: Size) -> (read Node, Int) {
  var node: read Node = self, slot = position
  while node.children is some(children) {
    child = children.counts.partition_point(count => count <= slot)
    slot -= children.count_before(child)
    node = children.nodes[child]
  }

  (node, slot)
}

// Returns the entries from a position to the end of its leaf.
pub fn Node.entries_from(self, position: Size) -> [Box<Entry>] {
  (leaf, slot) = @leaf_at(position)
  leaf.entries[slot..]
}

// Calls `visit` with the key and the hash of each entry between two positions.
pub simd fn Node.each_entry(self, start: Size, end: Size, visit: fn([u8], Hash)) {
  var position = start, key = ShortKey.new()
  while position < end {
    (leaf, first) = @leaf_at(position)
    last = min(leaf.index.count, first + end - position)
    leaf.index.prefetch()
    prefetch_all(leaf.sums[first..last], 2)
    for slot in 0..first { leaf.index.decode_next(slot, edit key) }
    for slot in first..last {
      leaf.index.decode_next(slot, edit key)
      whole = if key.size < key_index.max_indexed { key.bytes() } else { leaf.key_in(slot) }
      visit(whole, leaf.sums[slot].minus(leaf.sum_before(slot)))
    }

    position += last - first
  }
}

// Where an entry is, and the total of those before it.
pub type Spot { leaf: read Node, slot: Int, pub readonly before: Total }

// Finds the entries at some positions, which are in order, a level at a time.
pub simd fn Node.spots_at<n>(self, positions: [Int; n]) -> [Spot; n] {
  var spots = [Spot { leaf: self, slot: 0, before: Total {} }; n]
  for at in 0..n { spots[at].slot = positions[at] }
  while spots[0].leaf.children is not none {
    var slot = 0, child_end = 0
    for at in 0..n {
      edit spot = spots[at]
      parent = spot.leaf
      children = parent.below()
      if positions[at] >= child_end {
        slot = children.counts.partition_point(count => count <= spot.slot)
        child_end = positions[at] - spot.slot + children.counts[slot]
        children.nodes.prefetch(slot)
      }

      spot.slot -= children.count_before(slot)
      spot.before.sum = spot.before.sum.plus(parent.sum_before(slot))
      spot.leaf = children.nodes[slot]
    }
  }

  for spot in spots { spot.leaf.sums.prefetch(spot.slot - 1) }
  for at in 0..n {
    if at == 0 or spots[at].slot < positions[at] - positions[at - 1] {
      spots[at].leaf.index.prefetch()
    }
  }

  for at in 0..n {
    edit spot = spots[at]
    spot.before = Total {
      count: positions[at],
      sum: spot.before.sum.plus(spot.leaf.sum_before(spot.slot)),
    }
  }

  spots
}

// Calls `visit` with the shortest cut that falls just before each spot, none of which is the first.
pub simd fn Node.each_cut(self, spots: [Spot], visit: fn([u8])) {
  // `key` is the one that's just before position `decoded`.
  var key = ShortKey.new(), decoded = 0
  for spot in spots {
    position = spot.before.count
    shared = spot.leaf.index.shared(spot.slot)
    if spot.slot == 0 or shared == key_index.max_indexed {
      visit(shortest_cut(@entries_from(position - 1)[0].key, spot.leaf.key_in(spot.slot)))
      continue
    }

    for slot in max(spot.slot - (position - decoded), 0)..spot.slot + 1 {
      spot.leaf.index.decode_next(slot, edit key)
    }

    decoded = position + 1
    visit(key.bytes()[..shared + 1])
  }
}

// An iterator over some of a map's entries. `ready` has those from `position` to its leaf's end.
pub type Entries { root: read Node, ready: [Box<Entry>], position: Size, end: Size }

pub spec fn Entries.remaining(self) -> [Entry] { row(@root)[@position..@end] }

pub fn Node.iterate(self, start: Size, end: Size) -> Entries {
  Entries { root: self, ready: [], position: start, end }
}

pub Entries is Iterator {
  fn next(edit self) -> read Entry? {
    if @position >= @end { return none }
    ready = if @ready.is_empty() { @root.entries_from(@position) } else { @ready }
    @ready = ready[1..]
    @position += 1
    ready[0]
  }
}

// Stores an entry in the tree whose root this is, and returns the value that its key had.
pub fn Node.put(edit self, key: [u8], value: [u8]) -> List<u8>? {
  var change = Change {}
  @put_below(key, ShortKey.new(key), value, edit change)
  if @index.count == max_keys {
    @add_level()
    @split_child(0, change.is_at_end)
  }

  change.previous
}

// What a put or a remove did.
type Change {
  added: Hash = zero,          // What it added to the sums.
  previous: List<u8>? = none,  // The value that the key had.
  is_at_end: Bool = false,     // Whether it was after all the others in the node.
}

simd fn Node.put_below(edit self, key: [u8], short: ShortKey, value: [u8], edit change: Change) {
  @index.prefetch()
  if @children is none { return @put_here(key, short, value, edit change) }
  slot = @route(@index.search(short), key)
  edit children = @below()
  children.nodes[slot].put_below(key, short, value, edit change)
  add_to_each(edit @sums[slot..], change.added)
  if change.previous is not none { return }

  for edit count in children.counts[slot..] { count += 1 }
  change.is_at_end = change.is_at_end and slot == children.nodes.size - 1
  if children.nodes[slot].index.count == max_keys { @split_child(slot, change.is_at_end) }
}

inline fn Node.put_here(edit self, key: [u8], short: ShortKey, value: [u8], edit change: Change) {
  // The hash is worked out while the leaf is on its way.
  prefetch_all(@entries, 8)
  prefetch_all(@sums, 2)
  hash = hash_entry(key, value)

  place = @index.search(short)
  (slot, is_match) = @settle(place, key)
  if is_match {
    change.added = hash.minus(@sums[slot].minus(@sum_before(slot)))
    change.previous = @entries[slot].replace_value(value)
  } else {
    change.added = hash
    change.is_at_end = slot == @entries.size
    @index.insert(place, short)
    insert(edit @sums, slot, @sum_before(slot))
    insert(edit @entries, slot, Box.of(Entry.new(key, value)))
  }

  add_to_each(edit @sums[slot..], change.added)
}

// Removes a key from the tree whose root this is, and returns the value that it had.
pub fn Node.remove(edit self, key: [u8]) -> List<u8>? {
  var change = Change {}
  @remove_below(key, ShortKey.new(key), edit change)
  if @children is not none and @index.count == 1 { self = @below().nodes.remove(0) }
  change.previous
}

simd fn Node.remove_below(edit self, key: [u8], short: ShortKey, edit change: Change) {
  @index.prefetch()
  if @children is none { return @remove_here(key, short, edit change) }
  slot = @route(@index.search(short), key)
  edit children = @below()
  children.nodes[slot].remove_below(key, short, edit change)
  if change.previous is none { return }

  add_to_each(edit @sums[slot..], change.added)
  for edit count in children.counts[slot..] { count -= 1 }
  if children.nodes[slot].index.count < min_items { @join_children(max(slot - 1, 0)) }
}

inline fn Node.remove_here(edit self, key: [u8], short: ShortKey, edit change: Change) {
  prefetch_all(@entries, 8)
  prefetch_all(@sums, 2)
  (slot, is_match) = @settle(@index.search(short), key)
  if not is_match { return }

  change.added = @sum_before(slot).minus(@sums[slot])
  change.previous = @entries.remove(slot).into_value()
  @index.remove(slot)
  @sums.remove(slot)
  add_to_each(edit @sums[slot..], change.added)
}

inline fn add_to_each(edit sums: [Hash], added: Hash) {
  for edit sum in sums { sum = sum.plus(added) }
}

inline fn insert<T>(edit items: List<T>, slot: Int, take item: T) {
  items.reserve_exact(growth - items.size % growth)
  items.insert(slot, item)
}

// Makes the root the only child of a new one.
fn Node.add_level(edit self) {
  total = @total()
  child = replace(edit self, Node.new())
  @index.insert(Place {}, ShortKey.new())
  @sums.push(total.sum)
  @children = Box.of(Children { nodes: [child], cuts: [[]], counts: [total.count] })
}

// If keys are being added in order, no more will go in the first part, so that's left fuller.
fn Node.split_child(edit self, slot: Int, is_at_end: Bool) {
  edit children = @below()
  edit child = children.nodes[slot]
  rest = child.split_off(if is_at_end { max_keys - min_items } else { max_keys / 2 })
  @adopt_after(slot, rest)
}

// Joins a child with the next, one of which is too small. If they don't fit in one node, the larger
// gives up enough of its items to make them even.
fn Node.join_children(edit self, slot: Int) {
  edit children = @below()
  var right = children.nodes.remove(slot + 1)
  children.cuts.remove(slot + 1)
  children.counts.remove(slot)
  @index.remove(slot + 1)
  @sums.remove(slot)

  edit left = children.nodes[slot]
  size = left.index.count + right.index.count
  if size < max_keys { return left.append(right) }
  var rest = if left.index.count > right.index.count {
    var moved = left.split_off(size / 2)
    moved.append(right)
    moved
  } else {
    kept = right.split_off(size / 2 - left.index.count)
    left.append(right)
    kept
  }

  @adopt_after(slot, rest)
}

// Adds a child that has been split from the one in a slot, whose totals still include it.
simd fn Node.adopt_after(edit self, slot: Int, take node: Node) {
  edit children = @below()
  left = children.nodes[slot]
  cut = copy if node.children is none {
    shortest_cut(left.key_in(left.index.count - 1), node.key_in(0))
  } else {
    node.key_in(0)
  }

  total = node.total()
  short = ShortKey.new(cut)
  @index.insert(@index.search(short), short)
  insert(edit @sums, slot, @sums[slot].minus(total.sum))
  insert(edit children.counts, slot, children.counts[slot] - total.count)
  insert(edit children.cuts, slot + 1, cut)
  insert(edit children.nodes, slot + 1, node)
}

// Returns the shortest start of `high` that's greater than `low`.
fn shortest_cut(low: [u8], high: [u8]) -> [u8] {
  from high

  high[..high.common_prefix(low).size + 1]
}

// Removes the items from a slot on, and returns a node that has them.
fn Node.split_off(edit self, slot: Slot) -> Node {
  var rest = Node { index: @index.split_off(slot), sums: split_list(edit @sums, slot) }
  add_to_each(edit rest.sums, zero.minus(@sum_before(slot)))
  if edit @children is some(children) {
    var counts = split_list(edit children.counts, slot)
    for edit count in counts { count -= children.count_before(slot) }
    nodes = split_list(edit children.nodes, slot)
    rest.children = Box.of(Children { nodes, cuts: split_list(edit children.cuts, slot), counts })
  } else {
    rest.entries = split_list(edit @entries, slot)
  }

  rest
}

fn split_list<T>(edit items: List<T>, slot: Int) -> List<T> {
  rest = items.split_off(slot)
  items.shrink_to_fit()
  rest
}

// Adds the items of the next node at the same level.
fn Node.append(edit self, take next: Node) {
  total = @total()
  @index.append_from(next.index, 0)
  add_to_each(edit next.sums, total.sum)
  append(edit @sums, take next.sums)
  append(edit @entries, take next.entries)
  if take next.children is some(more) {
    edit children = @below()
    append(edit children.counts, more.counts.map(count => count + total.count))
    append(edit children.cuts, take more.cuts)
    append(edit children.nodes, take more.nodes)
  }
}

fn append<T>(edit items: List<T>, take more: List<T>) {
  items.reserve_exact(more.size)
  items.append(more)
}
