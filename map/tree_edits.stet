// Changing a tree, and keeping its nodes within their sizes.

part of tree

// A put or a remove, as it goes down the tree and back.
type Change {
  key: [u8],
  short: ShortKey,
  tag: Tag,

  // If the key is known to go after all the others, how many bytes it shares with the last.
  past_end: Size? = none,
  added: Hash = zero,          // What it adds to the sums.
  previous: List<u8>? = none,  // The value that the key had.
  appended: Id? = none,        // The new entry, if it went after all the others in the node.
}

// Stores an entry, and returns the value that its key had.
pub simd fn Tree.put(edit self, key: [u8], value: [u8]) -> List<u8>? {
  var change = Change { key, tag: @store.prepare(key), short: ShortKey.new(key) }

  // Keys that come in order need no search.
  if @appended is some(id) {
    last = @store.at(id).key
    shared = key.common_prefix(last).size
    if key[shared..] > last[shared..] { change.past_end = shared }
  }

  if @root.children is none {
    @root.put_here(value, hash_entry(key, value), edit change, edit @store)
  } else {
    @root.put_below(value, edit change, edit @store)
  }

  @appended = change.appended
  if @root.index.count == max_keys {
    @root.add_level()
    @root.split_child(0, change.appended is not none, @store)
  }

  change.previous
}

// Each wait for memory is given something to overlap with: the hash here, and copying the entry's
// bytes in `put_here`.
simd fn Node.put_below(edit self, value: [u8], edit change: Change, edit store: Store) {
  slot = if change.past_end is none { @fetch_and_route(change, store) } else { @index.count - 1 }
  edit children = @below()
  if children.are_leaves {
    children.nodes.prefetch(slot)
    prefetch_all(children.counts[slot..], 8)
    prefetch_all(@sums[slot..], 2)
    hash = hash_entry(change.key, value)
    children.nodes[slot].put_here(value, hash, edit change, edit store)
  } else {
    children.nodes[slot].put_below(value, edit change, edit store)
  }

  add_to_each(edit @sums[slot..], change.added)
  if change.previous is not none { return }

  for edit count in children.counts[slot..] { count += 1 }
  is_at_end = change.appended is not none
  if slot < children.nodes.size - 1 { change.appended = none }
  if children.nodes[slot].index.count == max_keys { @split_child(slot, is_at_end, store) }
}

inline fn Node.fetch_and_route(self, change: Change, store: Store) -> Int {
  @prefetch()
  @route(@index.search(change.short), change.key, store)
}

simd fn Node.put_here(edit self, value: [u8], hash: Hash, edit change: Change, edit store: Store) {
  if change.past_end is none {
    @index.prefetch()
    store.prefetch(change.tag)
  }

  entry = Entry.new(change.key, value)
  place = if change.past_end is some(shared) {
    Place.at_end(@index.count, shared)
  } else {
    @index.search(change.short)
  }

  (slot, is_match) = @settle(place, change.key, store)
  prefetch_all(@ids[slot..], 8)
  prefetch_all(@sums[max(slot - 1, 0)..], 2)
  if is_match {
    change.previous = store.replace_value(@ids[slot], entry.into_value())
    change.added = hash.minus(@hash_in(slot))
    return add_to_each(edit @sums[slot..], change.added)
  }

  id = store.add(change.tag, entry)
  change.added = hash
  change.appended = if slot == @ids.size { id } else { none }
  @index.insert(place, change.short)
  insert(edit @ids, slot, id)
  insert(edit @sums, @sums.size, zero)
  for at in reverse slot + 1..@sums.size { @sums[at] = @sums[at - 1].plus(hash) }
  @sums[slot] = @sum_before(slot).plus(hash)
}

// Removes a key, and returns the value that it had.
pub simd fn Tree.remove(edit self, key: [u8]) -> List<u8>? {
  var change = Change { key, tag: @store.prepare(key), short: ShortKey.new(key) }
  @appended = none
  @root.remove(edit change, edit @store)
  if @root.children is not none and @root.index.count == 1 { @root = @root.below().nodes.remove(0) }
  change.previous
}

simd fn Node.remove(edit self, edit change: Change, edit store: Store) {
  if @children is none { return @remove_here(edit change, edit store) }
  slot = @fetch_and_route(change, store)
  prefetch_all(@sums[slot..], 2)
  edit children = @below()
  children.nodes[slot].remove(edit change, edit store)
  if change.previous is none { return }

  add_to_each(edit @sums[slot..], change.added)
  for edit count in children.counts[slot..] { count -= 1 }
  if children.nodes[slot].index.count < join_below { @join_children(max(slot - 1, 0), store) }
}

inline fn Node.remove_here(edit self, edit change: Change, edit store: Store) {
  @index.prefetch()
  store.prefetch(change.tag)
  prefetch_all(@ids, 8)
  (slot, is_match) = @settle(@index.search(change.short), change.key, store)
  if not is_match { return }

  prefetch_all(@sums[max(slot - 1, 0)..], 2)
  change.previous = store.remove(change.tag, @ids.remove(slot))
  @index.remove(slot)
  change.added = zero.minus(@hash_in(slot))
  @sums.remove(slot)
  add_to_each(edit @sums[slot..], change.added)
}

inline fn add_to_each(edit sums: [Hash], added: Hash) {
  for edit sum in sums { sum = sum.plus(added) }
}

inline fn insert<T>(edit items: List<T>, slot: Int, take item: T) {
  items.reserve_exact(growth - items.size % growth)
  items.insert(slot, item)
}

// Makes the root the only child of a new one.
fn Node.add_level(edit self) {
  total = @total()
  are_leaves = @children is none
  child = replace(edit self, Node {})
  @index.insert(Place {}, ShortKey.new())
  @sums.push(total.sum)
  @children = Box.of(Children { nodes: [child], cuts: [[]], counts: [total.count], are_leaves })
}

// If keys are being added in order, no more will go in the first part, so that's left fuller.
fn Node.split_child(edit self, slot: Int, is_at_end: Bool, store: Store) {
  edit children = @below()
  edit child = children.nodes[slot]
  rest = child.split_off(if is_at_end { max_keys - min_items } else { max_keys / 2 })
  @adopt_after(slot, rest, store)
}

// Joins a child with the next, one of which is too small. If they don't fit in one node, the larger
// gives up enough of its items to make them even.
fn Node.join_children(edit self, slot: Int, store: Store) {
  edit children = @below()
  var right = children.nodes.remove(slot + 1)
  children.cuts.remove(slot + 1)
  children.counts.remove(slot)
  @index.remove(slot + 1)
  @sums.remove(slot)

  edit left = children.nodes[slot]
  size = left.index.count + right.index.count
  if size < max_keys { return left.append(right) }
  var rest = if left.index.count > right.index.count {
    var moved = left.split_off(size / 2)
    moved.append(right)
    moved
  } else {
    kept = right.split_off(size / 2 - left.index.count)
    left.append(right)
    kept
  }

  @adopt_after(slot, rest, store)
}

// Adds a child that has been split from the one in a slot, whose totals still include it.
simd fn Node.adopt_after(edit self, slot: Int, take node: Node, store: Store) {
  edit children = @below()
  left = children.nodes[slot]
  cut = copy if node.children is none {
    shortest_cut(left.key_in(left.index.count - 1, store), node.key_in(0, store))
  } else {
    node.key_in(0, store)
  }

  total = node.total()
  short = ShortKey.new(cut)
  @index.insert(@index.search(short), short)
  insert(edit @sums, slot, @sums[slot].minus(total.sum))
  insert(edit children.counts, slot, children.counts[slot] - total.count)
  insert(edit children.cuts, slot + 1, cut)
  insert(edit children.nodes, slot + 1, node)
}

// Removes the items from a slot on, and returns a node that has them.
fn Node.split_off(edit self, slot: Slot) -> Node {
  var rest = Node { index: @index.split_off(slot), sums: split_list(edit @sums, slot) }
  add_to_each(edit rest.sums, zero.minus(@sum_before(slot)))
  if edit @children is some(children) {
    var counts = split_list(edit children.counts, slot)
    for edit count in counts { count -= children.count_before(slot) }
    nodes = split_list(edit children.nodes, slot)
    rest.children = Box.of(Children {
      nodes,
      cuts: split_list(edit children.cuts, slot),
      counts,
      are_leaves: children.are_leaves,
    })
  } else {
    rest.ids = split_list(edit @ids, slot)
  }

  rest
}

fn split_list<T>(edit items: List<T>, slot: Int) -> List<T> {
  rest = items.split_off(slot)
  items.shrink_to_fit()
  rest
}

// Adds the items of the next node at the same level.
fn Node.append(edit self, take next: Node) {
  total = @total()
  @index.append_from(next.index, 0)
  add_to_each(edit next.sums, total.sum)
  append(edit @sums, take next.sums)
  append(edit @ids, take next.ids)
  if take next.children is some(more) {
    edit children = @below()
    append(edit children.counts, more.counts.map(count => count + total.count))
    append(edit children.cuts, take more.cuts)
    append(edit children.nodes, take more.nodes)
  }
}

fn append<T>(edit items: List<T>, take more: List<T>) {
  items.reserve_exact(more.size)
  items.append(more)
}
