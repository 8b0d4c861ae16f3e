// Reading a tree by ranges and positions.

part of tree

// Returns the total of the entries before each key, for keys that are in order. The searches go
// down a level at a time, so that they wait for memory together, and one that's in the same node as
// the last carries on from where that stopped.
pub simd fn Tree.totals_before<n>(self, keys: [[u8]; n]) -> [Total; n] {
  var shorts = [ShortKey.new(); n], shared = [0; n]
  for at in 0..n { shorts[at].set(keys[at]) }
  for at in 1..n { shared[at] = shorts[at].count_shared(shorts[at - 1]) }

  root: read Node = @root
  var nodes = [root; n], totals = [Total {}; n], is_with_last = [true; n], slots = [0; n]
  is_with_last[0] = false
  loop {
    var place = Place {}
    for at in 0..n {
      node = nodes[at]
      if not is_with_last[at] { place = Place {} }
      place = node.index.search_from(shorts[at], place.slot, min(place.shared_before, shared[at]))
      slots[at] = if node.children is some(children) {
        slot = node.route(place, keys[at], @store)
        children.nodes.prefetch(slot)
        children.counts.prefetch(slot - 1)
        slot
      } else {
        node.settle(place, keys[at], @store).0
      }

      node.sums.prefetch(slots[at] - 1)
    }

    parents = nodes
    if nodes[0].children is none {
      for at in 0..n {
        totals[at].count += slots[at]
        totals[at].sum = totals[at].sum.plus(nodes[at].sum_before(slots[at]))
      }

      return totals
    }

    for at in 0..n {
      nodes[at] = parents[at].below().nodes[slots[at]]
      is_with_last[at] = is_with_last[at] and slots[at] == slots[at - 1]
      if not is_with_last[at] { nodes[at].prefetch() }
    }

    for at in 0..n {
      totals[at].count += parents[at].below().count_before(slots[at])
      totals[at].sum = totals[at].sum.plus(parents[at].sum_before(slots[at]))
    }
  }
}

// Returns the totals of the entries before a range's start, and before its end.
pub fn Tree.totals_around(self, start: [u8], end: [u8]?) -> (Total, Total) {
  key = end else return (@totals_before([start])[0], @total())
  totals = @totals_before([start, max(start, key)])
  (totals[0], totals[1])
}

// Returns the leaf that has the entry at a position, and that entry's slot.
inline fn Tree.leaf_at(self, position: Size) -> (read Node, Int) {
  var node: read Node = @root, slot = position
  while node.children is some(children) {
    child = children.counts.partition_point(count => count <= slot)
    slot -= children.count_before(child)
    node = children.nodes[child]
  }

  (node, slot)
}

// Returns the ids of the entries from a position to the end of its leaf.
fn Tree.ids_from(self, position: Size) -> [Id] {
  (leaf, slot) = @leaf_at(position)
  leaf.ids[slot..]
}

pub fn Tree.entry_at(self, position: Size) -> read Entry { @store.at(@ids_from(position)[0]) }

// Calls `visit` with the key and the hash of each entry between two positions.
pub simd fn Tree.each_entry(self, start: Size, end: Size, visit: fn([u8], Hash)) {
  var position = start, key = ShortKey.new()
  while position < end {
    (leaf, first) = @leaf_at(position)
    last = min(leaf.index.count, first + end - position)
    leaf.index.prefetch()
    prefetch_all(leaf.sums[first..last], 2)
    for slot in 0..first { leaf.index.decode_next(slot, edit key) }
    for slot in first..last {
      leaf.index.decode_next(slot, edit key)
      whole = if key.size < key_index.max_indexed { key.bytes() } else { leaf.key_in(slot, @store) }
      visit(whole, leaf.hash_in(slot))
    }

    position += last - first
  }
}

// Where an entry is, and the total of those before it.
pub type Spot { leaf: read Node, slot: Int, pub readonly before: Total }

// Finds the entries at some positions, which are in order, a level at a time.
pub simd fn Tree.spots_at<n>(self, positions: [Int; n]) -> [Spot; n] {
  var spots = [Spot { leaf: @root, slot: 0, before: Total {} }; n]
  for at in 0..n { spots[at].slot = positions[at] }
  while spots[0].leaf.children is not none {
    var slot = 0, child_end = 0
    for at in 0..n {
      edit spot = spots[at]
      parent = spot.leaf
      children = parent.below()
      if positions[at] >= child_end {
        slot = children.counts.partition_point(count => count <= spot.slot)
        child_end = positions[at] - spot.slot + children.counts[slot]
        children.nodes.prefetch(slot)
      }

      spot.slot -= children.count_before(slot)
      spot.before.sum = spot.before.sum.plus(parent.sum_before(slot))
      spot.leaf = children.nodes[slot]
    }
  }

  for spot in spots { spot.leaf.sums.prefetch(spot.slot - 1) }
  for at in 0..n {
    if at == 0 or spots[at].slot < positions[at] - positions[at - 1] {
      spots[at].leaf.index.prefetch()
    }
  }

  for at in 0..n {
    edit spot = spots[at]
    spot.before = Total {
      count: positions[at],
      sum: spot.before.sum.plus(spot.leaf.sum_before(spot.slot)),
    }
  }

  spots
}

// Calls `visit` with the shortest cut that falls just before each spot, none of which is the first.
pub simd fn Tree.each_cut(self, spots: [Spot], visit: fn([u8])) {
  // `key` is the one that's just before position `decoded`.
  var key = ShortKey.new(), decoded = 0
  for spot in spots {
    position = spot.before.count
    shared = spot.leaf.index.shared(spot.slot)
    if spot.slot == 0 or shared == key_index.max_indexed {
      visit(shortest_cut(@entry_at(position - 1).key, spot.leaf.key_in(spot.slot, @store)))
      continue
    }

    for slot in max(spot.slot - (position - decoded), 0)..spot.slot + 1 {
      spot.leaf.index.decode_next(slot, edit key)
    }

    decoded = position + 1
    visit(key.bytes()[..shared + 1])
  }
}

// An iterator over some of a map's entries. `ready` has the ids from `position` to its leaf's end.
pub type Entries { tree: read Tree, ready: [Id], position: Size, end: Size }

spec fn Entries.is_sound(self) -> Bool {
  @tree.is_sound()
    and @position <= @end <= @tree.count()
    and ids_in(@tree.root)[@position..].starts_with(@ready)
}

pub spec fn Entries.remaining(self) -> [Entry] { @tree.row()[@position..@end] }

pub fn Tree.iterate(self, start: Size, end: Size) -> Entries {
  Entries { tree: self, ready: [], position: start, end }
}

pub Entries is Iterator {
  fn next(edit self) -> read Entry? {
    tested claim if (old self).is_sound() {
      @is_sound()
        and (old self).remaining()
          == if result is some(entry) { [entry] + @remaining() } else { [] }
    }

    if @position >= @end { return none }
    ready = if @ready.is_empty() { @tree.ids_from(@position) } else { @ready }
    @ready = ready[1..]
    @position += 1
    @tree.store.at(ready[0])
  }
}
