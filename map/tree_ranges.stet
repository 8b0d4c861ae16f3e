// Reading a tree by ranges and positions.

part of tree

// Returns the total of the entries before each key, for keys that are in order. The searches go
// down a level at a time, so that they wait for memory together, and one that's in the same node as
// the last carries on from where that stopped.
pub simd fn Tree.totals_before<n>(self, keys: [[u8]; n]) -> [Total; n] {
  proved require n > 0 and every at in 1..n { keys[at - 1] <= keys[at] }
  claim every at in 0..n { @is_total_below(result[at], keys[at]) }

  var shorts = [ShortKey.new(); n], shared = [0; n]
  for at in 0..n {
    invariant every done in 0..at { shorts[done].bytes() == indexed(keys[done]) }

    shorts[at].set(keys[at])
  }

  for at in 1..n {
    invariant every done in 1..at {
      precedes(indexed(keys[done - 1]), indexed(keys[done]), shared[done])
    }

    shared[at] = shorts[at].count_shared(shorts[at - 1])
  }

  root: read Node = @root
  var nodes = [root; n], totals = [Total {}; n], is_with_last = [true; n], slots = [0; n]
  is_with_last[0] = false
  proof root_is_inside(self)
  loop {
    invariant every at in 0..n {
      @is_on_way(keys[at], nodes[at], totals[at]) and nodes[at].level == nodes[0].level
    }

    invariant not is_with_last[0] and every at in 1..n {
      if is_with_last[at] { identical(nodes[at], nodes[at - 1]) }
    }

    decreases nodes[0].height()

    var place = Place {}
    for at in 0..n {
      invariant at == 0
        or nodes[at - 1].index.is_past(indexed(keys[at - 1]), place.slot, place.shared_before)
      invariant every done in 0..at { nodes[done].goes_on_at(keys[done], slots[done]) }

      node = nodes[at]
      proof node_is_usable(self, node, totals[at].count)
      proof if at > 0 {
        if is_with_last[at] {
          key_index.later_key_is_past(
            node.index,
            indexed(keys[at - 1]),
            place,
            indexed(keys[at]),
            shared[at],
          )
        }
      }

      if not is_with_last[at] { place = Place {} }
      place = node.index.search_from(shorts[at], place.slot, min(place.shared_before, shared[at]))
      slots[at] = node.slot_for(place, keys[at], @store)
    }

    parents = nodes
    proof node_is_usable(self, nodes[0], totals[0].count)
    if nodes[0].children is none {
      for at in 0..n {
        invariant every done in 0..at { @is_total_below(totals[done], keys[done]) }

        totals[at] = @total_in_leaf(nodes[at], totals[at], slots[at], keys[at])
      }

      return totals
    }

    spec was_with_last = is_with_last
    for at in 0..n {
      invariant every done in 0..at { is_child(parents[done], slots[done], nodes[done]) }
      invariant not is_with_last[0] and every other in 1..n {
        is_with_last[other]
          == (was_with_last[other] and (other >= at or slots[other] == slots[other - 1]))
      }

      proof node_is_usable(self, parents[at], totals[at].count)
      nodes[at] = parents[at].below().nodes[slots[at]]
      is_with_last[at] = is_with_last[at] and slots[at] == slots[at - 1]
      if not is_with_last[at] { nodes[at].prefetch() }
    }

    for at in 0..n {
      invariant every done in 0..at {
        @is_on_way(keys[done], nodes[done], totals[done])
          and nodes[done].level == parents[0].level - 1
      }

      proof way_goes_on(self, keys[at], parents[at], totals[at], slots[at], nodes[at])
      totals[at].count += parents[at].below().count_before(slots[at])
      totals[at].sum = totals[at].sum.plus(parents[at].sum_before(slots[at]))
    }
  }
}

// Returns the slot of a key's child, or of its place in a leaf, and starts to fetch its totals.
inline fn Node.slot_for(self, place: Place, key: [u8], store: Store) -> Int {
  proved require @has_outline() and has_all(store, @row)
  proved require @reaches(key) and @index.is_place_of(place, indexed(key))
  claim @goes_on_at(key, result)

  slot = if @children is some(children) {
    child = @route(place, key, store)
    children.nodes.prefetch(child)
    children.counts.prefetch(child - 1)
    child
  } else {
    @settle(place, key, store).0
  }

  @sums.prefetch(slot - 1)
  slot
}

inline fn Tree.total_in_leaf(self, leaf: Node, before: Total, slot: Int, key: [u8]) -> Total {
  proved require @is_on_way(key, leaf, before) and leaf.level == 0 and leaf.goes_on_at(key, slot)
  claim @is_total_below(result, key)

  proof leaf_gives_rank(
    self,
    leaf,
    before.count,
    key,
    slot,
    slot < leaf.index.count and leaf.key_of(slot) == key,
  )
  proof sum_before_slot(self, leaf, before.count, slot)
  Total { count: before.count + slot, sum: before.sum.plus(leaf.sum_before(slot)) }
}

// The total of the entries whose keys are less than this one.
pub spec fn Tree.is_total_below(self, total: Total, key: [u8]) -> Bool {
  @is_total_before(total, total.count) and @is_rank(key, total.count)
}

// Exactly the entries before `position` have keys that are less than this one.
pub spec fn Tree.is_rank(self, key: [u8], position: Int) -> Bool {
  is_rank(@root.row, key, position)
}

// They're the totals of the entries before a range, and before its end.
pub spec fn Tree.are_totals_around(
  self,
  first: Total,
  last: Total,
  start: [u8],
  end: [u8]?,
) -> Bool {
  @is_total_before(first, first.count)
    and @is_total_before(last, last.count)
    and first.count <= last.count
    and every at, entry in @row() {
      (first.count <= at < last.count)
        == (start <= entry.key and if end is some(key) { entry.key < key })
    }
}

// Returns the totals of the entries before a range's start, and before its end.
pub fn Tree.totals_around(self, start: [u8], end: [u8]?) -> (Total, Total) {
  claim @are_totals_around(result.0, result.1, start, end)

  key = end else return (@totals_before([start])[0], @total())
  totals = @totals_before([start, max(start, key)])
  (totals[0], totals[1])
}

// Returns the leaf that has the entry at a position, and that entry's slot.
inline fn Tree.leaf_at(self, position: Size) -> (read Node, Int) {
  proved require position < @root.row.size
  claim @is_at(position, result.0, result.1) and result.0.children is none

  var node: read Node = @root, slot = position
  while node.children is some(children) {
    invariant @is_at(position, node, slot)
    decreases node.height()

    child = children.child_at(slot)
    proof child_is_inside(self, node, position - slot, child)
    slot -= children.count_before(child)
    node = children.nodes[child]
  }

  (node, slot)
}

// Returns the slot of the child that has the entry at a position.
inline fn Children.child_at(self, position: Int) -> Int {
  proved require @counts.last() is some(last) and 0 <= position < last
  claim 0 <= result < @counts.size and @count_before(result) <= position < @counts[result]

  @counts.partition_point(count => count <= position)
}

// Returns the ids of the entries from a position to the end of its leaf.
fn Tree.ids_from(self, position: Size) -> [Id] {
  proved require position < @root.row.size
  claim result.size > 0 and @has_ids_at(position, result)

  (leaf, slot) = @leaf_at(position)
  leaf.ids[slot..]
}

pub fn Tree.entry_at(self, position: Size) -> read Entry {
  proved require position < @row().size
  claim result == @row()[position]

  @store.at(@ids_from(position)[0])
}

// Calls `visit` with the position, the key and the hash of each entry between two positions.
pub simd fn Tree.each_entry(self, start: Size, end: Size, visit: fn(Int, [u8], Hash)) {
  proved require start <= end <= @row().size

  var position = start, key = ShortKey.new()
  while position < end {
    invariant start <= position <= end

    (leaf, first) = @leaf_at(position)
    proof node_is_usable(self, leaf, position - first)
    last = min(leaf.index.count, first + end - position)
    leaf.index.prefetch()
    prefetch_all(leaf.sums[first..last], 2)
    leaf.index.decode_between(0, first, edit key)
    for slot in first..last {
      invariant slot == 0 or key.bytes() == leaf.index.keys[slot - 1]

      leaf.index.decode_next(slot, edit key)
      whole = if key.size < max_indexed { key.bytes() } else { leaf.key_in(slot, @store) }
      prove whole == @row()[position + slot - first].key
        and leaf.row[slot].entry == @row()[position + slot - first]
      visit(position + slot - first, whole, leaf.hash_in(slot))
    }

    position += last - first
  }
}

// Where an entry is, and the total of those before it.
pub type Spot { leaf: read Node, slot: Int, pub readonly before: Total }

pub spec fn Tree.is_spot_of(self, spot: Spot, position: Int) -> Bool {
  @is_total_before(spot.before, position)
    and @is_at(position, spot.leaf, spot.slot)
    and spot.leaf.level == 0
}

// Finds the entries at some positions, which are in order, a level at a time.
pub simd fn Tree.spots_at<n>(self, positions: [Int; n]) -> [Spot; n] {
  proved require n > 0 and every at in 0..n { 0 <= positions[at] < @row().size }
  proved require every at in 1..n { positions[at - 1] <= positions[at] }
  claim every at in 0..n { @is_spot_of(result[at], positions[at]) }

  var spots = [Spot { leaf: @root, slot: 0, before: Total {} }; n]
  for at in 0..n {
    invariant every k in 0..n {
      identical(spots[k].leaf, @root)
        and spots[k].before.sum == zero
        and (k >= at or spots[k].slot == positions[k])
    }

    spots[at].slot = positions[at]
  }

  while spots[0].leaf.children is not none {
    invariant every k in 0..n {
      @is_nearing(positions[k], spots[k]) and spots[k].leaf.level == spots[0].leaf.level
    }

    invariant every k in 1..n {
      share_node(spots[k - 1], spots[k], positions[k] - positions[k - 1])
    }

    decreases spots[0].leaf.height()

    spec parents = spots
    var slot = 0, child_end = 0
    for at in 0..n {
      invariant every k in at..n { identical(spots[k], parents[k]) }
      invariant every k in 0..at {
        @is_nearing(positions[k], spots[k]) and spots[k].leaf.level == parents[0].leaf.level - 1
      }

      invariant every k in 1..at {
        share_node(spots[k - 1], spots[k], positions[k] - positions[k - 1])
      }

      invariant if at == 0 {
        child_end == 0
      } else {
        is_step_down(parents[at - 1], slot, spots[at - 1])
          and child_end == positions[at - 1] - spots[at - 1].slot + spots[at - 1].leaf.row.size
      }

      edit spot = spots[at]
      parent = spot.leaf
      proof node_is_usable(self, parent, positions[at] - spot.slot)
      children = parent.below()
      if positions[at] >= child_end {
        slot = children.child_at(spot.slot)
        child_end = positions[at] - spot.slot + children.counts[slot]
        children.nodes.prefetch(slot)
      }

      prove 0 <= slot < parent.index.count
        and parent.start_of(slot) <= spot.slot < parent.start_of(slot + 1)
      proof child_is_inside(self, parent, positions[at] - spot.slot, slot)
      proof sum_before_slot(self, parent, positions[at] - spot.slot, slot)
      spot.slot -= children.count_before(slot)
      spot.before.sum = spot.before.sum.plus(parent.sum_before(slot))
      spot.leaf = children.nodes[slot]
    }
  }

  proof node_is_usable(self, spots[0].leaf, positions[0] - spots[0].slot)
  for spot in spots { spot.leaf.sums.prefetch(spot.slot - 1) }
  for at in 0..n {
    if at == 0 or spots[at].slot < positions[at] - positions[at - 1] {
      spots[at].leaf.index.prefetch()
    }
  }

  for at in 0..n {
    edit spot = spots[at]
    proof node_is_usable(self, spot.leaf, positions[at] - spot.slot)
    proof sum_before_slot(self, spot.leaf, positions[at] - spot.slot, spot.slot)
    spot.before = Total {
      count: positions[at],
      sum: spot.before.sum.plus(spot.leaf.sum_before(spot.slot)),
    }
  }

  spots
}

// Calls `visit` with the number of each spot, and the shortest cut that falls just before it. No
// spot is the first entry's.
pub simd fn Tree.each_cut(self, spots: [Spot], visit: fn(Int, [u8])) {
  proved require every spot in spots {
    @is_spot_of(spot, spot.before.count) and spot.before.count > 0
  }

  proved require every at in 1..spots.size { spots[at - 1].before.count < spots[at].before.count }

  // `key` is the one that's just before position `decoded`.
  var key = ShortKey.new(), decoded = 0
  for at, spot in spots {
    invariant decoded == 0
      or (0 < decoded <= @root.row.size
        and key.bytes() == indexed(@root.row[decoded - 1].entry.key))
    invariant at == spots.size or decoded <= spots[at].before.count

    position = spot.before.count
    proof node_is_usable(self, spot.leaf, position - spot.slot)
    proof row_is_ascending(self)
    shared = spot.leaf.index.shared(spot.slot)
    if spot.slot == 0 or shared == max_indexed {
      cut = shortest_cut(@entry_at(position - 1).key, spot.leaf.key_in(spot.slot, @store))
      proof cut_gives_rank(self, cut, position)
      visit(at, cut)
      continue
    }

    spot.leaf.index.decode_between(
      max(spot.slot - (position - decoded), 0),
      spot.slot + 1,
      edit key,
    )
    decoded = position + 1
    proof index_gives_cut(spot.leaf, spot.slot)
    proof cut_gives_rank(self, key.bytes()[..shared + 1], position)
    visit(at, key.bytes()[..shared + 1])
  }
}

// An iterator over some of a map's entries. `ready` has the ids from `position` to its leaf's end.
pub type Entries { tree: read Tree, ready: [Id], position: Size, end: Size }
  claim @position <= @end <= @tree.root.row.size and @tree.has_ids_at(@position, @ready)

pub spec fn Entries.remaining(self) -> [Entry] { @tree.row()[@position..@end] }

pub fn Tree.iterate(self, start: Size, end: Size) -> Entries {
  proved require start <= end <= @row().size
  claim result.remaining() == @row()[start..end]

  Entries { tree: self, ready: [], position: start, end }
}

pub Entries is Iterator {
  fn next(edit self) -> read Entry? {
    claim never panics
    claim (old self).remaining() == if result is some(entry) { [entry] + @remaining() } else { [] }

    if @position >= @end { return none }
    ready = if @ready.is_empty() { @tree.ids_from(@position) } else { @ready }
    @ready = ready[1..]
    @position += 1
    @tree.store.at(ready[0])
  }
}
