// Why a put or a remove leaves each node on its way sound.

part of tree

// What a change does to a row. At one position it takes at most one item, and gives at most one.
spec data Splice { at: Int = 0, taken: List<Item> = [], given: List<Item> = [] }

spec fn Splice.growth(self) -> Int { @given.size - @taken.size }

spec fn Splice.added(self) -> Hash { hash_of_any(@given).minus(hash_of_any(@taken)) }

spec fn hash_of_any(items: [Item]) -> Hash {
  if items.size == 0 { zero } else { hash_of(items[0].entry) }
}

spec fn Splice.moved(self, distance: Int) -> Splice { Splice { ..self, at: @at + distance } }

spec fn Splice.applied_to(self, row: [Item]) -> [Item] {
  if 0 <= @at <= row.size - @taken.size {
    row[..@at] + @given + row[@at + @taken.size..]
  } else {
    row
  }
}

// It takes the key's item if the row has one, and gives no other key.
spec fn Splice.fits(self, key: [u8], row: [Item]) -> Bool {
  0 <= @at <= row.size - @taken.size
    and @taken.size <= 1
    and @given.size <= 1
    and (@taken.size == 0 or (@taken[0] == row[@at] and @taken[0].entry.key == key))
    and (@given.size == 0 or @given[0].entry.key == key)
    and is_within(row, key, @at, @at + @taken.size)
}

spec fn Splice.turns(self, key: [u8], before: [Item], after: [Item]) -> Bool {
  @fits(key, before) and after.size == before.size + @growth() and @gives(before, after)
}

spec fn Splice.gives(self, before: [Item], after: [Item]) -> Bool {
  opaque

  after == @applied_to(before)
}

// The store has had the same change.
spec fn Splice.moves(self, before: Store, after: Store) -> Bool {
  if @given.size > 0 {
    after.has_changed(before, @given[0].id, @given[0].entry)
      and if @taken.size > 0 {
        @taken[0].id == @given[0].id
      } else {
        before.get(@given[0].id) is none
      }
  } else if @taken.size > 0 {
    after.has_changed(before, @taken[0].id, none)
  } else {
    identical(after, before)
  }
}

spec fn Splice.took(self, previous: [u8]?) -> Bool {
  if previous is some(value) {
    @taken.size == 1 and @taken[0].entry.value == value
  } else {
    @taken.size == 0
  }
}

// A change that hasn't been made yet belongs in this node.
spec fn Node.can_take(self, change: TreeEdit, store: Store) -> Bool {
  is_settled(self)
    and has_all(store, @row)
    and @reaches(change.key)
    and change.previous is none
    and change.appended is none
    and change.added == zero
    and if change.past_end is some(shared) { is_past_end(@row, change.key, shared) }
}

spec fn is_past_end(row: [Item], key: [u8], shared: Int) -> Bool {
  row.size > 0 and precedes(row[row.size - 1].entry.key, key, shared) and shared < key.size
}

spec fn Node.has_made(self, change: TreeEdit, before: Node) -> Bool {
  is_sound(self)
    and @has_fit_children()
    and @starts_like(before)
    and change.splice.turns(change.key, before.row, @row)
    and change.splice.took(change.previous)
    and change.added == change.splice.added()
}

spec fn Node.has_put(self, change: TreeEdit, value: [u8], before: Node) -> Bool {
  change.splice.given.size == 1
    and change.splice.given[0].entry.value == value
    and before.index.count <= @index.count <= before.index.count + Int(change.previous is none)
    and if change.appended is some(id) {
      change.splice.at == before.row.size and id == change.splice.given[0].id
    }
}

spec fn Node.has_removed(self, change: TreeEdit, before: Node) -> Bool {
  change.splice.given.size == 0
    and before.index.count - Int(change.previous is not none) <= @index.count <= before.index.count
}

// It's at the same level as another, and has the same cut.
spec fn Node.starts_like(self, other: Node) -> Bool {
  @level == other.level and (@level == 0 or @key_of(0) == other.key_of(0))
}

// It's the same as another, apart from the child in one slot.
spec fn Node.differs_in_child(self, other: Node, slot: Int) -> Bool {
  identical(@index, other.index)
    and @sums == other.sums
    and @ids == other.ids
    and @row == other.row
    and @level == other.level
    and @children is some(now)
    and other.children is some(was)
    and now.cuts == was.cuts
    and now.counts == was.counts
    and now.are_leaves == was.are_leaves
    and 0 <= slot < now.nodes.size == was.nodes.size
    and every k in 0..now.nodes.size { k == slot or identical(now.nodes[k], was.nodes[k]) }
}

spec fn Node.has_changed_child(self, before: Node, slot: Int, splice: Splice, key: [u8]) -> Bool {
  @differs_in_child(before, slot)
    and @children is some(now)
    and before.children is some(was)
    and is_whole(now.nodes[slot])
    and now.nodes[slot].starts_like(was.nodes[slot])
    and splice.turns(key, was.nodes[slot].row, now.nodes[slot].row)
}

proof fn splice_moves_items(splice: Splice, key: [u8], before: [Item], after: [Item]) {
  require splice.turns(key, before, after)
  claim every at in 0..splice.at { after[at] == before[at] and before[at].entry.key < key }
  claim splice.given.size == 0 or after[splice.at] == splice.given[0]
  claim every at in splice.at + splice.taken.size..before.size {
    after[at + splice.growth()] == before[at] and key < before[at].entry.key
  }

  claim every at in splice.at + splice.given.size..after.size {
    after[at] == before[at - splice.growth()] and key < after[at].entry.key
  }
}

proof fn splice_keeps_order(splice: Splice, key: [u8], before: [Item], after: [Item]) {
  require splice.turns(key, before, after) and ascends(before)
  claim ascends(after)
}

proof fn splice_keeps_sum(splice: Splice, key: [u8], before: [Item], after: [Item], end: Int) {
  require splice.turns(key, before, after) and 0 <= end <= before.size
  claim if end <= splice.at { sum_to(after, end) == sum_to(before, end) }
  claim if end >= splice.at + splice.taken.size {
    sum_to(after, end + splice.growth()) == sum_to(before, end).plus(splice.added())
  }

  decreases end

  splice_moves_items(splice, key, before, after)
  if end > 0 { splice_keeps_sum(splice, key, before, after, end - 1) }

  if end == splice.at + splice.taken.size {
    sums_trade(sum_to(before, splice.at), hash_of_any(splice.taken), hash_of_any(splice.given))
  }

  if end > splice.at + splice.taken.size {
    sum_of_one_more(after, end - 1 + splice.growth())
    sums_commute(sum_to(before, end - 1), splice.added(), hash_of(before[end - 1].entry))
  }
}

proof fn sums_trade(sum: Hash, taken: Hash, given: Hash) {
  claim sum.plus(taken).plus(given.minus(taken)) == sum.plus(given) and sum.plus(zero) == sum
}

proof fn sums_commute(one: Hash, two: Hash, three: Hash) {
  claim one.plus(two).plus(three) == one.plus(three).plus(two)
}

proof fn splice_keeps_part(
  splice: Splice,
  key: [u8],
  before: [Item],
  after: [Item],
  start: Int,
  part: [Item],
) {
  require splice.turns(key, before, after) and is_part(before, start, part)
  claim if start + part.size <= splice.at { is_part(after, start, part) }
  claim if start >= splice.at + splice.taken.size { is_part(after, start + splice.growth(), part) }
}

// A change to the part of a row that has its key is a change to the whole row.
proof fn splice_reaches_whole(
  splice: Splice,
  key: [u8],
  whole: [Item],
  start: Int,
  before: [Item],
  after: [Item],
) {
  require splice.turns(key, before, after) and is_part(whole, start, before)
  require is_within(whole, key, start, start + before.size)

  spec changed = splice.moved(start).applied_to(whole)
  claim splice.moved(start).turns(key, whole, changed) and is_part(changed, start, after)
}

proof fn store_follows_splice(
  splice: Splice,
  key: [u8],
  before: [Item],
  after: [Item],
  was: Store,
  now: Store,
) {
  require splice.turns(key, before, after) and splice.moves(was, now) and has_all(was, before)
  claim has_all(now, after)

  splice_moves_items(splice, key, before, after)
}

proof fn store_has_no_others(
  splice: Splice,
  key: [u8],
  before: [Item],
  after: [Item],
  was: Store,
  now: Store,
) {
  require splice.turns(key, before, after) and splice.moves(was, now) and has_no_others(was, before)
  claim has_no_others(now, after)
}

proof fn splice_changes_one_key(
  splice: Splice,
  key: [u8],
  before: Tree,
  after: Tree,
  previous: [u8]?,
) {
  require splice.turns(key, before.root.row, after.root.row) and splice.took(previous)
  claim has_value(before.row(), key, previous)
  claim if splice.given.size == 0 {
    has_value(after.row(), key, none)
  } else {
    has_value(after.row(), key, splice.given[0].entry.value)
  }

  claim agree_but_for(before.row(), after.row(), key)

  splice_moves_items(splice, key, before.root.row, after.root.row)
  prove every at in splice.at + splice.taken.size..before.row().size {
    after.row()[at + splice.growth()] == before.row()[at]
  }
}

proof fn last_child_is_route(node: Node, key: [u8], shared: Int) {
  require node.has_outline() and node.children is not none and is_past_end(node.row, key, shared)
  claim node.routes_to(key, node.index.count - 1)

  key_index.precedes_in_order(node.row[node.row.size - 1].entry.key, key, shared)
}

proof fn child_can_take(node: Node, slot: Int, change: TreeEdit, store: Store) {
  require node.can_take(change, store)
    and node.children is not none
    and node.routes_to(change.key, slot)
  claim node.children is some(children)
    and slot < children.nodes.size
    and children.nodes.size == children.counts.size == node.sums.size == node.index.count
    and children.nodes[slot].can_take(change, store)
    and children.nodes[slot].level == node.level - 1
    and children.are_leaves == (children.nodes[slot].children is none)
    and children.nodes[slot].index.count >= min_items
    and children.nodes[slot].row.size == node.start_of(slot + 1) - node.start_of(slot)
  claim node.start_of(node.index.count) == node.row.size

  child_is_sound(node, slot)
  if node.children is some(children) {
    if change.past_end is some(shared) {
      last_child_is_route(node, change.key, shared)
      keys_ascend(node)
    }
  }
}

proof fn change_is_absorbed(
  before: Node,
  changed: Node,
  after: Node,
  slot: Int,
  inner: Splice,
  key: [u8],
) {
  spec outer = inner.moved(before.start_of(slot))

  require is_sound(before)
    and before.routes_to(key, slot)
    and changed.has_changed_child(before, slot, inner, key)
  require identical(after.index, before.index)
    and after.ids == before.ids
    and after.level == before.level
  require after.row == outer.applied_to(before.row) and after.sums.size == before.sums.size
  require every k in 0..after.sums.size {
    after.sums[k] == if k < slot { before.sums[k] } else { before.sums[k].plus(inner.added()) }
  }

  require after.children is some(now)
    and changed.children is some(was)
    and identical(now.nodes, was.nodes)
    and now.cuts == was.cuts
    and now.are_leaves == was.are_leaves
    and now.counts.size == was.counts.size
    and every k in 0..now.counts.size {
      now.counts[k] == was.counts[k] + if k < slot { 0 } else { inner.growth() }
    }

  claim is_sound(after) and outer.turns(key, before.row, after.row)

  if before.children is some(was) and after.children is some(now) {
    size = before.index.count
    child_is_sound(before, slot)
    key_is_within_child(before, slot, key)
    keys_ascend(before)
    splice_reaches_whole(
      inner,
      key,
      before.row,
      before.start_of(slot),
      was.nodes[slot].row,
      now.nodes[slot].row,
    )
    whole_has_entries(now.nodes[slot])
    prove every k in 0..=size {
      after.start_of(k) == before.start_of(k) + if k <= slot { 0 } else { inner.growth() }
    }

    prove every k in 0..size {
      after.key_of(k) == before.key_of(k) and (before.key_of(k) <= key) == (k <= slot)
    }

    prove every k in 0..size { after.sums[k] == sum_to(after.row, after.start_of(k + 1)) } by {
      splice_keeps_sum(outer, key, before.row, after.row, before.start_of(k + 1))
    }

    prove every k in 0..size { is_rank(after.row, after.key_of(k), after.start_of(k)) }

    prove after.has_outline()
    prove every k in 0..size { is_sound(now.nodes[k]) and after.may_have(k, now.nodes[k]) } by {
      splice_keeps_part(outer, key, before.row, after.row, before.start_of(k), was.nodes[k].row)
    }
  }
}

proof fn end_is_place(node: Node, key: [u8], shared: Int, place: Place) {
  require node.has_outline() and node.children is none and is_past_end(node.row, key, shared)
  require place.slot == node.index.count
    and place.shared_before == place.shared_after == min(shared, max_indexed)
  claim node.is_slot_of(key, place.slot, false) and node.index.has_room_at(place, indexed(key))

  last = node.key_of(node.index.count - 1)
  key_index.precedes_in_order(last, key, shared)
}

proof fn index_has_room(node: Node, place: Place, key: [u8], slot: Int) {
  require node.has_outline() and node.is_slot_of(key, slot, false)
  require node.index.is_place_of(place, indexed(key)) or node.index.has_room_at(place, indexed(key))

  spec keys = node.index.keys
  claim node.index.has_room_at(place, indexed(key)) and node.index.may_add(indexed(key))
  claim keys[..place.slot] + [indexed(key)] + keys[place.slot..]
    == keys[..slot] + [indexed(key)] + keys[slot..]

  keys_ascend(node)
  prove every k in 0..keys.size {
    (if k < slot { keys[k] <= indexed(key) } else { indexed(key) <= keys[k] })
      and (key.size >= max_indexed or keys[k] != indexed(key))
  } by {
    key_index.indexed_keeps_order(node.key_of(k), key)
    key_index.indexed_keeps_order(key, node.key_of(k))
  }

  key_index.ties_go_anywhere(node.index, place, indexed(key), slot)
}

spec fn Splice.suits_leaf(self, leaf: Node, key: [u8], is_match: Bool) -> Bool {
  leaf.has_outline()
    and leaf.children is none
    and leaf.is_slot_of(key, @at, is_match)
    and @taken.size == Int(is_match)
    and (not is_match or @taken[0] == leaf.row[@at])
    and (@given.size == 0 or (@given.size == 1 and @given[0].entry.key == key))
}

proof fn slot_starts_splice(leaf: Node, splice: Splice, key: [u8], is_match: Bool) {
  require splice.suits_leaf(leaf, key, is_match)
  claim splice.turns(key, leaf.row, splice.applied_to(leaf.row))
}

proof fn leaf_follows_splice(before: Node, after: Node, splice: Splice, key: [u8], is_match: Bool) {
  spec size = before.index.count + splice.growth()

  require splice.suits_leaf(before, key, is_match) and after.row == splice.applied_to(before.row)
  require after.children is none and after.level == 0 and after.index.is_sound()
  require after.index.count == after.ids.size == after.sums.size == size
  require every k in 0..splice.at {
    after.index.keys[k] == before.index.keys[k]
      and after.ids[k] == before.ids[k]
      and after.sums[k] == before.sums[k]
  }

  require splice.given.size == 0
    or (after.index.keys[splice.at] == indexed(key) and after.ids[splice.at] == splice.given[0].id)
  require every k in splice.at + splice.given.size..size {
    after.index.keys[k] == before.index.keys[k - splice.growth()]
      and after.ids[k] == before.ids[k - splice.growth()]
  }

  require every k in splice.at..size {
    after.sums[k]
      == (if k < splice.growth() { zero } else { before.sums[k - splice.growth()] }).plus(
        splice.added()
      )
  }

  claim is_sound(after) and splice.turns(key, before.row, after.row)

  splice_keeps_order(splice, key, before.row, after.row)
  prove every k in 0..size { after.sums[k] == sum_to(after.row, k + 1) } by {
    splice_keeps_sum(
      splice,
      key,
      before.row,
      after.row,
      if k < splice.at { k + 1 } else { k + 1 - splice.growth() },
    )
  }
}
