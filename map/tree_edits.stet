// Changing a tree, and keeping its nodes within their sizes.

part of tree

// A put or a remove, as it goes down the tree and back.
type TreeEdit {
  key: [u8],
  short: ShortKey,
  tag: Tag,

  // If the key is known to go after all the others, how many bytes it shares with the last.
  past_end: Size? = none,
  added: Hash = zero,  // What it adds to the sums.
  previous: List<u8>? = none,  // The value that the key had.
  appended: Id? = none,  // The new entry, if it went after all the others in the node.
  splice: ProofOnly<Splice> = proof_only(Splice {}),  // What it has done to the node's row.
}
  claim @short.bytes() == indexed(@key) and @tag == tag_of(@key)

// Stores an entry, and returns the value that its key had.
pub simd fn Tree.put(edit self, key: [u8], value: [u8]) -> List<u8>? {
  claim has_value((old self).row(), key, result) and has_value(@row(), key, value)
  claim agree_but_for((old self).row(), @row(), key)

  spec before = self
  var change = TreeEdit { key, tag: @store.prepare(key), short: ShortKey.new(key) }

  // Keys that come in order need no search.
  if @appended is some(id) {
    last = @store.at(id).key
    shared = key.common_prefix(last).size
    prove if key[shared..] > last[shared..] { precedes(last, key, shared) and shared < key.size }
    if key[shared..] > last[shared..] { change.past_end = shared }
  }

  if @root.children is none {
    @root.put_here(value, hash_entry(key, value), edit change, edit @store)
  } else {
    @root.put_below(value, edit change, edit @store)
  }

  proof store_follows_splice(change.splice, key, before.root.row, @root.row, before.store, @store)
  proof store_has_no_others(change.splice, key, before.root.row, @root.row, before.store, @store)
  @appended = change.appended
  if @root.index.count == max_keys {
    @root.add_level()
    @root.split_child(0, change.appended is not none, @store)
  }

  proof splice_changes_one_key(change.splice, key, before, self, change.previous)
  change.previous
}

// Each wait for memory is given something to overlap with: the hash here, and copying the entry's
// bytes in `put_here`.
simd fn Node.put_below(edit self, value: [u8], edit change: TreeEdit, edit store: Store) {
  proved require @can_take(change, store) and @children is not none
  claim @has_made(change, old self) and change.splice.moves(old store, store)
  claim @has_put(change, value, old self)
  decreases @height()

  spec before = self
  slot = if change.past_end is none { @fetch_and_route(change, store) } else { @index.count - 1 }
  proof if change.past_end is some(shared) { last_child_is_route(self, change.key, shared) }
  proof child_can_take(self, slot, change, store)
  edit children = @below()
  if children.are_leaves {
    children.nodes.prefetch(slot)
    prefetch_all(children.counts[slot..], 8)
    prefetch_all(@sums[slot..], 2)
    hash = hash_entry(change.key, value)
    children.nodes[slot].put_here(value, hash, edit change, edit store)
  } else {
    children.nodes[slot].put_below(value, edit change, edit store)
  }

  @absorb(slot, Int(change.previous is none), edit change, proof_only(before))
  if change.previous is not none { return }

  proof store_follows_splice(change.splice, change.key, before.row, @row, old store, store)
  is_at_end = change.appended is not none
  if slot < @index.count - 1 { change.appended = none }
  if @below().nodes[slot].index.count == max_keys { @split_child(slot, is_at_end, store) }
}

// Brings the totals up to date, after a change to the child in a slot has added `count` entries.
inline fn Node.absorb(
  edit self,
  slot: Int,
  count: Int,
  edit change: TreeEdit,
  before: ProofOnly<Node>,
) {
  proved require is_sound(before) and before.routes_to(change.key, slot)
  proved require @has_changed_child(before, slot, change.splice, change.key)
  proved require count == change.splice.growth() and change.added == change.splice.added()
  claim is_sound(self) and change.splice.turns(change.key, before.row, @row)
  claim identical(change.splice, (old change.splice).moved(before.start_of(slot)))
  claim @children is some(now)
    and (old self).children is some(was)
    and identical(now.nodes, was.nodes)
    and now.cuts == was.cuts

  spec inner = change.splice
  spec changed = self
  add_to_each(edit @sums[slot..], change.added)
  if count != 0 { add_to_counts(edit @below().counts[slot..], count) }
  change.splice = proof_only(inner.moved(before.start_of(slot)))
  @row = proof_only(change.splice.applied_to(@row))
  proof change_is_absorbed(before, changed, self, slot, inner, change.key)
}

inline fn Node.fetch_and_route(self, change: TreeEdit, store: Store) -> Int {
  proved require @can_take(change, store) and @children is not none
  claim @routes_to(change.key, result)

  @prefetch()
  @route(@index.search(change.short), change.key, store)
}

simd fn Node.put_here(
  edit self,
  value: [u8],
  hash: Hash,
  edit change: TreeEdit,
  edit store: Store,
) {
  proved require @can_take(change, store) and @children is none
  proved require hash == hash_entry(change.key, value)
  claim @has_made(change, old self) and change.splice.moves(old store, store)
  claim @has_put(change, value, old self)

  spec before = self
  if change.past_end is none {
    @index.prefetch()
    store.prefetch(change.tag)
  }

  entry = Entry.new(change.key, value)
  place = if change.past_end is some(shared) {
    Place.at_end(@index.count, shared)
  } else {
    @index.search(change.short)
  }

  proof if change.past_end is some(shared) { end_is_place(self, change.key, shared, place) }
  (slot, is_match) = @settle(place, change.key, store)
  prefetch_all(@ids[slot..], 8)
  prefetch_all(@sums[max(slot - 1, 0)..], 2)
  prove hash == hash_of(entry)
  spec added = entry
  if is_match {
    change.splice =
      proof_only(Splice { at: slot, taken: [@row[slot]], given: [Item { id: @ids[slot], entry }] })
    change.previous = store.replace_value(@ids[slot], entry.into_value())
    change.added = hash.minus(@hash_in(slot))
    add_to_each(edit @sums[slot..], change.added)
    @row = proof_only(change.splice.applied_to(@row))
    proof leaf_follows_splice(before, self, change.splice, change.key, is_match)
    return
  }

  id = store.add(change.tag, entry)
  change.added = hash
  change.appended = if slot == @ids.size { id } else { none }
  change.splice = proof_only(Splice { at: slot, given: [Item { id, entry: added }] })
  proof index_has_room(self, place, change.key, slot)
  @index.insert(place, change.short)
  insert(edit @ids, slot, id)
  insert_sum(edit @sums, slot, hash)
  @row = proof_only(change.splice.applied_to(@row))
  prove change.splice.added() == hash
  proof leaf_follows_splice(before, self, change.splice, change.key, is_match)
}

// Adds an entry's hash to a leaf's running sums.
inline fn insert_sum(edit sums: List<Hash>, slot: Int, hash: Hash) {
  proved require 0 <= slot <= sums.size < max_keys
  claim sums.size == old sums.size + 1
  claim every at in 0..sums.size {
    sums[at]
      == if at < slot {
        (old sums)[at]
      } else {
        (if at == 0 { zero } else { (old sums)[at - 1] }).plus(hash)
      }
  }

  insert(edit sums, sums.size, zero)
  for at in reverse slot + 1..sums.size { sums[at] = sums[at - 1].plus(hash) }

  sums[slot] = (if slot == 0 { zero } else { sums[slot - 1] }).plus(hash)
}

// Removes a key, and returns the value that it had.
pub simd fn Tree.remove(edit self, key: [u8]) -> List<u8>? {
  claim has_value((old self).row(), key, result) and has_value(@row(), key, none)
  claim agree_but_for((old self).row(), @row(), key)

  spec before = self
  var change = TreeEdit { key, tag: @store.prepare(key), short: ShortKey.new(key) }
  @appended = none
  @root.remove(edit change, edit @store)
  proof store_follows_splice(change.splice, key, before.root.row, @root.row, before.store, @store)
  proof store_has_no_others(change.splice, key, before.root.row, @root.row, before.store, @store)
  if @root.children is not none and @root.index.count == 1 {
    proof only_child_is_root(@root)
    @root = @root.below().nodes.remove(0)
  }

  proof splice_changes_one_key(change.splice, key, before, self, change.previous)
  change.previous
}

simd fn Node.remove(edit self, edit change: TreeEdit, edit store: Store) {
  proved require @can_take(change, store) and (@children is none or @index.count >= 2)
  claim @has_made(change, old self) and change.splice.moves(old store, store)
  claim @has_removed(change, old self)
  decreases @height()

  if @children is none { return @remove_here(edit change, edit store) }
  spec before = self
  slot = @fetch_and_route(change, store)
  proof child_can_take(self, slot, change, store)
  prefetch_all(@sums[slot..], 2)
  @below().nodes[slot].remove(edit change, edit store)
  @absorb(slot, -Int(change.previous is not none), edit change, proof_only(before))
  proof store_follows_splice(change.splice, change.key, before.row, @row, old store, store)
  if change.previous is not none and @below().nodes[slot].index.count < join_below {
    @join_children(max(slot - 1, 0), store)
  }
}

inline fn Node.remove_here(edit self, edit change: TreeEdit, edit store: Store) {
  proved require @can_take(change, store) and @children is none
  claim @has_made(change, old self) and change.splice.moves(old store, store)
  claim @has_removed(change, old self)

  @index.prefetch()
  store.prefetch(change.tag)
  prefetch_all(@ids, 8)
  (slot, is_match) = @settle(@index.search(change.short), change.key, store)
  if is_match { return @remove_slot(slot, edit change, edit store) }
  change.splice = proof_only(Splice { at: slot })
  proof slot_starts_splice(self, change.splice, change.key, is_match)
}

inline fn Node.remove_slot(edit self, slot: Slot, edit change: TreeEdit, edit store: Store) {
  proved require @can_take(change, store)
    and @children is none
    and @is_slot_of(change.key, slot, true)
  claim @has_made(change, old self) and change.splice.moves(old store, store)
  claim @has_removed(change, old self)

  spec before = self
  prefetch_all(@sums[max(slot - 1, 0)..], 2)
  change.splice = proof_only(Splice { at: slot, taken: [@row[slot]] })
  change.added = zero.minus(@hash_in(slot))
  change.previous = store.remove(change.tag, @ids[slot])
  remove(edit @ids, slot)
  @index.remove(slot)
  remove(edit @sums, slot)
  add_to_each(edit @sums[slot..], change.added)
  @row = proof_only(change.splice.applied_to(@row))
  proof leaf_follows_splice(before, self, change.splice, change.key, true)
}

inline fn add_to_each(edit sums: [Hash], added: Hash) {
  claim every at in 0..sums.size { sums[at] == (old sums)[at].plus(added) }

  for edit sum in sums { sum = sum.plus(added) }
}

inline fn add_to_counts(edit counts: [Size], added: Int) {
  claim every at in 0..counts.size { counts[at] == (old counts)[at] + added }

  for edit count in counts {
    count = Size.of(count + added) else panic("a count fits in a Size")
  }
}

inline fn insert<T>(edit items: List<T>, slot: Int, take item: T) {
  proved require 0 <= slot <= items.size <= max_keys
  claim identical(items, (old items)[..slot] + [item] + (old items)[slot..])

  items.reserve_exact(growth - items.size % growth)
  items.insert(slot, item)
}

inline fn remove<T>(edit items: List<T>, slot: Int) {
  proved require 0 <= slot < items.size
  claim identical(items, (old items)[..slot] + (old items)[slot + 1..])

  _ = items.remove(slot)
}

// Makes the root the only child of a new one.
fn Node.add_level(edit self) {
  proved require is_sound(self) and @has_fit_children() and @index.count > 0
  proved require @children is none or @key_of(0).size == 0
  claim is_sound(self) and @row == old @row and @index.count == 1 and @key_of(0).size == 0
  claim is_child(self, 0, old self)

  proof levels_need_entries(self, @index.count)
  proof whole_row_is_part(self)
  total = @total()
  are_leaves = @children is none
  child = replace(edit self, Node {})
  (@row, @level) = (child.row, proof_only(child.level + 1))
  @index.insert(Place {}, ShortKey.new())
  @sums.push(total.sum)
  @children = Box.of(Children { nodes: [child], cuts: [[]], counts: [total.count], are_leaves })
}

// If keys are being added in order, no more will go in the first part, so that's left fuller.
fn Node.split_child(edit self, slot: Int, is_at_end: Bool, store: Store) {
  proved require is_sound(self) and has_all(store, @row) and @index.count < max_keys
  proved require @size_of_child(slot) == max_keys and @has_fit_children_but(slot, slot)
  claim @is_rearranged(old self) and @index.count == old @index.count + 1

  edit children = @below()
  edit child = children.nodes[slot]
  rest = child.split_off(if is_at_end { max_keys - min_items } else { max_keys / 2 })
  @adopt_after(slot, rest, store)
}

// Joins a child with the next, one of which is too small. If they don't fit in one node, the larger
// gives up enough of its items to make them even.
fn Node.join_children(edit self, slot: Int, store: Store) {
  proved require is_sound(self) and has_all(store, @row) and @index.count < max_keys
  proved require @has_fit_children_but(slot, slot + 1)
  proved require can_join(@size_of_child(slot), @size_of_child(slot + 1))
  claim @is_rearranged(old self) and old @index.count - 1 <= @index.count <= old @index.count

  right = @give_up_after(slot)
  rest = @below().nodes[slot].share_with(right)
  if take rest is some(node) { @adopt_after(slot, node, store) }
}

// Removes the child after a slot, and leaves the totals of that slot including it.
inline fn Node.give_up_after(edit self, slot: Int) -> Node {
  proved require is_sound(self) and @children is not none and 0 <= slot < @index.count - 1
  proved require @has_fit_children_but(slot, slot + 1)
  claim @is_ready_for(slot, result)
    and @has_same_place_as(old self)
    and @index.count == old @index.count - 1
  claim @size_of_child(slot) == (old self).size_of_child(slot)
  claim result.index.count == (old self).size_of_child(slot + 1)

  spec before = self
  edit children = @below()
  right = children.nodes.remove(slot + 1)
  children.cuts.remove(slot + 1)
  children.counts.remove(slot)
  @index.remove(slot + 1)
  @sums.remove(slot)
  proof child_is_given_up(before, self, slot, right)
  right
}

// Takes the items of the next node, and returns a node with some of them all if they don't fit.
inline fn Node.share_with(edit self, take right: Node) -> Node? {
  proved require are_neighbors(self, right) and can_join(@index.count, right.index.count)
  proved require @row.size + right.row.size <= 1 << 56
  claim is_whole(self) and @starts_like(old self) and is_fit(self)
  claim if result is some(rest) {
    are_neighbors(self, rest) and is_fit(rest) and @row + rest.row == old @row + right.row
  } else {
    @row == old @row + right.row
  }

  size = @index.count + right.index.count
  if size < max_keys {
    @append(right)
    return none
  }

  if @index.count > right.index.count {
    var moved = @split_off(size / 2)
    moved.append(right)
    return moved
  }

  kept = right.split_off(size / 2 - @index.count)
  @append(right)
  kept
}

// Adds a child that has been split from the one in a slot, whose totals still include it.
simd fn Node.adopt_after(edit self, slot: Int, take node: Node, store: Store) {
  proved require @is_ready_for(slot, node) and has_all(store, @row) and @index.count < max_keys
  proved require min_items <= @size_of_child(slot) < max_keys and is_fit(node)
  claim @is_rearranged(old self) and @index.count == old @index.count + 1

  spec before = self
  spec adopted = node
  edit children = @below()
  left = children.nodes[slot]
  cut = copy if node.children is none {
    shortest_cut(left.key_in(left.index.count - 1, store), node.key_in(0, store))
  } else {
    node.key_in(0, store)
  }

  proof cut_falls_between(before, slot, node, cut)
  spec new_cut = cut
  total = node.total()
  short = ShortKey.new(cut)
  place = @index.search(short)
  proof index_has_room(before, place, cut, slot + 1)
  @index.insert(place, short)
  insert(edit @sums, slot, @sums[slot].minus(total.sum))
  insert(edit children.counts, slot, children.counts[slot] - total.count)
  insert(edit children.cuts, slot + 1, cut)
  insert(edit children.nodes, slot + 1, node)
  proof child_is_adopted(before, self, slot, adopted, new_cut)
}

// Removes the items from a slot on, and returns a node that has them.
fn Node.split_off(edit self, slot: Slot) -> Node {
  proved require is_whole(self) and 0 < slot < @index.count
  claim are_neighbors(self, result) and @row + result.row == old @row and @starts_like(old self)
  claim @index.count == slot and result.index.count == old @index.count - slot

  spec before = self
  spec middle = @start_of(slot)
  var rest = Node {
    index: @index.split_off(slot),
    sums: split_list(edit @sums, slot),
    row: proof_only(@row[middle..]),
    level: @level,
  }

  @row = proof_only(@row[..middle])
  add_to_each(edit rest.sums, zero.minus(@sum_before(slot)))
  if edit @children is some(children) {
    var counts = split_list(edit children.counts, slot)
    add_to_counts(edit counts, -children.count_before(slot))
    nodes = split_list(edit children.nodes, slot)
    rest.children = Box.of(Children {
      nodes,
      cuts: split_list(edit children.cuts, slot),
      counts,
      are_leaves: children.are_leaves,
    })
  } else {
    rest.ids = split_list(edit @ids, slot)
  }

  prove is_piece_of(rest, before, slot)
  proof piece_is_whole(self, before, 0)
  proof last_key_is_less(before, slot)
  rest
}

fn split_list<T>(edit items: List<T>, slot: Int) -> List<T> {
  proved require 0 <= slot <= items.size
  claim identical(items, (old items)[..slot]) and identical(result, (old items)[slot..])

  rest = items.split_off(slot)
  items.shrink_to_fit()
  rest
}

// Adds the items of the next node at the same level.
fn Node.append(edit self, take next: Node) {
  proved require are_neighbors(self, next) and @index.count + next.index.count <= max_keys
  proved require @row.size + next.row.size <= 1 << 56
  claim is_whole(self) and @row == old @row + next.row and @starts_like(old self)
  claim @index.count == old @index.count + next.index.count

  spec before = self
  spec following = next
  proof neighbors_ascend(self, next)
  total = @total()
  @index.append_from(next.index, 0)
  @row = proof_only(@row + next.row)
  add_to_each(edit next.sums, total.sum)
  append(edit @sums, take next.sums)
  append(edit @ids, take next.ids)
  if take next.children is some(more) {
    edit children = @below()
    var counts = take more.counts
    add_to_counts(edit counts, total.count)
    append(edit children.counts, counts)
    append(edit children.cuts, take more.cuts)
    append(edit children.nodes, take more.nodes)
  }

  proof joined_is_whole(before, following, self)
}

fn append<T>(edit items: List<T>, take more: List<T>) {
  proved require items.size + more.size <= max_keys
  claim identical(items, old items + more)

  items.reserve_exact(more.size)
  items.append(more)
}
