// What makes a tree sound, and what follows from that.

part of tree

data Item { id: Id, entry: Entry }

spec fn has_all(store: Store, row: [Item]) -> Bool {
  every at in 0..row.size { store.get(row[at].id) == row[at].entry }
}

spec fn has_no_others(store: Store, row: [Item]) -> Bool {
  every id: Id {
    store.get(id) is none or any at in 0..row.size { row[at].id == id }
  }
}

spec fn ascends(row: [Item]) -> Bool {
  opaque

  every j in 0..row.size {
    every i in 0..j { row[i].entry.key < row[j].entry.key }
  }
}

// Exactly the entries before `position` have keys that are less than this one.
spec fn is_rank(row: [Item], key: [u8], position: Int) -> Bool {
  opaque

  0 <= position <= row.size
    and every at in 0..row.size { (at < position) == (row[at].entry.key < key) }
}

pub spec fn hash_of(entry: Entry) -> Hash {
  opaque

  hash_entry(entry.key, entry.value)
}

// The sum of the hashes of the entries before a position.
spec fn sum_to(row: [Item], end: Int) -> Hash {
  opaque

  claim if end <= 0 { result == zero }

  if not 0 < end <= row.size { return zero }
  sum_to(row, end - 1).plus(hash_of(row[end - 1].entry))
}

// The position in a node's row where the item in a slot starts.
spec fn Node.start_of(self, slot: Int) -> Int {
  children = @children else return slot
  if 0 < slot <= children.counts.size { children.counts[slot - 1] } else { 0 }
}

spec fn Node.height(self) -> Int { @level + 1 }

// What `key_in` returns.
spec fn Node.key_of(self, slot: Int) -> [u8] {
  if @children is some(children) {
    if 0 <= slot < children.cuts.size { children.cuts[slot] } else { [] }
  } else {
    if 0 <= slot < @row.size { @row[slot].entry.key } else { [] }
  }
}

spec fn Node.has_right_sums(self) -> Bool {
  every slot in 0..@sums.size { @sums[slot] == sum_to(@row, @start_of(slot + 1)) }
}

spec fn Node.has_right_index(self) -> Bool {
  @index.is_sound()
    and every slot in 0..@index.keys.size { @index.keys[slot] == indexed(@key_of(slot)) }
}

// The counts rise, and each cut falls where its child starts.
spec fn Node.has_right_cuts(self) -> Bool {
  (every j in 0..=@index.count {
    every i in 0..j { @start_of(i) < @start_of(j) }
  }) and every slot in 0..@index.count { is_rank(@row, @key_of(slot), @start_of(slot)) }
}

// All that a node keeps, apart from its children, is true of its row.
spec fn Node.has_outline(self) -> Bool {
  size = @index.count
  @sums.size == size
    and @start_of(size) == @row.size
    and (@level == 0) == (@children is none)
    and if @children is some(children) {
      size > 0
        and @ids.is_empty()
        and children.nodes.size == size
        and children.cuts.size == size
        and children.counts.size == size
        and children.are_leaves == (@level == 1)
        and @has_right_cuts()
    } else {
      @ids.size == size and every slot in 0..size { @ids[slot] == @row[slot].id }
    }
    and ascends(@row)
    and @has_right_sums()
    and @has_right_index()
}

// A node and all those below it are right. Only its own children may be of the wrong size.
spec fn is_sound(node: Node) -> Bool {
  node.has_outline()
    and if node.children is some(children) {
      every slot in 0..children.nodes.size {
        is_sound(children.nodes[slot]) and node.may_have(slot, children.nodes[slot])
      }
    }
}

spec fn Node.may_have(self, slot: Int, child: Node) -> Bool {
  is_part(@row, @start_of(slot), child.row)
    and @start_of(slot) + child.row.size == @start_of(slot + 1)
    and child.level == @level - 1
    and child.has_fit_children()
    and (child.level == 0 or child.key_of(0) == @key_of(slot))
}

spec fn is_part(whole: [Item], start: Int, part: [Item]) -> Bool {
  opaque

  0 <= start <= whole.size - part.size and whole[start..start + part.size] == part
}

spec fn Node.has_fit_children(self) -> Bool {
  if @children is some(children) {
    every slot in 0..children.nodes.size {
      min_items <= children.nodes[slot].index.count < max_keys
    }
  }
}

// It's sound, and has room for one more item.
spec fn is_settled(node: Node) -> Bool {
  is_sound(node) and node.has_fit_children() and node.index.count < max_keys
}

spec fn is_root(node: Node) -> Bool {
  is_settled(node)
    and (node.children is none or (node.index.count >= 2 and node.key_of(0).size == 0))
}

// The key isn't less than the node's own cut.
spec fn Node.reaches(self, key: [u8]) -> Bool { @children is none or @key_of(0) <= key }

spec fn Node.is_slot_of(self, key: [u8], slot: Int, is_match: Bool) -> Bool {
  0 <= slot <= @index.count
    and (every other in 0..@index.count { (other < slot) == (@key_of(other) < key) })
    and is_match == (slot < @index.count and @key_of(slot) == key)
}

spec fn Node.routes_to(self, key: [u8], slot: Int) -> Bool {
  0 <= slot < @index.count
    and @key_of(slot) <= key
    and (slot + 1 == @index.count or key < @key_of(slot + 1))
}

// The key isn't before or after the part of a row from `start` to `end`.
spec fn is_within(row: [Item], key: [u8], start: Int, end: Int) -> Bool {
  opaque

  every at in 0..row.size {
    (at >= start or row[at].entry.key < key) and (at < end or key < row[at].entry.key)
  }
}

// A node of the tree, whose entries start at a position.
spec fn Tree.has_node(self, node: Node, start: Int) -> Bool {
  opaque

  is_sound(node) and is_part(@root.row, start, node.row)
}

spec fn Tree.leads_to(self, key: [u8], node: Node, start: Int) -> Bool {
  opaque

  node.reaches(key) and is_within(@root.row, key, start, start + node.row.size)
}

proof fn sum_of_one_more(row: [Item], at: Int) {
  require 0 <= at < row.size
  claim sum_to(row, at + 1) == sum_to(row, at).plus(hash_of(row[at].entry))
  claim sum_to(row, at + 1).minus(sum_to(row, at)) == hash_of(row[at].entry)
}

proof fn sums_regroup(one: Hash, two: Hash, three: Hash) {
  claim one.plus(two).plus(three) == one.plus(two.plus(three))
}

proof fn sum_of_part(whole: [Item], start: Int, part: [Item], end: Int) {
  require is_part(whole, start, part) and 0 <= end <= part.size
  claim sum_to(whole, start + end) == sum_to(whole, start).plus(sum_to(part, end))
  decreases end

  if end > 0 {
    sum_of_part(whole, start, part, end - 1)
    prove start + end <= whole.size and start >= 0 and whole[start + end - 1] == part[end - 1]
  }
}

proof fn part_is_inside(whole: [Item], start: Int, part: [Item]) {
  require is_part(whole, start, part)
  claim 0 <= start <= whole.size - part.size
  claim every at in 0..part.size { part[at] == whole[start + at] }
}

proof fn keys_ascend(node: Node) {
  require node.has_outline()
  claim every j in 0..node.index.count {
    every i in 0..j { node.key_of(i) < node.key_of(j) }
  }
}

// The index finds a key's slot, unless the key is long enough to tie.
proof fn index_finds_slot(node: Node, place: Place, key: [u8]) {
  require node.has_outline() and node.index.is_place_of(place, indexed(key))
  claim place.slot <= node.index.count and every slot in 0..place.slot { node.key_of(slot) < key }
  claim (key.size >= max_indexed and place.is_match)
    or node.is_slot_of(key, place.slot, place.is_match)

  key_index.place_is_rank(node.index, place, indexed(key))
  prove every slot in 0..place.slot { node.key_of(slot) < key } by {
    key_index.indexed_keeps_order(key, node.key_of(slot))
  }

  if place.slot < node.index.count { key_index.indexed_keeps_order(node.key_of(place.slot), key) }
}

proof fn between_shares_start(low: [u8], middle: [u8], high: [u8], size: Int) {
  require low <= middle <= high
    and 0 <= size <= min(low.size, high.size)
    and low[..size] == high[..size]
  claim size <= middle.size and middle[..size] == low[..size]
  decreases size

  if size > 0 {
    between_shares_start(low, middle, high, size - 1)
    less_past(low, middle, size - 1)
  }
}

proof fn start_is_between(low: [u8], high: [u8], shared: Int) {
  require precedes(low, high, shared) and (shared < high.size or low != high)
  claim 0 <= shared < high.size and low < high[..shared + 1] <= high
}

proof fn child_is_sound(node: Node, slot: Int) {
  require is_sound(node) and node.children is not none and 0 <= slot < node.index.count
  claim node.children is some(children)
    and slot < children.nodes.size
    and is_sound(children.nodes[slot])
    and node.may_have(slot, children.nodes[slot])
  claim 0 <= node.start_of(slot) < node.start_of(slot + 1) <= node.row.size
}

proof fn key_is_within_child(node: Node, slot: Int, key: [u8]) {
  require node.has_outline() and node.children is not none and node.routes_to(key, slot)
  claim is_within(node.row, key, node.start_of(slot), node.start_of(slot + 1))
}

proof fn root_is_inside(tree: Tree) {
  claim tree.has_node(tree.root, 0)
  claim every key: List<u8> { tree.leads_to(key, tree.root, 0) }
}

proof fn node_is_usable(tree: Tree, node: Node, start: Int) {
  require tree.has_node(node, start)
  claim node.has_outline() and has_all(tree.store, node.row)
  claim 0 <= start <= tree.root.row.size - node.row.size and tree.root.row.size <= 1 << 56
  claim every at in 0..node.row.size { node.row[at] == tree.root.row[start + at] }
  claim every key: List<u8> {
    if tree.leads_to(key, node, start) { node.reaches(key) }
  }
}

proof fn sum_before_slot(tree: Tree, node: Node, start: Int, slot: Int) {
  require tree.has_node(node, start) and 0 <= slot <= min(node.index.count, node.sums.size)
  claim sum_to(tree.root.row, start + node.start_of(slot))
    == sum_to(tree.root.row, start).plus(if slot == 0 { zero } else { node.sums[slot - 1] })

  prove node.has_outline()

  sum_of_part(tree.root.row, start, node.row, node.start_of(slot))
}

proof fn child_is_inside(tree: Tree, node: Node, start: Int, slot: Int) {
  require tree.has_node(node, start) and node.children is not none and 0 <= slot < node.index.count
  claim node.children is some(children)
    and slot < children.nodes.size
    and tree.has_node(children.nodes[slot], start + node.start_of(slot))
    and children.nodes[slot].level == node.level - 1
    and children.nodes[slot].row.size == node.start_of(slot + 1) - node.start_of(slot)
  claim 0 <= node.start_of(slot) < node.start_of(slot + 1) <= node.row.size
}

proof fn key_leads_to_child(tree: Tree, node: Node, start: Int, slot: Int, key: [u8]) {
  require tree.has_node(node, start) and tree.leads_to(key, node, start)
  require node.children is not none and node.routes_to(key, slot)
  claim node.children is some(children)
    and slot < children.nodes.size
    and tree.leads_to(key, children.nodes[slot], start + node.start_of(slot))

  unfold tree.has_node(node, start)
  key_is_within_child(node, slot, key)
}

proof fn leaf_gives_rank(tree: Tree, node: Node, start: Int, key: [u8], slot: Int, is_match: Bool) {
  require tree.has_node(node, start) and tree.leads_to(key, node, start)
  require node.children is none and node.is_slot_of(key, slot, is_match)
  claim is_rank(tree.root.row, key, start + slot)
  claim is_match or every at in 0..tree.root.row.size { tree.root.row[at].entry.key != key }

  node_is_usable(tree, node, start)
  prove every at in start..start + node.row.size {
    tree.root.row[at].entry.key == node.key_of(at - start)
  }
}

pub proof fn row_is_ascending(tree: Tree) {
  claim is_ascending(tree.row())

  prove ascends(tree.root.row)
}

// The difference of two running totals is the total of the entries between them.
pub proof fn total_between(tree: Tree, start: Total, end: Total) {
  require tree.is_total_before(start, start.count) and tree.is_total_before(end, end.count)
  require start.count <= end.count
  claim end.sum.minus(start.sum) == sum_of(tree.row()[start.count..end.count])

  sum_between(tree.root.row, tree.row(), start.count, end.count)
}

proof fn sum_between(row: [Item], entries: [Entry], start: Int, end: Int) {
  require 0 <= start <= end <= row.size == entries.size
    and every at in 0..row.size { entries[at] == row[at].entry }
  claim sum_to(row, end) == sum_to(row, start).plus(sum_of(entries[start..end]))
  decreases end

  if start < end {
    sum_between(row, entries, start, end - 1)
    sum_of_one_more(row, end - 1)
    prove sum_of(entries[start..end])
      == sum_of(entries[start..end - 1]).plus(hash_of(entries[end - 1]))
    sums_regroup(sum_to(row, start), sum_of(entries[start..end - 1]), hash_of(entries[end - 1]))
  }
}

// Each level multiplies the number of entries by at least `min_items`.
proof fn levels_need_entries(node: Node, slots: Int) {
  require is_sound(node) and node.has_fit_children() and 0 <= slots <= node.index.count
  claim node.start_of(slots) >= slots * min_items.power(node.level)
  claim min_items.power(node.level) > node.level
  decreases (node.height(), slots)

  if node.children is some(children) {
    slot = max(slots - 1, 0)
    child = children.nodes[slot]
    levels_need_entries(child, child.index.count)
    if slots > 0 { levels_need_entries(node, slots - 1) }
  }
}

proof fn level_is_height(node: Node, levels: Int) {
  require is_sound(node) and node.level < levels
  claim has_at_most(node, levels)
  decreases node.height()

  if node.children is some(children) {
    prove every slot in 0..children.nodes.size {
      has_at_most(children.nodes[slot], levels - 1)
    } by {
      level_is_height(children.nodes[slot], levels - 1)
    }
  }
}

// So its height is at most 1 + log7(size / 2).
pub proof fn height_is_logarithmic(tree: Tree, levels: Int) {
  require levels > 0 and tree.row().size < 2 * 7.power(levels)
  claim tree.has_at_most(levels)

  levels_need_entries(tree.root, tree.root.index.count)
  prove tree.root.level == 0 or tree.row().size >= 2 * 7.power(tree.root.level)
  level_is_height(tree.root, levels)
}
