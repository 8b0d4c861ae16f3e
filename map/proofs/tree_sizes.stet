// Why splitting and joining nodes leaves a tree sound, with the same entries.

part of tree

// It could be a child, if it had the right number of items.
spec fn is_whole(node: Node) -> Bool {
  is_sound(node) and node.has_fit_children() and node.index.count > 0
}

spec fn is_fit(node: Node) -> Bool { min_items <= node.index.count < max_keys }

spec fn can_join(left: Int, right: Int) -> Bool {
  min_items - 1 <= min(left, right) < join_below and max(left, right) < max_keys
}

spec fn are_neighbors(left: Node, right: Node) -> Bool {
  is_whole(left)
    and is_whole(right)
    and left.level == right.level
    and left.row.size > 0
    and right.row.size > 0
    and left.row[left.row.size - 1].entry.key < right.key_of(0)
}

spec fn Node.size_of_child(self, slot: Int) -> Int {
  if @children is some(children) and 0 <= slot < children.nodes.size {
    children.nodes[slot].index.count
  } else {
    0
  }
}

spec fn Node.has_fit_children_but(self, first: Int, last: Int) -> Bool {
  @children is some(children) and every slot in 0..children.nodes.size {
    first <= slot <= last or is_fit(children.nodes[slot])
  }
}

spec fn Node.has_same_place_as(self, other: Node) -> Bool {
  @row == other.row and @starts_like(other)
}

spec fn Node.is_rearranged(self, before: Node) -> Bool {
  is_sound(self) and @has_fit_children() and @has_same_place_as(before)
}

// It's sound, but for the child in one slot.
spec fn Node.is_sound_but(self, slot: Int) -> Bool {
  @has_outline()
    and @has_fit_children_but(slot, slot)
    and @children is some(children)
    and 0 <= slot < children.nodes.size
    and every k in 0..children.nodes.size {
      k == slot or (is_sound(children.nodes[k]) and @may_have(k, children.nodes[k]))
    }
}

// The child in a slot starts where it should, and would end there too if it had these items.
spec fn Node.is_filled_by(self, slot: Int, more: [Item]) -> Bool {
  @children is some(children)
    and 0 <= slot < children.nodes.size
    and is_part(@row, @start_of(slot), children.nodes[slot].row + more)
    and @start_of(slot) + children.nodes[slot].row.size + more.size
      == @start_of(slot + 1)
      <= @row.size
      <= 1 << 56
    and children.nodes[slot].level == @level - 1
    and (@level == 1 or children.nodes[slot].key_of(0) == @key_of(slot))
}

// A slot's totals are those of its child and another node together.
spec fn Node.is_ready_for(self, slot: Int, next: Node) -> Bool {
  @is_sound_but(slot)
    and @is_filled_by(slot, next.row)
    and @children is some(children)
    and are_neighbors(children.nodes[slot], next)
}

// It has another node's items from a slot on, with its totals counted from there.
spec fn is_piece_of(piece: Node, node: Node, first: Int) -> Bool {
  size = piece.index.count
  start = node.start_of(first)
  0 <= first
    and first + size <= node.index.count
    and node.index.count == node.sums.size == node.index.keys.size
    and piece.sums.size == size == piece.index.keys.size
    and piece.level == node.level
    and 0 <= start
    and start + piece.row.size == node.start_of(first + size) <= node.row.size
    and piece.row == node.row[start..start + piece.row.size]
    and (every k in 0..size {
      piece.index.keys[k] == node.index.keys[first + k]
        and node.sums[first + k]
          == if first == 0 { piece.sums[k] } else { node.sums[first - 1].plus(piece.sums[k]) }
    })
    and if piece.children is some(mine) {
      node.children is some(all)
        and piece.ids.is_empty()
        and node.ids.is_empty()
        and mine.are_leaves == all.are_leaves
        and mine.nodes.size == mine.cuts.size == mine.counts.size == size
        and all.nodes.size == all.cuts.size == all.counts.size == node.index.count
        and every k in 0..size {
          identical(mine.nodes[k], all.nodes[first + k])
            and mine.cuts[k] == all.cuts[first + k]
            and mine.counts[k] + start == all.counts[first + k]
        }
    } else {
      node.children is none
        and piece.ids.size == size
        and node.ids.size == node.index.count
        and every k in 0..size { piece.ids[k] == node.ids[first + k] }
    }
}

proof fn whole_has_entries(node: Node) {
  require is_whole(node)
  claim node.has_outline() and node.row.size > 0 and node.key_of(0) <= node.row[0].entry.key
}

proof fn whole_row_is_part(node: Node) {
  require is_whole(node)
  claim node.row.size > 0 and is_part(node.row, 0, node.row) and is_rank(node.row, [], 0)
}

proof fn only_child_is_root(node: Node) {
  require is_settled(node)
    and node.children is not none
    and node.index.count == 1
    and node.key_of(0).size == 0
  claim node.children is some(children)
    and children.nodes.size == 1
    and is_root(children.nodes[0])
    and children.nodes[0].row == node.row
}

proof fn parts_join(whole: [Item], start: Int, left: [Item], right: [Item]) {
  claim is_part(whole, start, left + right)
    == (is_part(whole, start, left) and is_part(whole, start + left.size, right))
}

proof fn last_key_is_less(node: Node, slot: Int) {
  require node.has_outline() and 0 < slot < node.index.count
  claim 0 < node.start_of(slot) < node.row.size
    and node.row[node.start_of(slot) - 1].entry.key < node.key_of(slot)
}

// It's the same as another, but with one more slot, just after `slot`.
spec fn Node.has_one_more_than(self, other: Node, slot: Int) -> Bool {
  size = other.index.count
  0 <= slot < size
    and @index.count == @sums.size == @index.keys.size == size + 1
    and other.sums.size == other.index.keys.size == size
    and @ids == other.ids
    and @row == other.row
    and @level == other.level
    and @children is some(more)
    and other.children is some(fewer)
    and more.are_leaves == fewer.are_leaves
    and more.nodes.size == more.cuts.size == more.counts.size == size + 1
    and fewer.nodes.size == fewer.cuts.size == fewer.counts.size == size
    and every k in 0..size {
      starts = if k <= slot { k } else { k + 1 }
      ends = if k < slot { k } else { k + 1 }
      identical(fewer.nodes[k], more.nodes[starts])
        and fewer.cuts[k] == more.cuts[starts]
        and other.index.keys[k] == @index.keys[starts]
        and fewer.counts[k] == more.counts[ends]
        and other.sums[k] == @sums[ends]
    }
}

proof fn child_is_given_up(before: Node, after: Node, slot: Int, right: Node) {
  require is_sound(before) and before.has_fit_children_but(slot, slot + 1)
  require before.has_one_more_than(after, slot)
    and after.index.is_sound()
    and is_child(before, slot + 1, right)
  claim after.is_ready_for(slot, right)

  if before.children is some(was) and after.children is some(now) {
    size = after.index.count
    prove before.has_outline()
    prove every k in 0..=size {
      after.start_of(k) == before.start_of(if k <= slot { k } else { k + 1 })
    }

    prove every k in 0..size {
      after.key_of(k) == before.key_of(if k <= slot { k } else { k + 1 })
    }

    prove after.has_right_cuts()
    prove after.has_right_index()
    prove every k in 0..size {
      k == slot or (is_sound(now.nodes[k]) and after.may_have(k, now.nodes[k]))
    }

    child_is_sound(before, slot)
    child_is_sound(before, slot + 1)
  }
}

proof fn cut_falls_between(node: Node, slot: Int, next: Node, cut: [u8]) {
  require node.is_ready_for(slot, next) and cut <= next.row[0].entry.key
  require node.children is some(children)
    and children.nodes[slot].row[children.nodes[slot].row.size - 1].entry.key < cut
  claim is_rank(node.row, cut, node.start_of(slot + 1) - next.row.size)
    and node.is_slot_of(cut, slot + 1, false)

  if node.children is some(children) {
    left = children.nodes[slot]
    middle = node.start_of(slot) + left.row.size
    prove node.row[middle - 1].entry.key < cut <= node.row[middle].entry.key
    prove is_rank(node.row, cut, middle)
  }
}

proof fn child_is_adopted(before: Node, after: Node, slot: Int, next: Node, cut: [u8]) {
  spec middle = before.start_of(slot + 1) - next.row.size

  require before.is_ready_for(slot, next)
    and after.has_one_more_than(before, slot)
    and after.index.is_sound()
  require is_child(after, slot + 1, next)
    and is_fit(next)
    and min_items <= before.size_of_child(slot) < max_keys
  require after.key_of(slot + 1) == cut
    and after.index.keys[slot + 1] == indexed(cut)
    and is_rank(before.row, cut, middle)
  require next.level == 0 or next.key_of(0) == cut
  require after.start_of(slot + 1) == middle
    and after.sums[slot] == before.sums[slot].minus(sum_to(next.row, next.row.size))

  claim after.is_rearranged(before)

  if before.children is some(was) and after.children is some(now) {
    size = after.index.count
    parts_join(before.row, before.start_of(slot), was.nodes[slot].row, next.row)
    sum_of_part(before.row, middle, next.row, next.row.size)
    prove after.sums[slot] == sum_to(after.row, middle)
    prove every k in 0..=size {
      k == slot + 1 or after.start_of(k) == before.start_of(if k <= slot { k } else { k - 1 })
    }

    prove every k in 0..size {
      k == slot + 1
        or (after.key_of(k) == before.key_of(if k <= slot { k } else { k - 1 })
          and after.index.keys[k] == before.index.keys[if k <= slot { k } else { k - 1 }]
          and identical(now.nodes[k], was.nodes[if k <= slot { k } else { k - 1 }]))
    }

    prove after.has_right_sums()
    prove after.has_right_cuts()
    prove after.has_right_index()
    prove every k in 0..size {
      is_sound(now.nodes[k]) and after.may_have(k, now.nodes[k]) and is_fit(now.nodes[k])
    }
  }
}

proof fn piece_lines_up(piece: Node, node: Node, first: Int) {
  require is_piece_of(piece, node, first)
  claim is_part(node.row, node.start_of(first), piece.row)
  claim every k in 0..=piece.index.count {
    piece.start_of(k) + node.start_of(first) == node.start_of(first + k)
  }

  claim every k in 0..piece.index.count { piece.key_of(k) == node.key_of(first + k) }
}

proof fn sums_cancel(front: Hash, one: Hash, other: Hash) {
  claim (front.plus(one) == front.plus(other)) == (one == other) and zero.plus(one) == one
}

proof fn piece_is_whole(piece: Node, node: Node, first: Int) {
  require is_whole(node)
    and is_piece_of(piece, node, first)
    and piece.index.is_sound()
    and piece.index.count > 0
  claim is_whole(piece) and piece.key_of(0) == node.key_of(first)

  size = piece.index.count
  start = node.start_of(first)
  prove node.has_outline()
  piece_lines_up(piece, node, first)
  part_is_inside(node.row, start, piece.row)
  prove every k in 0..size { piece.sums[k] == sum_to(piece.row, piece.start_of(k + 1)) } by {
    sum_of_part(node.row, start, piece.row, piece.start_of(k + 1))
    sums_cancel(sum_to(node.row, start), sum_to(piece.row, piece.start_of(k + 1)), piece.sums[k])
  }

  prove piece.has_right_index()
  if piece.children is some(children) {
    prove piece.has_right_cuts()
    prove every k in 0..size {
      is_sound(children.nodes[k])
        and piece.may_have(k, children.nodes[k])
        and is_fit(children.nodes[k])
    } by {
      child_is_sound(node, first + k)
    }
  }
}

proof fn neighbors_ascend(left: Node, right: Node) {
  require are_neighbors(left, right)
  claim left.has_outline() and right.has_outline() and ascends(left.row + right.row)
  claim every at in 0..left.row.size { left.row[at].entry.key < right.key_of(0) }
  claim every at in 0..right.row.size { right.key_of(0) <= right.row[at].entry.key }
  claim every k in 0..left.index.count { left.key_of(k) < right.key_of(0) }
  claim left.index.may_add(right.index.keys[0])
    and every known in left.index.keys { known <= right.index.keys[0] }

  whole_has_entries(left)
  whole_has_entries(right)
  prove every k in 0..left.index.count { left.key_of(k) < right.key_of(0) }

  prove every k in 0..left.index.count {
    left.index.keys[k] <= right.index.keys[0]
      and (right.index.keys[0].size == max_indexed or left.index.keys[k] != right.index.keys[0])
  } by {
    key_index.indexed_keeps_order(left.key_of(k), right.key_of(0))
  }
}

// The slots that a node has from one of its pieces are right.
proof fn piece_fills_slots(piece: Node, node: Node, first: Int) {
  require is_whole(piece) and is_piece_of(piece, node, first)
  require first == 0 or node.sums[first - 1] == sum_to(node.row, node.start_of(first))

  spec end = first + piece.index.count
  claim every k in first..end {
    node.sums[k] == sum_to(node.row, node.start_of(k + 1))
      and node.index.keys[k] == indexed(node.key_of(k))
  }

  claim every j in first..=end {
    every i in first..j { node.start_of(i) < node.start_of(j) }
  }

  claim if node.children is some(children) {
    every k in first..end {
      is_sound(children.nodes[k])
        and node.may_have(k, children.nodes[k])
        and is_fit(children.nodes[k])
    }
  } else {
    every k in first..end { node.ids[k] == node.row[k].id }
  }

  start = node.start_of(first)
  prove piece.has_outline()
  piece_lines_up(piece, node, first)

  prove every k in first..end {
    node.sums[k] == sum_to(node.row, node.start_of(k + 1))
      and node.index.keys[k] == indexed(node.key_of(k))
  } by {
    sum_of_part(node.row, start, piece.row, piece.start_of(k - first + 1))
  }

  if node.children is some(children) {
    prove every k in first..end {
      is_sound(children.nodes[k])
        and node.may_have(k, children.nodes[k])
        and is_fit(children.nodes[k])
    } by {
      child_is_sound(piece, k - first)
    }
  }
}

proof fn joined_is_whole(left: Node, right: Node, joined: Node) {
  spec middle = left.index.count

  require are_neighbors(left, right)
    and is_piece_of(left, joined, 0)
    and is_piece_of(right, joined, middle)
  require joined.index.is_sound()
    and joined.index.count == middle + right.index.count
    and joined.row == left.row + right.row

  claim is_whole(joined) and joined.starts_like(left)

  neighbors_ascend(left, right)
  piece_lines_up(left, joined, 0)
  piece_fills_slots(left, joined, 0)
  piece_fills_slots(right, joined, middle)
  if joined.children is not none {
    prove every k in 0..middle { is_rank(joined.row, joined.key_of(k), joined.start_of(k)) } by {
      prove is_rank(left.row, left.key_of(k), left.start_of(k))
        and joined.key_of(k) == left.key_of(k) < right.key_of(0)
    }

    prove every k in middle..joined.index.count {
      is_rank(joined.row, joined.key_of(k), joined.start_of(k))
    } by {
      prove is_rank(right.row, right.key_of(k - middle), right.start_of(k - middle))
      prove joined.key_of(k) == right.key_of(k - middle) >= right.key_of(0)
      prove joined.start_of(k) == left.row.size + right.start_of(k - middle)
    }
  }
}
