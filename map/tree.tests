type End = front | middle | back

// Each number's key is before, between or after those of all the smaller numbers.
fn key_for(end: End, number: Int) -> [u8; 4] {
  rank = match end {
    :front => 100_000 - number
    :middle => if number % 2 == 0 { number } else { 100_000 - number }
    :back => number
  }

  u32(rank).be_bytes()
}

spec fn has_levels(root: Node, levels: Int) -> Bool {
  is_sound(root) and has_root_cut(root) and height(root) == levels
}

test "a tree stays sound and shallow when every edit is in the same place" {
  set_max_claim_steps(50_000_000)
  set_time_limit(120s)
  end = each(End.all)
  var root = Node.new()
  for number in 0..5000 { _ = root.put(key_for(end, number), "") }
  claim has_levels(root, 3)

  for number in reverse 0..5000 {
    expect root.remove(key_for(end, number)) is not none
    if number == 4000 {
      claim has_levels(root, 3)
    }

    if number == 300 {
      claim has_levels(root, 2)
    }

    if number == 20 {
      claim has_levels(root, 1)
    }
  }
}

test "keys that come in order leave their leaves three quarters full" {
  var root = Node.new()
  for number in 0..500 { _ = root.put(key_for(:back, number), "") }
  leaves = root.below().nodes
  expect leaves[..leaves.size - 1].all(leaf => leaf.count() == max_keys - min_items)
}
