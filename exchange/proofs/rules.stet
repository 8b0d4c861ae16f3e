// Why a split, a listing and a comparison are true of the map that they were made from.

part of rules

spec fn are_totals_of(tree: Tree, start: Total, end: Total) -> Bool {
  tree.is_total_before(start, start.count)
    and tree.is_total_before(end, end.count)
    and start.count <= end.count <= tree.row().size
}

// They're the totals of the entries before a range, and before its end.
spec fn frames(tree: Tree, start: Total, end: Total, range: Bounds) -> Bool {
  are_totals_of(tree, start, end) and is_run(tree.row(), start.count, end.count, range)
}

// The entries that are in a range are those from one position to another.
spec fn is_run(row: [Entry], start: Int, end: Int, range: Bounds) -> Bool {
  opaque

  every at in 0..row.size { (start <= at < end) == range.has(row[at].key) }
}

spec fn is_total_of(total: Total, entries: [Entry]) -> Bool {
  opaque

  claim if result { total.fingerprint() == fingerprint_of(entries) }

  total.count == entries.size and total.sum == sum_of(entries)
}

proof fn total_of_one(entry: Entry) {
  claim is_total_of(Total { count: 1, sum: hash_of(entry) }, [entry])
}

proof fn run_is_slice(row: [Entry], start: Int, end: Int, range: Bounds) {
  require 0 <= start <= end <= row.size and is_run(row, start, end, range)
  claim range.entries_of(row) == row[start..end]
  decreases row.size

  last = row.size - 1
  if last >= 0 {
    run_is_slice(row[..last], min(start, last), min(end, last), range)
  }
}

proof fn framed_entries(tree: Tree, start: Total, end: Total, range: Bounds) {
  require frames(tree, start, end, range)

  spec mine = tree.row()[start.count..end.count]
  claim range.entries_of(tree.row()) == mine and is_ascending(mine)
  claim every entry in mine { range.has(entry.key) }

  run_is_slice(tree.row(), start.count, end.count, range)
  trees.row_is_ascending(tree)
}

proof fn ranks_frame(tree: Tree, start: Total, end: Total, range: Bounds) {
  require tree.is_total_below(start, range.start)
  require if range.end is some(key) {
    range.start <= key and tree.is_total_below(end, key)
  } else {
    tree.is_total_before(end, tree.row().size)
  }

  claim frames(tree, start, end, range)
}

// The position where one of a range's even parts starts.
spec fn part_start(start: Int, end: Int, number: Int) -> Int {
  opaque

  start + (end - start) * number / part_count
}

proof fn parts_are_even(start: Int, end: Int) {
  require end - start > max_listed
  claim part_start(start, end, 0) == start and part_start(start, end, part_count) == end
  claim every number in 0..part_count {
    start <= part_start(start, end, number) < part_start(start, end, number + 1) <= end
      and part_start(start, end, number + 1) - part_start(start, end, number)
        <= (end - start).ceil_div(part_count)
  }

  claim every number in 1..part_count { start < part_start(start, end, number) < end }

  claim every j in 0..=part_count {
    every i in 0..j { part_start(start, end, i) < part_start(start, end, j) }
  }
}

spec fn is_even_split(tree: Tree, start: Int, end: Int, parts: Parts) -> Bool {
  parts.cuts.size == part_count - 1
    and parts.fingerprints.size == part_count
    and (every number in 0..part_count - 1 {
      tree.is_rank(parts.cuts[number], part_start(start, end, number + 1))
    })
    and every number in 0..part_count {
      first = part_start(start, end, number)
      last = part_start(start, end, number + 1)
      0 <= first <= last <= tree.row().size
        and stands_for(parts.fingerprints[number], tree.row()[first..last])
    }
}

proof fn even_split_describes(tree: Tree, start: Total, end: Total, range: Bounds, parts: Parts) {
  require frames(tree, start, end, range) and end.count - start.count > max_listed
  require is_even_split(tree, start.count, end.count, parts)
  claim range.has_in_order(parts.cuts) and describes(range, :split(parts), tree.row())

  row = tree.row()
  cuts = parts.cuts
  framed_entries(tree, start, end, range)
  prove every j in 0..cuts.size { range.has(cuts[j]) } by {
    position = part_start(start.count, end.count, j + 1)
    prove range.start <= row[position - 1].key < cuts[j] <= row[position].key
      and range.has(row[position].key)
  }

  prove every j in 0..cuts.size {
    every i in 0..j { cuts[i] < cuts[j] }
  } by {
    if cuts[j] <= cuts[i] {
      trees.ranks_ascend(
        tree,
        cuts[j],
        part_start(start.count, end.count, j + 1),
        cuts[i],
        part_start(start.count, end.count, i + 1),
      )
    }
  }

  prove every number in 0..part_count {
    range.part(cuts, number).entries_of(row)
      == row[
        part_start(start.count, end.count, number)..part_start(start.count, end.count, number + 1)
      ]
  } by {
    first = part_start(start.count, end.count, number)
    last = part_start(start.count, end.count, number + 1)
    run_is_slice(row, first, last, range.part(cuts, number))
  }
}

// A listing of some entries, with its fingerprints left blank.
spec fn draft_of(entries: [Entry]) -> [Mention] {
  opaque

  claim result.size == entries.size
  claim every at in 0..entries.size {
    result[at] == Mention { key: entries[at].key, fingerprint: [u8(0); 16] }
  }

  entries.map(entry => Mention { key: entry.key, fingerprint: [u8(0); 16] })
}

spec fn filled_in(draft: [Mention], fingerprints: [Fingerprint]) -> [Mention] {
  opaque

  require draft.size == fingerprints.size
  claim result.size == draft.size
  claim every at in 0..draft.size {
    result[at] == Mention { key: draft[at].key, fingerprint: fingerprints[at] }
  }

  range_list(0, draft.size).map(at => Mention { key: draft[at].key, fingerprint: fingerprints[at] })
}

proof fn listing_describes(
  tree: Tree,
  start: Total,
  end: Total,
  range: Bounds,
  listing: [Mention],
) {
  require frames(tree, start, end, range) and lists(listing, tree.row()[start.count..end.count])
  claim range.has_in_order(keys_of(listing)) and describes(range, :listing(listing), tree.row())

  framed_entries(tree, start, end, range)
}

spec fn can_match(mine: [Entry], theirs: [Mention]) -> Bool {
  is_ascending(mine) and theirs.size <= max_listed and are_ascending(keys_of(theirs))
}

spec fn is_entry(entries: [Entry], at: Int, key: [u8], hash: Hash) -> Bool {
  0 <= at < entries.size and key == entries[at].key and hash == hash_of(entries[at])
}

// It has sorted out the first `done` of this side's entries, and the first `next` of the listing's.
spec fn Matching.has_met(self, mine: [Entry], done: Int, theirs: [Mention]) -> Bool {
  opaque

  claim if result {
    @count <= @next <= min(theirs.size, max_listed)
      and every at in 0..@count { 0 <= @listed_at[at] < @next }
  }

  0 <= done <= mine.size
    and @count <= @next <= min(theirs.size, max_listed)
    and @found.different.is_empty()
    and (done == 0 or @next == theirs.size or mine[done - 1].key < theirs[@next].key)
    and (@next == 0 or done == mine.size or theirs[@next - 1].key < mine[done].key)
    and has_own_keys(@found.only_here, mine, done, theirs)
    and has_their_keys(@found.only_there, mine, theirs, @next)
    and @has_shared_keys(mine, theirs)
}

spec fn has_own_keys(keys: [List<u8>], mine: [Entry], done: Int, theirs: [Mention]) -> Bool {
  0 <= done <= mine.size
    and are_ascending(keys)
    and (every key in keys {
      done > 0 and key <= mine[done - 1].key and is_held(mine, key) and not is_listed(theirs, key)
    })
    and every at in 0..done { is_listed(theirs, mine[at].key) or keys.has(mine[at].key) }
}

spec fn has_their_keys(keys: [List<u8>], mine: [Entry], theirs: [Mention], next: Int) -> Bool {
  0 <= next <= theirs.size
    and are_ascending(keys)
    and (every key in keys {
      next > 0 and key <= theirs[next - 1].key and is_listed(theirs, key) and not is_held(mine, key)
    })
    and every at in 0..next { is_held(mine, theirs[at].key) or keys.has(theirs[at].key) }
}

spec fn Matching.has_shared_keys(self, mine: [Entry], theirs: [Mention]) -> Bool {
  @count <= @next <= min(theirs.size, max_listed)
    and (every j in 0..@count {
      0 <= @listed_at[j] < @next
        and is_total_for(@totals[j], theirs[@listed_at[j]].key, mine)
        and every i in 0..j { @listed_at[i] < @listed_at[j] }
    })
    and every at in 0..@next {
      not is_held(mine, theirs[at].key) or any j in 0..@count { @listed_at[j] == at }
    }
}

// It's the total of the entry that has this key.
spec fn is_total_for(total: Total, key: [u8], mine: [Entry]) -> Bool {
  opaque

  is_held(mine, key) and every entry in mine { entry.key != key or is_total_of(total, [entry]) }
}

proof fn own_key_is_met(
  before: Matching,
  after: Matching,
  mine: [Entry],
  done: Int,
  theirs: [Mention],
) {
  require can_match(mine, theirs) and before.has_met(mine, done, theirs) and 0 <= done < mine.size
  require before.next == theirs.size or mine[done].key < theirs[before.next].key
  require after.found.only_here == before.found.only_here + [mine[done].key]
  require after.found.only_there == before.found.only_there
    and after.found.different == before.found.different
  require after.next == before.next
    and after.count == before.count
    and after.totals == before.totals
    and after.listed_at == before.listed_at
  claim after.has_met(mine, done + 1, theirs)
}

proof fn their_key_is_passed(
  before: Matching,
  after: Matching,
  mine: [Entry],
  done: Int,
  theirs: [Mention],
) {
  require can_match(mine, theirs)
    and before.has_met(mine, done, theirs)
    and before.next < theirs.size
  require done == mine.size or (0 <= done < mine.size and theirs[before.next].key < mine[done].key)
  require after.found.only_there == before.found.only_there + [theirs[before.next].key]
  require after.found.only_here == before.found.only_here
    and after.found.different == before.found.different
  require after.next == before.next + 1
    and after.count == before.count
    and after.totals == before.totals
    and after.listed_at == before.listed_at
  claim after.has_met(mine, done, theirs)
}

proof fn shared_key_is_met(
  before: Matching,
  after: Matching,
  mine: [Entry],
  done: Int,
  theirs: [Mention],
) {
  require can_match(mine, theirs)
    and before.has_met(mine, done, theirs)
    and before.next < theirs.size
  require 0 <= done < mine.size and theirs[before.next].key == mine[done].key
  require after.found == before.found
    and after.next == before.next + 1
    and after.count == before.count + 1
  require is_total_of(after.totals[before.count], [mine[done]])
    and after.listed_at[before.count] == before.next
  require every at in 0..before.count {
    after.totals[at] == before.totals[at] and after.listed_at[at] == before.listed_at[at]
  }

  claim after.has_met(mine, done + 1, theirs)

  prove is_total_for(after.totals[before.count], mine[done].key, mine)
  prove after.has_shared_keys(mine, theirs)
}

// Of the first few keys that both sides have, these are the ones whose fingerprints differ.
spec fn Matching.has_compared(
  self,
  different: [List<u8>],
  fingerprints: [Fingerprint],
  theirs: [Mention],
) -> Bool {
  opaque

  done = fingerprints.size
  done <= max_listed
    and (every at in 0..done {
      0 <= @listed_at[at] < theirs.size
        and different.has(theirs[@listed_at[at]].key)
          == (fingerprints[at] != theirs[@listed_at[at]].fingerprint)
    })
    and are_ascending(different)
    and every key in different {
      any at in 0..done { key == theirs[@listed_at[at]].key }
    }
}

proof fn one_more_is_compared(
  matching: Matching,
  mine: [Entry],
  theirs: [Mention],
  fingerprints: [Fingerprint],
  at: Int,
  before: [List<u8>],
  after: [List<u8>],
) {
  require can_match(mine, theirs)
    and matching.has_met(mine, mine.size, theirs)
    and 0 <= at < matching.count == fingerprints.size
  require matching.has_compared(before, fingerprints[..at], theirs)

  spec mention = theirs[matching.listed_at[at]]

  require after
    == if fingerprints[at] != mention.fingerprint { before + [mention.key] } else { before }

  claim matching.has_compared(after, fingerprints[..at + 1], theirs)
}

proof fn matching_is_comparison(
  matching: Matching,
  found: Differences,
  fingerprints: [Fingerprint],
  range: Bounds,
  mine: [Entry],
  theirs: [Mention],
) {
  require can_match(mine, theirs)
    and matching.has_met(mine, mine.size, theirs)
    and matching.next == theirs.size
  require found.only_here == matching.found.only_here
    and found.only_there == matching.found.only_there
  require fingerprints.size == matching.count
    and matching.has_compared(found.different, fingerprints, theirs)
  require if batches_are_right() {
    every at in 0..matching.count { fingerprints[at] == matching.totals[at].fingerprint() }
  }

  require range.has_in_order(keys_of(theirs)) and every entry in mine { range.has(entry.key) }
  claim is_comparison(found, mine, theirs) and are_findings(found, range, theirs)

  unfold matching.has_met(mine, mine.size, theirs)
  unfold matching.has_compared(found.different, fingerprints, theirs)
  prove every mention in theirs { range.has(mention.key) }
  prove every entry in mine {
    every at in 0..theirs.size {
      if entry.key == theirs[at].key and batches_are_right() {
        found.different.has(entry.key) == (theirs[at].fingerprint != fingerprint_of([entry]))
      }
    }
  }
}
