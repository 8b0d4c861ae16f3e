// What a Transfer has sent and taken in, at each turn.

part of transfer

spec fn Transfer.is_sound(self) -> Bool {
  are_ascending(@keys)
    and @link.has_sent_id()
    and @written.size == @values_written <= @values_to_send()
    and are_sendable(@written)
    and @arrivals.values.size <= @values_to_get()
    and (@role != :follow or @outbox.size() == 0)
    and if @stage == :finished { suit(@final_changes, @role) }
}

// A leader gets no changes, and a side that merges gets no removals.
pub spec fn suit(changes: Changes, role: Role) -> Bool {
  changes.is_merge == (role == :merge)
    and (role != :lead or changes.list.size == 0)
    and (role != :merge or every change in changes.list { change.value is not none })
}

pub spec fn are_keys_of(keys: [List<u8>], found: Differences) -> Bool {
  opaque

  claim if result { are_ascending(keys) }

  are_ascending(keys) and every key: List<u8> {
    keys.has(key)
      == (found.has(:only_here, key) or found.has(:only_there, key) or found.has(:different, key))
  }
}

// What a turn may come to, whatever the other side has sent.
pub spec fn Transfer.may_give(self, map: RangeMap, reply: [u8]?) -> Bool {
  @has_only_needed_changes(map)
    and if reply is some(sent) {
      sent.size <= @link.limit and (@role != :follow or links.is_empty(sent))
    } else {
      @changes() is not none
    }
}

pub spec fn Transfer.has_only_needed_changes(self, map: RangeMap) -> Bool {
  if @changes() is some(changes) { are_needed(changes.list, changes.is_merge, map) }
}

// Each of them is a value that has arrived whole, under its own key.
pub spec fn Transfer.has_been_sent(self, changes: Changes) -> Bool {
  every change in changes.list {
    match @stage {
      :running => any at in 0..@arrivals.values.size {
        @keys.get(at) == change.key and change.value == @arrivals.values[at]
      }
      :finished => @final_changes.list.has(change)
      :broken => false
    }
  }
}

// All that it has been sent is what this map has under those keys, or in a merge, may be none.
pub spec fn Transfer.has_only_values_of(self, there: RangeMap) -> Bool {
  match @stage {
    :running => every at, value in @arrivals.values {
      @keys.get(at) is some(key)
        and (value == value_in(there, key) or (@role == :merge and value is none))
    }
    :finished => every change in @final_changes.list { change.value == value_in(there, change.key) }
    :broken => true
  }
}

pub spec fn Transfer.has_ended(self) -> Bool { @stage.has_ended(@link) }

// Its values from `start` on are the map's, but for none in place of each that it had heard.
spec fn Transfer.has_written(self, map: RangeMap, start: Int, heard: [List<u8>?]) -> Bool {
  0 <= start <= @written.size <= @keys.size and every at in start..@written.size {
    value = value_in(map, @keys[at])
    @written[at] == if at < heard.size and heard[at] == value { none } else { value }
  }
}

// Its values from `start` on are the map's, though it may have left out any that the other side has
// written too.
pub spec fn Transfer.has_read(self, map: RangeMap, start: Int, theirs: [List<u8>?]) -> Bool {
  0 <= start <= @written.size <= @keys.size and every at in start..@written.size {
    value = value_in(map, @keys[at])
    @written[at] == value or (@written[at] is none and at < theirs.size and theirs[at] == value)
  }
}

// The reply goes on with its stream, and no value that it has added had arrived under the same key.
pub spec fn Transfer.sends_nothing_back(self, before: Transfer, reply: [u8]?) -> Bool {
  @has_sent(before.coming(), reply)
    and every at in before.written.size..min(@written.size, before.arrivals.values.size) {
      @written[at] is none or @written[at] != before.arrivals.values[at]
    }
}

// What the other side should expect of it.
pub spec fn Transfer.coming(self) -> ComingValues {
  ComingValues { values: @written, later: @outbox.waiting() }
}

pub spec fn Transfer.values_left(self) -> Int { @values_to_send() - @written.size }

// The message is the next, and what it carries is the start of what's coming.
pub spec fn Transfer.expects(self, message: [u8], coming: ComingValues) -> Bool {
  @stage is :running
    and @link.is_next(message)
    and @link.their_id.bytes_left == 0
    and coming.values.size <= @values_to_get()
    and @arrivals.awaits(body_of(message), coming)
    and not (links.is_empty(message) and @has_nothing_to_say())
}

// It has all that has been sent, and has finished if there's no more in either direction.
pub spec fn Transfer.is_waiting_for(self, map: RangeMap, coming: ComingValues) -> Bool {
  is_over = coming.is_over(@values_to_get()) and @has_nothing_to_say()
  match @stage {
    :running => not is_over and @arrivals.is_waiting_for(coming)
    :finished => is_over and @has_drawn_from(map, coming.values)
    :broken => false
  }
}

spec fn Transfer.has_drawn_from(self, map: RangeMap, values: [List<u8>?]) -> Bool {
  are_drawn_from(@final_changes.list, @final_changes.is_merge, map, @keys, values)
}

pub proof fn next_piece_is_awaited(
  one: Transfer,
  before: ComingValues,
  piece: [u8],
  other: Transfer,
) {
  claim if one.arrivals.awaits([], before) and other.coming().goes_on_from(before, piece) {
    one.arrivals.awaits(piece, other.coming())
  }
}

// It still has these values, or if it has finished, has drawn its changes from them.
spec fn Transfer.has_kept(self, arrivals: Arrivals, map: RangeMap) -> Bool {
  if @has_nothing_to_say() and arrivals.values.size == @values_to_get() {
    @stage == :finished and @has_drawn_from(map, arrivals.values)
  } else {
    @stage is :running and identical(@arrivals, arrivals)
  }
}

// It has sent the next piece of its stream, which is only empty if there's no more of that.
pub spec fn Transfer.has_sent(self, before: ComingValues, reply: [u8]?) -> Bool {
  if reply is some(sent) {
    @coming().goes_on_from(before, body_of(sent))
      and @link.is_after(sent)
      and links.is_empty(sent) == before.is_over(@values_to_send())
  } else {
    @coming() == before and before.is_over(@values_to_send()) and @changes() is not none
  }
}

spec fn Transfer.has_spoken(self, before: Transfer, reply: [u8]?) -> Bool {
  @has_sent(before.coming(), reply)
    and (reply is none) == before.is_idle()
    and @link.their_id.bytes_left == before.link.their_id.bytes_left
    and if reply is some(sent) { before.link.is_next(sent) } else { identical(@link, before.link) }
}

pub spec fn Transfer.has_replied(self, before: Transfer, message: [u8], reply: [u8]?) -> Bool {
  @has_sent(before.coming(), reply)
    and @link.their_id.bytes_left == 0
    and if reply is some(sent) {
      links.follows(sent, message) and not (links.is_empty(sent) and @changes() is not none)
    }
}

pub spec fn Transfer.has_begun(
  self,
  map: RangeMap,
  role: Role,
  link: Link,
  found: Differences,
) -> Bool {
  @role == role
    and are_keys_of(@keys, found)
    and @link.limit == link.limit
    and @link.their_id.bytes_left == link.their_id.bytes_left
    and @has_kept(Arrivals.new(), map)
}

pub spec fn Transfer.has_started(self, map: RangeMap, link: Link, reply: [u8]?) -> Bool {
  @has_sent(ComingValues {}, reply)
    and @has_read(map, 0, [])
    and (reply is none) == (@keys.size == 0)
    and if reply is some(sent) { link.is_next(sent) } else { identical(@link, link) }
}

pub spec fn Transfer.has_joined(self, link: Link) -> Bool {
  identical(@link, link) and @coming() == ComingValues {}
}
