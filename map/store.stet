// Holds a map's entries, each under an id that stays the same until it's removed.

import ./entry { Entry }
import ./finder { Finder, Tag, tag_of }
import ./pile { Pile }

pub type Id = Size

pub type Store {
  entries: Pile<Entry> = Pile.new(),
  free_ids: Pile<Id> = Pile.new(),  // Their entries are empty, and are used again first.
  finder: Finder = Finder.new(),
}
  claim @finder.is_sound()
  claim every id: Int {
    if @finder.tags.get(id) is some(tag) {
      0 <= id < @entries.size and tag == tag_of(@entries.at(id).key)
    }
  }
  claim every at in 0..@free_ids.size {
    @free_ids.at(at) < @entries.size
      and not @finder.tags.has(@free_ids.at(at))
      and every earlier in 0..at { @free_ids.at(earlier) != @free_ids.at(at) }
  }

// The entry that's stored under an id.
pub spec fn Store.get(self, id: Id) -> Entry? {
  opaque

  if @finder.tags.has(id) { copy @entries.at(id) } else { none }
}

// It's as it was, but for what's under one id.
pub spec fn Store.has_changed(self, before: Store, id: Id, entry: Entry?) -> Bool {
  every other: Id {
    @get(other) == if other == id { entry } else { before.get(other) }
  }
}

pub fn Store.new() -> Store {
  claim every id: Id { result.get(id) is none }

  Store {}
}

pub inline fn Store.at(self, id: Id) -> read Entry {
  proved require @get(id) is not none
  claim @get(id) == result

  @entries.at(id)
}

// Returns a key's entry. It can miss one, unless `finds_all` is true.
pub simd fn Store.find(self, key: [u8]) -> read Entry? {
  from self
  claim if result is some(entry) {
    entry.key == key and any id: Id { @get(id) == entry }
  }

  claim if result is none and @finds_all() {
    every id: Id {
      if @get(id) is some(entry) { entry.key != key }
    }
  }

  @at(try @finder.find(tag_of(key), id => id < @entries.size and @entries.at(id).key == key))
}

pub fn Store.finds_all(self) -> Bool { @finder.is_complete() }

// Returns the tag that adding or removing a key takes, and starts to fetch what that will need.
pub inline fn Store.prepare(self, key: [u8]) -> Tag {
  claim result == tag_of(key)

  tag = tag_of(key)
  @finder.prefetch(tag)
  tag
}

// Starts to fetch the entry that a tag probably stands for, if there is one.
pub inline fn Store.prefetch(self, tag: Tag) {
  proved require tag != 0

  if @finder.find(tag, _ => true) is some(id) { @entries.prefetch(id) }
}

pub inline fn Store.add(edit self, tag: Tag, take entry: Entry) -> Id {
  proved require tag == tag_of(entry.key)
  claim (old self).get(result) is none and @has_changed(old self, result, entry)

  id = @free_ids.pop() else @entries.size
  if id < @entries.size { @entries.at(id) = entry } else { @entries.push(entry) }
  @finder.add(tag, id)
  id
}

pub fn Store.replace_value(edit self, id: Id, take value: List<u8>) -> List<u8> {
  proved require @get(id) is not none
  claim (old self).get(id) is some(before)
    and @get(id) is some(after)
    and result == before.value
    and after.key == before.key
    and after.value == value
    and @has_changed(old self, id, after)

  @entries.at(id).replace_value(value)
}

// Removes an entry, and returns its value.
pub fn Store.remove(edit self, tag: Tag, id: Id) -> List<u8> {
  proved require @get(id) is some(entry) and tag == tag_of(entry.key)
  claim (old self).get(id) is some(entry) and result == entry.value
  claim @has_changed(old self, id, none)

  @finder.remove(tag, id)
  @free_ids.push(id)
  replace(edit @entries.at(id), Entry.new([], [])).into_value()
}
