// Holds a map's entries, each under an id that stays the same until it's removed.

import ./entry { Entry }
import ./finder { Finder, Tag, tag_of }
import ./pile { Pile }

pub type Id = Size

pub type Store {
  entries: Pile<Entry> = Pile.new(),
  free_ids: Pile<Id> = Pile.new(),  // Their entries are empty, and are used again first.
  finder: Finder = Finder.new(),
}

// It has the entries of just these ids.
pub spec fn Store.has_only(self, ids: [Id]) -> Bool {
  @entries.is_sound()
    and @free_ids.is_sound()
    and (ids + range_list(0, @free_ids.size).map(at => @free_ids.at(at))).sorted()
      == range_list(0, @entries.size)
    and @finder.stands_for(ids.map(id => (tag_of(@at(id).key), id)))
}

pub fn Store.new() -> Store { Store {} }

pub inline fn Store.at(self, id: Id) -> read Entry { @entries.at(id) }

// Returns a key's entry. It can miss one, unless `finds_all` is true.
pub simd fn Store.find(self, key: [u8]) -> read Entry? {
  from self

  @at(try @finder.find(tag_of(key), id => @at(id).key == key))
}

pub fn Store.finds_all(self) -> Bool { @finder.is_complete() }

// Returns the tag that adding or removing a key takes, and starts to fetch what that will need.
pub inline fn Store.prepare(self, key: [u8]) -> Tag {
  tag = tag_of(key)
  @finder.prefetch(tag)
  tag
}

// Starts to fetch the entry that a tag probably stands for, if there is one.
pub inline fn Store.prefetch(self, tag: Tag) {
  if @finder.find(tag, _ => true) is some(id) { @entries.prefetch(id) }
}

pub inline fn Store.add(edit self, tag: Tag, take entry: Entry) -> Id {
  id = @free_ids.pop() else @entries.size
  if id < @entries.size { @entries.at(id) = entry } else { @entries.push(entry) }
  @finder.add(tag, id)
  id
}

pub fn Store.replace_value(edit self, id: Id, take value: List<u8>) -> List<u8> {
  @entries.at(id).replace_value(value)
}

// Removes an entry, and returns its value.
pub fn Store.remove(edit self, tag: Tag, id: Id) -> List<u8> {
  @finder.remove(tag, id)
  @free_ids.push(id)
  replace(edit @entries.at(id), Entry.new([], [])).into_value()
}
