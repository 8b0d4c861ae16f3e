// Changes that are saved and read back as README.md recommends, or in the old way.

import bytes
import codec
import rangemap { Changes, Role }
import ./helpers { Model, WordPairs, map_of, model_of }
import ./pair { Pair }
import ./sync_helpers { apple, laptop, model_with, phone, put, removal }

fn changes_from(models: [Model; 2], role: Role) -> Changes {
  var pair = Pair(models, role)
  pair.finish()
  copy pair.sync(0).changes() else panic("the sync has finished")
}

fn phone_changes(role: Role) -> Changes {
  mine = model_with([("apple", "red"), ("fig", "purple"), ("fog", "grey")])
  changes_from([mine, model_with([("apple", "green"), ("fog", "grey")])], role)
}

// They have to read back, but not with any one byte altered or added, or if they're cut short.
fn check_saved(changes: Changes) {
  saved = changes.to_checked_bytes()
  expect Changes.from_checked_bytes(saved) == changes
  for at in 0..=saved.size {
    for byte in u8(0)..=255 {
      expect Changes.from_checked_bytes(concat([saved[..at], [byte], saved[at..]])) is none
      if at < saved.size and byte != saved[at] {
        expect Changes.from_checked_bytes(concat([saved[..at], [byte], saved[at + 1..]])) is none
      }
    }

    if at < saved.size { expect Changes.from_checked_bytes(saved[..at]) is none }
  }
}

test "a follower's saved changes read back, unless they're damaged" {
  changes = phone_changes(:follow)
  expect changes.list == [put("apple", "green"), removal("fig")] and not changes.is_merge
  check_saved(changes)
}

test "so do a merge's, which are still a merge's" {
  changes = changes_from([Model(), model_with([("apple", "red"), ("fig", "")])], :merge)
  expect changes.list == [put("apple", "red"), put("fig", "")]
  expect Changes.from_checked_bytes(changes.to_checked_bytes())?.is_merge == true
  check_saved(changes)
}

test "so does an empty list" {
  changes = phone_changes(each(Role.lead, Role.merge))
  expect changes.list.is_empty()
  check_saved(changes)
}

// They're the phone's from a merge with the laptop, and its map has overtaken one of them since.
fn check_applied_later(changes: Changes) {
  var map = map_of(phone())
  map.put("kiwi", "b")
  changes.apply_to(edit map)
  expect map.get("kiwi") == "b".bytes and map.get("pear") == "green".bytes
}

test "changes that were saved as checked bytes can be applied once their sync has gone" {
  saved = changes_from([phone(), laptop()], :merge).to_checked_bytes()
  check_applied_later(try Changes.from_checked_bytes(saved))
}

test "changes that were saved in the old way, by bytes.encode, can still be applied later" {
  saved = bytes.encode(changes_from([phone(), laptop()], :merge))
  check_applied_later(try bytes.try_decode<Changes>(saved))
}

const encoded = "82ea457a5400a202949179a045677265656e456170706c65e043666967"

test "changes that were saved by bytes.encode still read back by bytes.try_decode" {
  saved = try codec.from_hex(encoded)
  expect bytes.try_decode<Changes>(saved) == phone_changes(:follow)
  expect Changes.from_checked_bytes(saved) is none
}

// If this fails, changes that callers have saved won't read back.
test "checked bytes are the start of a SHA-256, and then what bytes.encode gives" {
  expect codec.hex(phone_changes(:follow).to_checked_bytes()) == "ceb9b055604cf193" + encoded
}

test "a merge's checked bytes and a leader's haven't changed either" {
  (role, saved) = each(
    (Role.merge, "2797678bfe49b05882ea457a5401a202949179a043726564456170706c654043666967"),
    (Role.lead, "3ab31ad5d98ce45882ea457a540060"),
  )

  changes = changes_from([Model(), model_with([("apple", "red"), ("fig", "")])], role)
  expect codec.hex(changes.to_checked_bytes()) == saved
  expect Changes.from_checked_bytes(try codec.from_hex(saved)) == changes
}

test "a follower's saved changes overwrite what a later sync has brought" {
  saved = changes_from([Model(), apple("red")], :follow).to_checked_bytes()
  var map = map_of(Model())
  changes_from([Model(), apple("yellow")], :follow).apply_to(edit map)
  expect map.get("apple") == "yellow".bytes

  (try Changes.from_checked_bytes(saved)).apply_to(edit map)
  expect map.get("apple") == "red".bytes
}

// A save that's torn has the start of one copy and the end of an older one.
type Damage = flipped(u8) | replaced(u8, List<u8>) | torn

fn Damage.done_at(self, at: Size, saved: [u8], older: [u8]) -> List<u8> {
  (start, rest) = (saved[..at], saved[at..])
  match self {
    :flipped(bits) =>
      concat([start, rest.first_items(1).map(byte => byte ^ bits), rest[min(1, rest.size)..]])
    :replaced(count, others) => concat([start, others, rest[min(count, rest.size)..]])
    :torn => concat([start, older[min(start.size, older.size)..]])
  }
}

test "saved changes, final or so far, read back as they were or not at all, whatever the damage" (
  first: WordPairs,
  second: WordPairs,
  role: Role,
  damages: List<(Size, Damage)>,
) {
  var pair = Pair([model_of(first), model_of(second)], role, (40, 40)), older = List<u8>()
  while not pair.is_over {
    pair.step()
    changes = pair.sync(0).changes() else pair.so_far(0)
    saved = changes.to_checked_bytes()
    if saved == older { continue }
    expect Changes.from_checked_bytes(saved) == changes

    var damaged = copy saved
    for (at, damage) in damages {
      damaged = damage.done_at(at % (damaged.size + 1), damaged, older)
      expect damaged == saved or damaged == older or Changes.from_checked_bytes(damaged) is none
    }

    older = saved
  }
}
