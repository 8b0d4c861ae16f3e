fn finds(finder: Finder, tag: Tag, id: Size) -> Bool {
  finder.find(tag, other => other == id) == id
}

test "every key of an ordinary set is found, until it's removed" {
  tags = List.filled_by(20_000, number => tag_of("/home/alice/photos/{number}.jpg"))
  var finder = Finder.new()
  for id, tag in tags { finder.add(tag, id) }
  expect finder.is_complete()

  for id in 0..tags.size by 2 { finder.remove(tags[id], id) }
  for id, tag in tags { expect finds(finder, tag, id) == (id % 2 == 1) }
}

test "ids whose tags collide are left out, until those are removed" {
  tag: Tag = each(1, 0x1234_1234, 0xffff_0000)
  var finder = Finder.new()
  for id in 0..100 { finder.add(tag, id) }
  expect not finder.is_complete()
  for id in 0..100 {
    if not finds(finder, tag, id) { finder.remove(tag, id) }
  }

  expect finder.is_complete()
}

test "an id that's too large for a bucket is left out" {
  var finder = Finder.new()
  finder.add(7, 1 << 32)
  expect not finder.is_complete() and finder.find(7, _ => true) is none
  finder.remove(7, 1 << 32)
  expect finder.is_complete()
}

type FewTags = Int where 0 <= it < 6
type Step = add(FewTags) | remove(u8)

test "an id is found unless it's counted as left out" (steps: List<Step>) {
  var finder = Finder.new(), model = List<(Tag, Size)>()
  for id, step in steps {
    match step {
      :add(number) => for twin in 0..4 {
        finder.add(tag_of([u8(number)]), 4 * id + twin)
        model.push((tag_of([u8(number)]), 4 * id + twin))
      }
      :remove(pick) => if not model.is_empty() {
        (tag, removed) = model.remove(pick % model.size)
        finder.remove(tag, removed)
        expect not finds(finder, tag, removed)
      }
    }
  }

  expect finder.left_out == model.count(((tag, id)) => not finds(finder, tag, id))
  seated =
    List.filled_by(finder.buckets.size, at => finder.buckets.at(at).tags.count(tag => tag != 0))
  expect finder.count == model.size
  expect seated.sum() == finder.count - finder.left_out
}

test "a tag depends on every byte of a key, and on its size" {
  key = List.filled(each(0..50), u8(0))
  expect tag_of(key) != tag_of(key + [0])
  for at in 0..key.size {
    var changed = copy key
    changed[at] = 1
    expect tag_of(changed) != tag_of(key)
  }
}

test "each form of a tag gives the other" (tag: Tag) {
  expect other_form(other_form(tag)) == tag and (other_form(tag) == 0) == (tag == 0)
}
