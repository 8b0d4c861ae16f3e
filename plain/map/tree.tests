fn numbered(number: Int) -> Entry { Entry.new("{number}".bytes, []) }

fn depth(tree: Tree) -> Int {
  node = tree else return 0
  1 + max(depth(node.left), depth(node.right))
}

// A step's number picks a position.
type Step = insert(u8) | overwrite(u8) | remove(u8)

test "a tree behaves like a list" (start: u8, steps: List<Step>) {
  var tree: Tree = none, model = List.filled_by(start / 8, numbered)
  for at, entry in model { insert(edit tree, at, entry) }

  for number, step in steps {
    entry = numbered(100 + number)
    match step {
      :insert(pick) => {
        at = pick % (model.size + 1)
        insert(edit tree, at, entry)
        model.insert(at, entry)
      }
      :overwrite(pick) => if not model.is_empty() {
        at = pick % model.size
        expect overwrite(edit tree, at, entry) == replace(edit model[at], entry)
      }
      :remove(pick) => if not model.is_empty() {
        at = pick % model.size
        expect remove(edit tree, at) == model.remove(at)
      }
    }
  }

  expect count(tree) == model.size
  var running = zero
  for at, entry in model {
    running = running.plus(entry.hash)
    expect entry_at(tree, at) == entry and sum_before(tree, at + 1) == running
  }
}

type Place = front | middle | back

test "a tree stays shallow when every edit is in the same place" {
  place = each(Place.all)
  var tree: Tree = none
  for size in 0..4095 { insert(edit tree, position(place, size), numbered(size)) }
  expect depth(tree) <= 28

  while count(tree) > 63 { _ = remove(edit tree, position(place, count(tree) - 1)) }
  expect depth(tree) <= 14
}

fn position(place: Place, last: Int) -> Int {
  match place {
    :front => 0
    :middle => last / 2
    :back => last
  }
}
