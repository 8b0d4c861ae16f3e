// A list that grows a chunk at a time. Unlike a List, it never has half of its room unused, and
// never stops to move all its items.

const chunk_size = 1024

pub type Pile<T: Owned> { chunks: List<List<T>> = [], pub readonly size: Size = 0 }

pub fn Pile.new() -> Pile<T> { Pile {} }

pub spec fn Pile.is_sound(self) -> Bool {
  @chunks.size == @size.ceil_div(chunk_size)
    and every at, chunk in @chunks { chunk.size == min(chunk_size, @size - at * chunk_size) }
}

pub fn Pile.at(self, position: Size) -> edit T {
  @chunks[position / chunk_size][position % chunk_size]
}

pub inline fn Pile.prefetch(self, position: Size) {
  @chunks[position / chunk_size].prefetch(position % chunk_size)
}

pub inline fn Pile.push(edit self, take item: T) {
  if @size % chunk_size == 0 { @add_chunk() }
  @chunks[@size / chunk_size].push(item)
  @size += 1
}

// The first chunk starts small, since many piles stay that way.
fn Pile.add_chunk(edit self) {
  var chunk = List<T>()
  if @size > 0 { chunk.reserve_exact(chunk_size) }
  @chunks.push(chunk)
}

pub inline fn Pile.pop(edit self) -> T? {
  edit chunk = try @chunks.last()
  item = chunk.pop()
  if chunk.is_empty() { _ = @chunks.pop() }
  @size -= 1
  item
}
