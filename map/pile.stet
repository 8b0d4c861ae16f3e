// A list that grows a chunk at a time. Unlike a List, it never has half of its room unused, and
// never stops to move all its items.

const chunk_size = 1024

pub type Pile<T: Owned> { chunks: List<List<T>> = [], pub readonly size: Size = 0 }
  claim @chunks.size == (@size + chunk_size - 1) / chunk_size
  claim every at, chunk in @chunks { chunk.size == min(chunk_size, @size - at * chunk_size) }

pub fn Pile.new() -> Pile<T> {
  claim result.size == 0

  Pile {}
}

pub fn Pile.at(self, position: Size) -> edit T {
  require position < @size

  edit chunk = @chunks.get(position / chunk_size) else panic("a pile has all its chunks")
  chunk.get(position % chunk_size) else panic("only the last chunk has room")
}

pub inline fn Pile.prefetch(self, position: Size) {
  require position < @size

  @chunks[position / chunk_size].prefetch(position % chunk_size)
}

pub inline fn Pile.push(edit self, take item: T) {
  claim @size == old @size + 1 and identical(@at(old @size), item)
  claim every position in 0..old @size { identical(@at(position), (old self).at(position)) }

  if @size % chunk_size == 0 { add_chunk(edit @chunks) }
  @chunks[@size / chunk_size].push(item)
  @size += 1
}

// The first chunk starts small, since many piles stay that way.
fn add_chunk<T: Owned>(edit chunks: List<List<T>>) {
  var chunk = List<T>()
  if not chunks.is_empty() { chunk.reserve_exact(chunk_size) }
  chunks.push(chunk)
}

pub inline fn Pile.pop(edit self) -> T? {
  claim @size == max(old @size - 1, 0)
  claim if result is some(item) {
    old @size > 0 and identical(item, (old self).at(@size))
  } else {
    old @size == 0
  }

  claim every position in 0..@size { identical(@at(position), (old self).at(position)) }

  edit chunk = try @chunks.last()
  item = chunk.pop()
  if chunk.is_empty() { _ = @chunks.pop() }
  @size -= 1
  item
}
