test "a pile keeps its items as it grows and shrinks across chunks" {
  size = each(0, 1, chunk_size, chunk_size + 1, 2 * chunk_size + 5)
  var pile = Pile<Int>.new()
  for number in 0..size { pile.push(number) }
  for number in 0..size { expect pile.at(number) == number }
  for number in reverse 0..size { expect pile.pop() == number }
  expect pile.pop() is none and pile.size == 0
}
