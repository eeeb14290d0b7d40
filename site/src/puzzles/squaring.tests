import random

test "networks of ten wires give just the two perfect rectangles of nine squares" {
  var rng = random.new(1), found = Set<List<Int>>()
  for _ in 0..50 {
    for panel in panels_of(Network.random(edit rng, 10), 99) { found.add(panel.answer().sorted()) }
  }

  expect found.size == 2
  expect found.has([1, 4, 7, 8, 9, 10, 14, 15, 18]) and found.has([2, 5, 7, 9, 16, 25, 28, 33, 36])
}
