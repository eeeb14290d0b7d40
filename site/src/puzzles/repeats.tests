import ./book { patterns }
import ./fresh { fresh_puzzle }

// If a panel is added to the book, this fails with the list that repeats.stet should then have.
test "the originals are just the fresh panels whose sides haven't been met before" {
  set_time_limit(120s)
  grade = Grade.all[each(0..4)]
  var met = patterns.map(it => it.puzzle.panel.answer().sorted()), found = List<Int>()
  for number in 1..=200 {
    sides = fresh_puzzle(grade, number).panel.answer().sorted()
    if not met.has(sides) { found.push(number) }
    met.push(sides)
  }

  expect originals[Int(grade)] == found
}
