import ../rules/board { Board }
import ../rules/solver { solved }

test "the book has five panels of each grade, in order" {
  expect patterns.map(it => it.grade) == Grade.all.flat_map(grade => List.filled(5, grade))
}

test "every panel in the book is different, and can be solved from its one or two givens" {
  expect Set.of(patterns.map(it => it.puzzle.panel.sides.sorted())).size == patterns.size
  for Pattern { puzzle, .. } in patterns {
    expect 1 <= puzzle.givens.size <= 2
    expect solved(Board(puzzle.panel, puzzle.givens)).is_finished()
  }
}
