import ../rules/amount { Letter }
import ../rules/board { Board }
import ../rules/solver { next_step, solved, take_step }

test "the book has five panels of each grade, in order" {
  expect patterns.map(it => it.grade) == Grade.all.flat_map(grade => List.filled(5, grade))
}

test "every panel in the book is different, and can be solved from its one or two givens" {
  expect Set.of(patterns.map(it => it.puzzle.panel.answer().sorted())).size == patterns.size
  for Pattern { puzzle, .. } in patterns {
    expect 1 <= puzzle.givens.size <= 2
    expect solved(Board(puzzle.panel, puzzle.givens)).is_finished()
  }
}

test "the solver never has to write a large multiple of a letter on a panel in the book" {
  for Pattern { puzzle, .. } in patterns {
    var board = Board(puzzle.panel, puzzle.givens)
    while next_step(board) is some(step) {
      if step is :carry(_, _, amount) {
        expect Letter.all.all(letter => amount.count(letter).abs() <= 40)
          and amount.number.abs() <= 250
      }

      take_step(edit board, step)
    }
  }
}
