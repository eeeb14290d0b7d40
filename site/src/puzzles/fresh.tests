import ../rules/board { Board }
import ../rules/solver { solved }

test "a fresh puzzle has one or two sides given, and can be solved" {
  set_time_limit(120s)
  grade = Grade.all[each(0..4)]
  for seed in [-1, 0, 1, 2, 3, 4, 5, Int.max_value()] {
    puzzle = fresh_puzzle(grade, seed)
    expect 1 <= puzzle.givens.size <= 2
    expect puzzle.panel.answer().all(side => side <= 150)
    expect solved(Board(puzzle.panel, puzzle.givens)).is_finished()
  }
}

test "a seed always gives the same puzzle, and other seeds give others" {
  expect fresh_puzzle(:gilder, 7) == fresh_puzzle(:gilder, 7)
  expect Set.of(indexes(10).map(seed => fresh_puzzle(:gilder, seed).panel.answer().sorted())).size
    >= 6
}
