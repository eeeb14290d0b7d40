import ../puzzles/assortment { grade_of, puzzle_of }
import ../puzzles/book { patterns }
import ../rules/game { Game, Puzzle }
import ../rules/samples { leaf_of }

fn played_by_hints(puzzle: Puzzle) -> Game {
  var game = Game(puzzle)
  while next_hint(game) is some(hint) { _ = game.play(hint.move()) }
  game
}

test "the hints finish each panel in the book with just as many letters as its grade says" {
  for pattern in patterns {
    game = played_by_hints(pattern.puzzle)
    expect game.board.is_finished() and game.letters_named == pattern.grade.letters
  }
}

test "the same goes for fresh panels" {
  set_time_limit(120s)
  for seed in 100..160 {
    game = played_by_hints(puzzle_of(seed))
    expect game.board.is_finished() and game.letters_named == grade_of(seed).letters
  }
}

test "the hints rub a letter out, where the next amount would be too large to write" {
  puzzle = patterns[12].puzzle
  entries: List<(Int, Text)> = [
    (31, "x"), (19, "y"), (24, "w"), (14, "y-5"), (3, "z"), (11, "y-z-5"), (39, "x+y-2z-5"),
    (20, "x+z+5-y"), (31, "527w-524y-2z-2655"),
  ]
  moves = entries.map(((side, entry)) => Move.write(leaf_of(puzzle.panel, side), entry))
  var game = Game.after(puzzle, moves)
  var said = List<Text>()
  while next_hint(game) is some(hint) {
    said.push(hint.advice(game.board))
    _ = game.play(hint.move())
  }

  expect said.has("The amounts have grown too large to write. Rub out w, and go on from there.")
  expect game.board.is_finished()
}
