import ../puzzles/book { patterns }
import ../puzzles/fresh { fresh_puzzle }
import ../puzzles/grade { Grade }
import ../rules/game { Game, Puzzle }
import ../rules/solver { next_step }

fn played_by_hints(puzzle: Puzzle) -> Game {
  var game = Game(puzzle)
  while next_step(game.board) is some(step) { _ = game.play(move_for(step)) }
  game
}

test "the hints finish each panel in the book with just as many letters as its grade says" {
  for pattern in patterns {
    game = played_by_hints(pattern.puzzle)
    expect game.board.is_finished() and game.letters_named == pattern.grade.letters
  }
}

test "the same goes for fresh panels" {
  set_time_limit(120s)
  for seed in 100..160 {
    grade = Grade.all[seed % 4]
    game = played_by_hints(fresh_puzzle(grade, seed))
    expect game.board.is_finished() and game.letters_named == grade.letters
  }
}
