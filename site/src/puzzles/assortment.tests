// The puzzles that tests of the rules and the sketch are run over.
import ../rules/game { Puzzle }
import ./book { patterns }
import ./fresh { fresh_puzzle }
import ./grade { Grade }

// The seeds take each grade in turn.
pub fn grade_of(seed: Int) -> Grade { Grade.all[seed % Grade.all.size] }

pub fn puzzle_of(seed: Int) -> Puzzle { fresh_puzzle(grade_of(seed), seed) }

// The whole book, and then this many fresh puzzles.
pub fn book_and_fresh(count: Size) -> List<Puzzle> {
  patterns.map(it => it.puzzle) + List.filled_by(count, seed => puzzle_of(seed))
}
