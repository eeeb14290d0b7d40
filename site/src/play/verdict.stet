// How a finished panel measures, and how well it was solved.
import ../puzzles/grade { letters_in_words }
import ../rules/board { Board }
import ../rules/game { Game }
import ./job { Job }

// The panel's width and height, once the leaves along its top and its left edge are settled.
pub fn measurements(board: Board) -> (Int, Int)? {
  var width = 0, height = 0
  for leaf, lines in board.plan.leaves {
    if lines.top == 0 { width += try board.settled(leaf) }
    if lines.left == 0 { height += try board.settled(leaf) }
  }

  (width, height)
}

pub data Score { letters: Int, needed: Int, hints: Int }

pub fn Score.of(job: Job, game: Game, hints: Int) -> Score {
  Score { letters: game.letters_named, needed: job.grade.letters, hints }
}

pub fn Score.title(self) -> Str {
  if @hints == 0 and @letters <= @needed { "Flawlessly gilded" } else { "Gilded" }
}

pub fn Score.summary(self) -> Text {
  hints = if @hints == 0 { "no hints" } else { @hints.with_noun("hint", "hints") }
  "You used {letters_in_words(@letters)} and {hints}. {@comparison()}"
}

fn Score.comparison(self) -> Text {
  if @letters > @needed { return "It can be done with {letters_in_words(@needed)}." }
  if @letters < @needed {
    return "Seam by seam it takes {letters_in_words(@needed)}, but your pencil found a shorter way."
  }

  if @needed == 0 {
    "No letter was needed."
  } else {
    "Seam by seam, it can't be done with fewer letters."
  }
}
