// What the page suggests when there's no move to report.
import ../rules/amount { Letter }
import ../rules/board { Board }
import ../rules/lines { equations }
import ../rules/marks { forced_by }
import ../rules/solver { amount_to_carry }
import ./wording { equation_text, seam_question }

pub fn guidance(board: Board, selected: Int?) -> Text {
  leaf = selected else return opening(board)
  match board.marks[leaf] {
    :ink(amount) if amount.is_number() =>
      "This leaf is {amount.number} on every side, whatever the sketch suggests."
    :ink(amount) if amount.as_letter() is some(letter) => about_letter(board, letter)
    :ink(_) => "This leaf will settle once its letters are known."
    _ if telling_seam(board, leaf) is some(seam) => "The two sides of a seam have equal totals, so here you need {seam_question(board, seam, leaf)}."
    _ if not solvable_letters(board).is_empty() =>
      "No seam gives this leaf yet, but you have enough to solve a letter."
    _ if can_carry(board) => "No seam gives this leaf yet. Look for a seam that has just one blank."
    _ if board.free_letters().first() is some(letter) => "No seam has just one blank, so it's time to name a side. Write {letter.name} here, or on a likelier leaf."
    else =>
      "All four letters are in use, and no seam has just one blank. Solve a letter, or rub one out."
  }
}

fn opening(board: Board) -> Text {
  if solvable_letters(board).first() is some(letter) {
    "You have enough to find {letter.name}. Work it out, and write its value on its leaf."
  } else if can_carry(board) {
    "Every leaf is really a square, so the two sides of a seam have equal totals. Pick a leaf beside the gold, and find its side."
  } else {
    "No seam has just one blank. Pick a leaf that might unlock one, and name its side with a letter."
  }
}

fn can_carry(board: Board) -> Bool { amount_to_carry(board) is not none }

// A seam on which this leaf is the only one that's not in ink, or else one that it unbalances.
pub fn telling_seam(board: Board, leaf: Int) -> Int? {
  if board.marks[leaf] is :ink(_) { return none }
  around = board.plan.seams_around(leaf)
  forcing = around.filter(seam => forced_by(board.plan.seams[seam], board.marks, leaf) is not none)
  if forcing.is_empty() { return around.first_where(seam => board.is_clashing(seam)) }
  forcing.min_by(seam => board.plan.seams[seam].before.size + board.plan.seams[seam].after.size)
}

// The letters whose values the equations have fixed.
pub fn solvable_letters(board: Board) -> List<Letter> {
  Letter.all.filter(letter => board.value_of(letter) is not none)
}

fn about_letter(board: Board, letter: Letter) -> Text {
  if not solvable_letters(board).has(letter) {
    "Carry {letter.name} along the seams, until they give enough equations to fix it."
  } else if equations(board) is [only] {
    "Solve {equation_text(only)}, and write the value of {letter.name} on this leaf."
  } else {
    "The equations are enough to fix {letter.name}. Work it out, and write its value on this leaf."
  }
}
