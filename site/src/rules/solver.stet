// The solver plays by the same rules as the player, and uses as few letters as it can.
import ./algebra { solve_for }
import ./amount { Amount, Letter }
import ./board { Board }
import ./grading { leaves_to_name }
import ./marks { forced_by }

pub type Step =
  | carry(leaf: Int, seam: Int, amount: Amount)
  | name(leaf: Int, letter: Letter)
  | solve(leaf: Int, letter: Letter, value: Int)
  | take_back(leaf: Int, letter: Letter)

// A good thing to do next, unless the board is finished.
pub fn next_step(board: Board) -> Step? {
  if letter_to_solve(board) is some(step) { return step }
  if amount_to_carry(board) is some(step) { return step }
  letter_to_name(board)
}

// The board as it stands when the solver has done.
pub fn solved(take board: Board) -> Board {
  claim result.sides == old board.sides

  while next_step(board) is some(step) {
    match step {
      :carry(leaf, _, amount) => board.pencil_in(leaf, amount)
      // allow(slow-guard): Checking that the letter is free takes one look at each leaf.
      :name(leaf, letter) => board.name(leaf, letter)
      :solve(_, letter, value) => _ = board.substitute(letter, Amount { number: value })
      :take_back(_, letter) => board.take_back(letter)
    }

    board.ink_in()
  }

  board
}

fn letter_to_solve(board: Board) -> Step? {
  equations = board.differences()
  for letter in Letter.all {
    if solve_for(equations, letter) is some(value) and board.home_of(letter) is some(leaf) {
      return :solve(leaf, letter, value)
    }
  }

  none
}

// The shortest seam is the easiest to add up.
pub fn amount_to_carry(board: Board) -> Step? {
  var best: Step? = none, shortest = Int.max_value()
  for at, seam in board.plan.seams {
    leaves = seam.before + seam.after
    leaf = leaves.first_where(leaf => board.marks[leaf] is not :ink(_)) else continue
    if leaves.size < shortest and forced_by(seam, board.marks, leaf) is some(amount) {
      (best, shortest) = (:carry(leaf, at, amount), leaves.size)
    }
  }

  best
}

fn letter_to_name(board: Board) -> Step? {
  leaves = leaves_to_name(board.plan, board.marks.map(mark => mark is :ink(_)))
  free = board.free_letters()
  if leaves.size <= free.size { return :name(try leaves.first(), free[0]) }

  // The player has spent so many letters that those that are left won't reach every leaf.
  letter = try Letter.all.last_where(letter => not board.is_free(letter))
  :take_back(try board.home_of(letter), letter)
}
