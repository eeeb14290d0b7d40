// The solver plays by the same rules as the player, and uses as few letters as it can.
import ./amount { Amount, Letter }
import ./board { Board }
import ./grading { ways_to_name }
import ./marks { forced_by }

pub type Step =
  | carry(leaf: Int, seam: Int, amount: Amount)
  | name(leaf: Int, letter: Letter)
  | solve(leaf: Int, letter: Letter, value: Int)
  | take_back(leaf: Int, letter: Letter)

// Whatever the step would have written on its leaf is that leaf's true side.
spec fn is_true(step: Step?, board: Board) -> Bool {
  match step {
    some(:carry(leaf, _, amount)) => board.sides.get(leaf) == board.worth_of(amount)
    some(:solve(leaf, _, value)) => board.sides.get(leaf) == value
    else => true
  }
}

// A good thing to do next, unless the board is finished.
pub fn next_step(board: Board) -> Step? {
  claim is_true(result, board)

  if letter_to_solve(board) is some(step) { return step }
  step = amount_to_carry(board) else return letter_to_name(board)
  if step is :carry(_, _, amount) and not amount.is_modest() {
    // The player's substitutions have made the amounts too large to be written.
    letter = try Letter.all.max_by(letter => amount.count(letter).abs())
    return :take_back(try board.home_of(letter), letter)
  }

  step
}

// The board as it stands when the solver has done.
pub fn solved(take board: Board) -> Board {
  claim result.sides == old board.sides

  while next_step(board) is some(step) { take_step(edit board, step) }
  board
}

pub fn take_step(edit board: Board, step: Step) {
  claim board.sides == old board.sides

  match step {
    :carry(leaf, _, amount) => board.pencil_in(leaf, amount)
    // allow(slow-guard): Checking that the letter is free takes one look at each leaf.
    :name(leaf, letter) => board.name(leaf, letter)
    :solve(_, letter, value) => _ = board.substitute(letter, Amount { number: value })
    :take_back(_, letter) => board.take_back(letter)
  }

  board.ink_in()
}

fn letter_to_solve(board: Board) -> Step? {
  claim is_true(result, board)

  for letter in Letter.all {
    if step_to_solve(board, letter) is some(step) { return step }
  }

  none
}

pub fn step_to_solve(board: Board, letter: Letter) -> Step? {
  claim is_true(result, board)

  value = try board.value_of(letter)
  :solve(try board.home_of(letter), letter, value)
}

// Of the leaves that a seam gives, this takes the one with the smallest amount to write.
pub fn amount_to_carry(board: Board) -> Step? {
  claim is_true(result, board)

  var best: Step? = none, least = Int.max_value()
  for at, seam in board.plan.seams {
    leaf =
      (seam.before + seam.after).first_where(leaf => board.marks[leaf] is not :ink(_)) else continue
    if forced_by(seam, board.marks, leaf) is some(amount) and amount.bulk() < least {
      (best, least) = (:carry(leaf, at, amount), amount.bulk())
    }
  }

  best
}

// How heavy the sums get if these leaves are named. One choice can lead to 3x + 2 where another
// that takes as few letters leads to 131x − 2821.
fn effort(take board: Board, leaves: [Int]) -> Int {
  free = board.free_letters()

  for at, leaf in leaves { take_step(edit board, :name(leaf, free[at])) }
  var total = 0
  while amount_to_carry(board) is some(step) {
    if step is :carry(_, _, amount) { total += amount.bulk() }
    take_step(edit board, step)
  }

  total
}

fn letter_to_name(board: Board) -> Step? {
  ways = ways_to_name(board.plan, board.marks.map(mark => mark is :ink(_)))
  free = board.free_letters()
  if ways[0].size <= free.size {
    easiest = try ways.min_by(leaves => effort(copy board, leaves))
    return :name(try easiest.first(), free[0])
  }

  // The player has spent so many letters that those that are left won't reach every leaf.
  letter = try Letter.all.last_where(letter => not board.is_free(letter))
  :take_back(try board.home_of(letter), letter)
}
