// What writing an amount on a leaf, or rubbing the leaf out, does to the board.
import ./amount { Amount, Letter }
import ./board { Board }
import ./marks { Mark, has_same_blanks, keeps_numbers, keeps_others, keeps_settled }
import ./move { Outcome, Refusal }

pub spec fn touches_no_other(
  earlier: [Mark],
  later: [Mark],
  changed: Int,
  outcome: Outcome,
) -> Bool {
  :took_back(letter) = outcome else return has_same_blanks(earlier, later, changed)
  earlier.size == later.size and every leaf, mark in earlier {
    later[leaf] == if mark.mentions(letter) { Mark.blank } else { mark }
  }
}

// The amount is the side of a leaf in letters, as a plain number, and the equations show it.
pub spec fn is_fixed_at(board: Board, leaf: Int, amount: Amount) -> Bool {
  amount.is_number()
    and board.sides.get(leaf) == amount.number
    and board.marks.get(leaf) is some(:ink(inked))
    and not inked.is_number()
    and board.is_known(inked.minus(amount))
}

pub spec fn names_a_side(board: Board, leaf: Int, amount: Amount) -> Bool {
  board.marks.get(leaf) is some(:blank | :pencil(_))
    and any letter: Letter { amount == Amount.of(letter) and board.is_free(letter) }
}

pub fn erase(edit board: Board, leaf: Int) -> Outcome {
  claim board.sides == old board.sides and keeps_settled(old board.marks, board.marks)
  claim keeps_settled(board.marks, old board.marks)
  claim if succeeds { touches_no_other(old board.marks, board.marks, leaf, result) }
  claim if fails { identical(board, old board) }

  if board.settled(leaf) is not none { fail Refusal.already_settled }
  if board.marks[leaf] is :ink(amount) {
    letter = amount.as_letter() else fail Refusal.in_ink
    board.take_back(letter)
    return :took_back(letter)
  }

  board.rub_out(leaf)
  :rubbed_out
}

pub fn write(edit board: Board, leaf: Int, amount: Amount) -> Outcome {
  claim board.sides == old board.sides and board.plan == old board.plan
  claim keeps_settled(old board.marks, board.marks)
  claim keeps_numbers(old board.marks, board.marks, leaf)
  claim has_same_blanks(old board.marks, board.marks, leaf)
  claim if succeeds {
    result != :balanced_throughout and result is not :took_back(_) and not result.is_work()
  }

  claim if succeeds and old board.marks[leaf] is not :ink(_) {
    board.marks[leaf].amount() == amount
  }

  claim if fails { identical(board, old board) }
  claim if fails Refusal.contradicted { board.worth_of(amount) != board.sides[leaf] }
  claim if (old board).is_due(leaf, amount) and old board.marks[leaf] is not :ink(_) {
    succeeds and board.marks[leaf] == :pencil(amount)
  }

  claim if is_fixed_at(old board, leaf, amount) { succeeds and board.marks[leaf] == :ink(amount) }
  claim if succeeds and result is :settled_alone(_) {
    keeps_others(old board.marks, board.marks, leaf)
      and every letter: Letter { old board.marks[leaf] != :ink(Amount.of(letter)) }
  }

  claim if names_a_side(old board, leaf, amount) {
    succeeds
      and result is :named(_)
      and board.marks[leaf] == :ink(amount)
      and not amount.is_number()
  }

  is_inked = board.marks[leaf] is :ink(_)
  if not is_inked and amount.as_letter() is some(letter) and board.is_free(letter) {
    board.name(leaf, letter)
    return :named(letter)
  }

  if amount.is_number() and amount.number < 1 { fail Refusal.not_positive }
  if amount.letters().first_where(letter => board.is_free(letter)) is some(letter) {
    fail Refusal.unknown_letter(letter)
  }

  if board.marks[leaf] is :ink(inked) { return rewrite(edit board, leaf, copy inked, amount) }
  board.pencil_in(leaf, amount)
  if board.witness(leaf, amount) is some(seam) { return :inked(seam) }
  clash = board.plan.seams_around(leaf).first_where(seam => board.is_clashing(seam))
  if clash is some(seam) { :clashed(seam) } else { :penciled }
}

// Writing over ink says that the two amounts are equal, which is how a letter is solved. Writing 8
// over x + 3 makes x 5, and writing 13 − 2x over y gets rid of y. A number that can get rid of no
// letter still settles its own leaf.
fn rewrite(edit board: Board, leaf: Int, inked: Amount, amount: Amount) -> Outcome {
  proved require board.marks.get(leaf) == Mark.ink(inked)
  claim board.sides == old board.sides and board.plan == old board.plan
  claim keeps_settled(old board.marks, board.marks)
  claim keeps_numbers(old board.marks, board.marks, leaf)
  claim has_same_blanks(old board.marks, board.marks, leaf)
  claim if fails { identical(board, old board) }
  claim if fails Refusal.contradicted { board.worth_of(amount) != board.sides[leaf] }
  claim if is_fixed_at(old board, leaf, amount) { succeeds }
  claim if succeeds {
    board.marks[leaf] == :ink(amount)
      and (result is :replaced(_, _)
        or (result is :settled_alone(_) and keeps_others(old board.marks, board.marks, leaf)))
  }

  // A number on a letter's own leaf always gets rid of that letter.
  claim if succeeds and result is :settled_alone(_) {
    every letter: Letter { inked != Amount.of(letter) }
  }

  // An entry that gets rid of a letter is never called no simpler.
  claim if fails Refusal.no_simpler {
    every letter: Letter { inked.count(letter) == 0 or amount.count(letter) != 0 }
  }

  statement = inked.minus(amount)
  if not board.is_known(statement) {
    fail if board.is_ruled_out(statement) { Refusal.contradicted } else { Refusal.not_yet_shown }
  }

  dropped = inked.letters().filter(letter => amount.count(letter) == 0)
  if dropped.is_empty() { fail Refusal.no_simpler }
  var refusal = Refusal.needs_fractions
  for letter in dropped {
    by = inked.letter_when(letter, amount) else continue
    if stays_modest(board, letter, by) {
      if not board.substitute(letter, by) { panic("a share of what's known is known too") }
      return :replaced(letter, by)
    }

    refusal = :grows_too_large
  }

  if not amount.is_number() { fail refusal }
  board.settle(leaf, amount.number)
  :settled_alone(amount.number)
}

// A true but outlandish substitution could make the amounts too large to read or to work with.
fn stays_modest(board: Board, letter: Letter, by: Amount) -> Bool {
  by.is_number()
    or board.marks.all(mark => (mark.amount() else Amount {}).replacing(letter, by).is_modest())
}
