// Settles a whole answer that's been penciled in.
import ./board { Board }
import ./marks { is_settled }
import ./plan { indexes }
import ./solver { solved }

// Only the answer balances every seam, so a player who has penciled it in has solved the panel,
// even if no seam can confirm any one mark.
pub fn is_right_in_pencil(board: Board) -> Bool {
  not board.is_finished()
    and board.marks.all(mark => mark.amount() is some(amount) and amount.is_number())
    and not indexes(board.plan.seams.size).any(seam => board.is_clashing(seam))
}

// The same numbers in ink. The solver finds them afresh from the givens, so that they needn't be
// taken on trust.
pub fn confirmed(penciled: Board, start: Board) -> Board {
  proved require penciled.sides == start.sides
  claim result.sides == start.sides
  claim every leaf, mark in result.marks {
    is_settled(mark) and mark.amount() == penciled.marks[leaf].amount()
  }

  answer = solved(start)
  for leaf, mark in answer.marks {
    if answer.settled(leaf) is none or mark.amount() != penciled.marks[leaf].amount() {
      panic("the solver didn't reach the answer that was penciled in")
    }
  }

  answer
}
