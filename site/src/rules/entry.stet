// Takes what the player has typed on a leaf, decides what it means, and follows it through.
import ./amount { Amount }
import ./board { Board }
import ./confirming { confirmed, is_right_in_pencil }
import ./marks { is_settled, stays_in_reach }
import ./move { Move, Outcome, Refusal }
import ./notation { parse_entry }
import ./writing { write }

// Writes an entry, and inks all that follows from it. `start` is the board with just its givens.
pub fn enter(edit board: Board, leaf: Int, entry: Str, start: Board) -> Outcome {
  proved require board.sides == start.sides
  claim if succeeds { not result.is_work() }

  if board.settled(leaf) is not none { fail Refusal.already_settled }
  (target, amount) = read(board, leaf, entry)
  outcome = write(edit board, target, amount)
  board.ink_in()
  proof stays_in_reach(board.plan.seams, old board.marks, board.marks, target)
  if not is_right_in_pencil(board) { return outcome }
  board = confirmed(board, start)
  :balanced_throughout
}

// The leaf that an entry is meant for, and its amount. "x = 6" is meant for the leaf called x.
fn read(board: Board, leaf: Int, entry: Str) -> (Int, Amount) {
  claim if parse_entry(entry) returns (none, amount) { succeeds and result == (leaf, amount) }

  claim if parse_entry(entry) returns (some(letter), amount) {
    succeeds == board.marks.has(:ink(Amount.of(letter)))
      and if succeeds {
        board.marks[result.0] == :ink(Amount.of(letter)) and result.1 == amount
      }
  }

  (subject, amount) = parse_entry(entry) catch slip { fail Refusal.slip(slip) }
  letter = subject else return (leaf, amount)
  (board.home_of(letter) else fail Refusal.unknown_letter(letter), amount)
}

// The leaf that a move's entry is meant for, and its amount, if it's written on an unsolved leaf
// and can be read.
pub spec fn meaning_of(move: Move, board: Board) -> (Int, Amount)? {
  :write(leaf, entry) = move else return none
  if is_settled(board.marks[leaf]) { return none }
  read(board, leaf, entry) catch _ { return none }
}
