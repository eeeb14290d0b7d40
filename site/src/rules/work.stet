// Work in the Equations box, and what becomes of the player's lines after any move.
import ./amount { Amount }
import ./board { Board }
import ./equation { gathered }
import ./lines { Combination, flaw_in, kept }
import ./move { Outcome, Refusal }

pub fn allow_combining(pair: Combination, lines: [Amount]) -> Outcome {
  if not (lines.has(pair.first) and lines.has(pair.second) and pair.is_possible()) {
    fail Refusal.no_such_lines
  }

  if flaw_in(pair.line(), lines) is some(flaw) { fail Refusal.flawed(flaw) }
  :combined(pair)
}

pub fn allow_rubbing_out(line: Amount, own_lines: [Amount]) -> Outcome {
  if not own_lines.has(line) { fail Refusal.no_such_lines }
  :rubbed_out_line(line)
}

// `board` is as the move left it.
pub fn lines_after(outcome: Outcome, board: Board, own_lines: [Amount]) -> List<Amount> {
  // Work in the box leaves the board alone, so the lines that it builds on needn't be checked
  // again.
  proved require if outcome.is_work() {
    every line in own_lines { board.implies(line) }
  }

  proved require if outcome is :combined(pair) {
    board.implies(pair.first) and board.implies(pair.second)
  }

  claim every line in result { board.implies(line) }

  match outcome {
    :combined(pair) => own_lines + [pair.line()]
    :rubbed_out_line(line) => own_lines.filter(other => other != line)
    :replaced(letter, by) =>
      kept(board, own_lines.map(line => gathered(line.replacing(letter, by))))
    else => kept(board, own_lines)
  }
}
