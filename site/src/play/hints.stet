// A hint is the solver's next step, or a step of algebra on the way to it. It first points the way,
// and makes the move only if asked again.
import ../rules/amount { Amount }
import ../rules/board { Board }
import ../rules/elimination { next_combination }
import ../rules/game { Game }
import ../rules/lines { Combination, has_one_letter, seam_lines }
import ../rules/move { Move }
import ../rules/notation { written, written_line }
import ../rules/solver { Step, amount_to_carry, next_step, step_to_solve }
import ./wording { seam_question }

pub type Hint = step(Step) | divide(line: Amount, step: Step) | combine(Combination)

// There's one unless the panel is finished.
pub fn next_hint(game: Game) -> Hint? {
  step = try next_step(game.board)
  if step is not :solve(_, _, _) { return :step(step) }
  if game.lines().first_where(has_one_letter) is some(line) {
    solving = step_to_solve(game.board, line.letters()[0]) else panic("a line fixes its one letter")
    return :divide(line, solving)
  }

  pair = next_combination(seam_lines(game.board), game.own_lines) else return :step(step)
  :combine(pair)
}

// The lines that a hint speaks of.
pub fn Hint.lines(self) -> List<Amount> {
  match self {
    :step(_) => []
    :divide(line, _) => [line]
    :combine(pair) => [pair.first, pair.second]
  }
}

pub fn Hint.advice(self, board: Board) -> Text {
  match self {
    :step(step) => advice(board, step)
    :divide(line, _) => "The line {written_line(line)} has just one letter. Write the value of {line.letters()[0].name} on this leaf."
    :combine(pair) => "Cancel {pair.letter.name} from the lines {written_line(pair.first)} and {written_line(pair.second)}."
  }
}

pub fn Hint.move(self) -> Move {
  match self {
    :step(step) | :divide(_, step) => move_for(step)
    :combine(pair) => :combine(pair)
  }
}

fn advice(board: Board, step: Step) -> Text {
  match step {
    :carry(leaf, seam, _) => "The marked seam gives this leaf: {seam_question(board, seam, leaf)}."
    :name(_, letter) =>
      "No seam has just one blank. Call this side {letter.name}, and see how far it carries."
    :solve(_, letter, _) =>
      "The seams have fixed {letter.name}. Work it out, and write its value on this leaf."
    :take_back(_, letter) if amount_to_carry(board) is not none =>
      "The amounts have grown too large to write. Rub out {letter.name}, and go on from there."
    :take_back(_, letter) => "There aren't enough letters left to reach every leaf. Rub out {letter.name}, and use it elsewhere."
  }
}

pub fn move_for(step: Step) -> Move {
  match step {
    :carry(leaf, _, amount) => :write(leaf, written(amount))
    :name(leaf, letter) => :write(leaf, letter.name)
    :solve(leaf, _, value) => :write(leaf, "{value}")
    :take_back(leaf, _) => :rub_out(leaf)
  }
}
