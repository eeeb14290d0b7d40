// A hint is the solver's next step. It first points the way, and makes the move only if asked
// again.
import ../rules/board { Board }
import ../rules/game { Move }
import ../rules/notation { written }
import ../rules/solver { Step, amount_to_carry }
import ./wording { seam_question }

pub fn advice(board: Board, step: Step) -> Text {
  match step {
    :carry(leaf, seam, _) => "The marked seam gives this leaf: {seam_question(board, seam, leaf)}."
    :name(_, letter) =>
      "No seam has just one blank. Call this side {letter.name}, and see how far it carries."
    :solve(_, letter, _) =>
      "The seams have fixed {letter.name}. Work it out, and write its value on this leaf."
    :take_back(_, letter) if amount_to_carry(board) is not none =>
      "The amounts have grown too large to write. Rub out {letter.name}, and go on from there."
    :take_back(_, letter) => "There aren't enough letters left to reach every leaf. Rub out {letter.name}, and use it elsewhere."
  }
}

pub fn move_for(step: Step) -> Move {
  match step {
    :carry(leaf, _, amount) => Move { leaf, entry: written(amount) }
    :name(leaf, letter) => Move { leaf, entry: letter.name }
    :solve(leaf, _, value) => Move { leaf, entry: "{value}" }
    :take_back(leaf, _) => Move { leaf, entry: "" }
  }
}
