// A move as it's saved. The shape is older than the Equations box, and saved games depend on it.
import ../rules/amount { Amount }
import ../rules/lines { Combination }
import ../rules/move { Move }
import ../rules/plan { Plan }

// A blank entry rubs the leaf out. If there's `work`, the other fields are ignored.
pub data SavedMove { leaf: Int, entry: Text, work: Work? = none }

pub type Work = combine(Combination) | rub_out(line: Amount)

// A page from before the Equations box knows nothing of `work`, but passes over a move on this
// leaf.
const no_leaf = -1

pub fn SavedMove.of(move: Move) -> SavedMove {
  match move {
    :write(leaf, entry) => SavedMove { leaf, entry }
    :rub_out(leaf) => SavedMove { leaf, entry: "" }
    :combine(pair) => SavedMove { leaf: no_leaf, entry: "", work: :combine(pair) }
    :rub_out_line(line) => SavedMove { leaf: no_leaf, entry: "", work: :rub_out(line) }
  }
}

// Saved text may have been edited by hand, so there's no move if the plan has no such leaf.
pub fn SavedMove.move(self, plan: Plan) -> Move? {
  claim if result is some(move) and move.leaf() is some(leaf) { 0 <= leaf < plan.leaves.size }

  match @work {
    some(:combine(pair)) => :combine(pair)
    some(:rub_out(line)) => :rub_out_line(line)
    none if not (0 <= @leaf < plan.leaves.size) => none
    none => if @entry.is_blank() { :rub_out(@leaf) } else { :write(@leaf, @entry) }
  }
}

pub fn moves_in(saved: [SavedMove], plan: Plan) -> List<Move> {
  saved.filter_map(it => it.move(plan))
}

// A blank entry is left out, since the game refuses it, and so it's never saved.
pub proof fn reads_back(move: Move, plan: Plan) {
  require if move.leaf() is some(leaf) { 0 <= leaf < plan.leaves.size }
  require not (move is :write(_, entry) and entry.is_blank())
  claim SavedMove.of(move).move(plan) == move
}
