// What the player can do, and what can come of it.
import ./amount { Amount, Letter }
import ./lines { Combination, Flaw }
import ./notation { Slip }

// A line is named by what it says and not by its place, so that a move can't fall on another line
// if a second tab has just played.
pub type Move =
  | write(leaf: Int, entry: Text)
  | rub_out(leaf: Int)
  | combine(Combination)
  | rub_out_line(Amount)

// A move in the Equations box is on no leaf.
pub fn Move.leaf(self) -> Int? {
  match self {
    :write(leaf, _) | :rub_out(leaf) => leaf
    :combine(_) | :rub_out_line(_) => none
  }
}

pub type Outcome =
  | inked(seam: Int)
  | penciled
  | clashed(seam: Int)
  | named(Letter)
  | replaced(letter: Letter, by: Amount)
  | settled_alone(side: Int)
  | rubbed_out
  | took_back(Letter)
  | balanced_throughout
  | combined(Combination)
  | rubbed_out_line(Amount)

pub spec fn Outcome.is_work(self) -> Bool { self is :combined(_) | :rubbed_out_line(_) }

// A move that's refused changes nothing.
pub type Refusal =
  | slip(Slip)
  | already_settled
  | not_positive
  | unknown_letter(Letter)
  | in_ink
  | contradicted
  | not_yet_shown
  | no_simpler
  | needs_fractions
  | grows_too_large
  | no_such_lines
  | flawed(Flaw)
