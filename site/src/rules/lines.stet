// The lines of the Equations box. Like any equation here, a line is an amount that comes to zero,
// so 9x = 63 is kept as 9x − 63.
import ./algebra { follows, in_lowest_terms }
import ./amount { Amount, Values, worth }
import ./board { Board }
import ./marks { inked_total }

// A seam that's all in ink, and whose totals say something about the letters.
pub data Equation { seam: Int, before: Amount, after: Amount }

pub fn Equation.line(self) -> Amount { gathered(@before.minus(@after)) }

// The equations that the board shows, without those that only repeat the others.
pub fn equations(board: Board) -> List<Equation> {
  var found = List<Equation>(), differences = List<Amount>()
  for at, seam in board.plan.seams {
    before = inked_total(board.marks, seam.before) else continue
    after = inked_total(board.marks, seam.after) else continue
    if follows(differences, before.minus(after)) { continue }
    differences.push(before.minus(after))
    found.push(Equation { seam: at, before, after })
  }

  found
}

// The same equation with its first letter positive, and in lowest terms. With just one letter it
// isn't divided, since the last division is the player's.
pub fn gathered(equation: Amount) -> Amount {
  claim every values: Values {
    (worth(result, values) == 0) == (worth(equation, values) == 0)
  }

  line = if equation.letters().size > 1 { in_lowest_terms(equation) } else { equation }
  if starts_negative(line) { line.times(-1) } else { line }
}

fn starts_negative(equation: Amount) -> Bool {
  equation.letters().first() is some(letter) and equation.count(letter) < 0
}
