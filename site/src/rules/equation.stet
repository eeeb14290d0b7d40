// A seam's equation, and how an equation is gathered into a line.
import ./algebra { in_lowest_terms }
import ./amount { Amount, Values, worth }

// A seam that's all in ink, and whose totals say something about the letters.
pub data Equation { seam: Int, before: Amount, after: Amount }

pub fn Equation.difference(self) -> Amount { @before.minus(@after) }

pub fn Equation.line(self) -> Amount {
  claim every values: Values {
    (worth(result, values) == 0) == (worth(@before, values) == worth(@after, values))
  }

  gathered(@difference())
}

// The same equation with its first letter positive, and in lowest terms. With just one letter it
// isn't divided, since the last division is the player's.
pub fn gathered(equation: Amount) -> Amount {
  claim every values: Values {
    (worth(result, values) == 0) == (worth(equation, values) == 0)
  }

  line = if equation.letters().size > 1 { in_lowest_terms(equation) } else { equation }
  if starts_negative(line) { line.times(-1) } else { line }
}

pub fn starts_negative(equation: Amount) -> Bool {
  equation.letters().first() is some(letter) and equation.count(letter) < 0
}
