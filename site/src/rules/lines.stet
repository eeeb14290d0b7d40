// The lines of the Equations box. Like any equation here, a line is an amount that comes to zero,
// so 9x = 63 is kept as 9x − 63.
import ./algebra { common_factor, follows, in_lowest_terms }
import ./amount { Amount, Letter, Values, worth }
import ./board { Board }
import ./marks { inked_total }

// A seam that's all in ink, and whose totals say something about the letters.
pub data Equation { seam: Int, before: Amount, after: Amount }

pub fn Equation.line(self) -> Amount {
  claim every values: Values {
    (worth(result, values) == 0) == (worth(@before, values) == worth(@after, values))
  }

  gathered(@before.minus(@after))
}

spec fn is_borne_out(equation: Equation, board: Board) -> Bool {
  every values: Values {
    if board.balances_in_ink(values) {
      worth(equation.before, values) == worth(equation.after, values)
    }
  }
}

// The equations that the board shows, without those that only repeat the others.
pub fn equations(board: Board) -> List<Equation> {
  claim every it in result { is_borne_out(it, board) }

  var found = List<Equation>(), differences = List<Amount>()
  for at, seam in board.plan.seams {
    before = inked_total(board.marks, seam.before) else continue
    after = inked_total(board.marks, seam.after) else continue
    if follows(differences, before.minus(after)) { continue }
    differences.push(before.minus(after))
    found.push(Equation { seam: at, before, after })
  }

  found
}

pub fn seam_lines(board: Board) -> List<Amount> {
  claim every line in result { board.implies(line) }

  equations(board).map(it => it.line())
}

pub fn has_one_letter(line: Amount) -> Bool { line.letters().size == 1 }

// The same equation with its first letter positive, and in lowest terms. With just one letter it
// isn't divided, since the last division is the player's.
pub fn gathered(equation: Amount) -> Amount {
  claim every values: Values {
    (worth(result, values) == 0) == (worth(equation, values) == 0)
  }

  line = if equation.letters().size > 1 { in_lowest_terms(equation) } else { equation }
  if starts_negative(line) { line.times(-1) } else { line }
}

fn starts_negative(equation: Amount) -> Bool {
  equation.letters().first() is some(letter) and equation.count(letter) < 0
}

// Two lines, and a letter to cancel from them.
pub data Combination { first: Amount, second: Amount, letter: Letter }

pub fn Combination.is_possible(self) -> Bool {
  @first.count(@letter) != 0 and @second.count(@letter) != 0
}

// The smallest multiples of the two lines that cancel the letter when they're added. Their signs
// leave the first letter of the sum positive.
pub fn Combination.multiples(self) -> (Int, Int) {
  (one, other) = (@first.count(@letter), @second.count(@letter))
  factor = common_factor([one, other])
  (of_first, of_second) = (other / factor, -one / factor)
  if starts_negative(@sum((of_first, of_second))) { return (-of_first, -of_second) }
  (of_first, of_second)
}

pub fn Combination.sum(self, multiples: (Int, Int)) -> Amount {
  @first.times(multiples.0).plus(@second.times(multiples.1))
}

pub fn Combination.line(self) -> Amount {
  claim every values: Values {
    if worth(@first, values) == 0 and worth(@second, values) == 0 { worth(result, values) == 0 }
  }

  gathered(@sum(@multiples()))
}

pub type Flaw = no_letters | repeated(Amount) | too_large

// Why the player can't have this line after those, if they can't.
pub fn flaw_in(line: Amount, earlier: [Amount]) -> Flaw? {
  if line.is_number() { return :no_letters }
  if earlier.has(line) { return :repeated(line) }
  if line.is_modest() { none } else { :too_large }
}

// Those of the player's lines that can stay on this board.
pub fn kept(board: Board, own_lines: [Amount]) -> List<Amount> {
  claim every line in result { board.implies(line) }

  if own_lines.is_empty() { return [] }
  var earlier = seam_lines(board), staying = List<Amount>()
  for line in own_lines {
    if flaw_in(line, earlier) is not none or not board.is_known(line) { continue }
    earlier.push(line)
    staying.push(line)
  }

  staying
}
