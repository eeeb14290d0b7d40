// The lines of the Equations box. Like any equation here, a line is an amount that comes to zero,
// so 9x = 63 is kept as 9x − 63.
import ./algebra { common_factor, follows }
import ./amount { Amount, Letter, Values, worth }
import ./board { Board }
import ./equation { Equation, gathered, starts_negative }

// The equations that the board shows, without those that only repeat the others.
pub fn equations(board: Board) -> List<Equation> {
  claim every it in result { board.bears_out(it) }

  var found = List<Equation>(), differences = List<Amount>()
  for equation in board.all_equations() {
    if follows(differences, equation.difference()) { continue }
    differences.push(equation.difference())
    found.push(equation)
  }

  found
}

pub fn seam_lines(board: Board) -> List<Amount> {
  claim every line in result { board.implies(line) }

  equations(board).map(it => it.line())
}

pub fn has_one_letter(line: Amount) -> Bool { line.letters().size == 1 }

// Two lines, and a letter to cancel from them.
pub data Combination { first: Amount, second: Amount, letter: Letter }

pub fn Combination.is_possible(self) -> Bool {
  @first.count(@letter) != 0 and @second.count(@letter) != 0
}

// The smallest multiples of the two lines that cancel the letter when they're added. Their signs
// leave the first letter of the sum positive.
pub fn Combination.multiples(self) -> (Int, Int) {
  (one, other) = (@first.count(@letter), @second.count(@letter))
  factor = common_factor([one, other])
  (of_first, of_second) = (other / factor, -one / factor)
  if starts_negative(@sum((of_first, of_second))) { return (-of_first, -of_second) }
  (of_first, of_second)
}

pub fn Combination.sum(self, multiples: (Int, Int)) -> Amount {
  @first.times(multiples.0).plus(@second.times(multiples.1))
}

pub fn Combination.line(self) -> Amount {
  claim every values: Values {
    if worth(@first, values) == 0 and worth(@second, values) == 0 { worth(result, values) == 0 }
  }

  gathered(@sum(@multiples()))
}

pub type Flaw = no_letters | repeated(Amount) | too_large

// Why the player can't have this line after those, if they can't.
pub fn flaw_in(line: Amount, earlier: [Amount]) -> Flaw? {
  if line.is_number() { return :no_letters }
  if earlier.has(line) { return :repeated(line) }
  if line.is_modest() { none } else { :too_large }
}

// Those of the player's lines that can stay on this board.
pub fn kept(board: Board, own_lines: [Amount]) -> List<Amount> {
  claim every line in result { board.implies(line) }

  if own_lines.is_empty() { return [] }
  var earlier = seam_lines(board), staying = List<Amount>()
  for line in own_lines {
    if flaw_in(line, earlier) is not none or not board.is_known(line) { continue }
    earlier.push(line)
    staying.push(line)
  }

  staying
}
