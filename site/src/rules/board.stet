// The board is a puzzle in the course of being solved. It doesn't hold the answer: a mark goes into
// ink only when the seams force it.
import ./algebra { all_hold, follows, rules_out, solve_for }
import ./amount { Amount, Letter, Values, turns_into, worth }
import ./equation { Equation }
import ./marks {
  Mark, are_right, forced_by, inked_total, is_in_reach, is_settled, is_truthful, written_total,
}
import ./panel { Panel, balances }
import ./plan { Plan, indexes }

// Only proofs can read `sides` and `values`. They say what the truth is, and the page never gets
// them.
pub type Board {
  pub readonly plan: Plan,
  pub readonly marks: List<Mark>,
  pub readonly sides: ProofOnly<List<Int>>,
  values: ProofOnly<Values>,
}
  claim every seam in @plan.seams { balances(seam, @sides) }
  claim is_truthful(@marks, @sides, @values)
  claim @marks.size == @plan.leaves.size
  claim every side in @sides { side >= 1 }

pub fn Board.new(panel: Panel, givens: [Int]) -> Board {
  claim result.sides == panel.answer()

  // All that a board takes from the panel, for code to read, is the plan and the given sides.
  claim identical(result.plan, panel.plan)
  claim every leaf, mark in result.marks {
    if givens.has(leaf) { is_settled(mark) } else { mark == :blank }
  }

  var marks = List<Mark>()
  for leaf, side in panel.answer() {
    marks.push(if givens.has(leaf) { :ink(Amount { number: side }) } else { :blank })
  }

  Board {
    plan: panel.plan,
    marks,
    sides: proof_only(panel.answer()),
    values: proof_only(Values {}),
  }
}

// What an amount comes to, given the sides that its letters name.
pub spec fn Board.worth_of(self, amount: Amount) -> Int { worth(amount, @values) }

// The leaf's side, once it's in ink as a plain number.
pub fn Board.settled(self, leaf: Int) -> Int? {
  require 0 <= leaf < @marks.size
  claim if result is some(side) { side == @sides[leaf] }
  claim (result is not none) == is_settled(@marks[leaf])
  claim never panics

  if @marks[leaf] is :ink(amount) and amount.is_number() { amount.number } else { none }
}

pub fn Board.is_finished(self) -> Bool {
  claim result == every mark in @marks { is_settled(mark) }

  indexes(@marks.size).all(leaf => @settled(leaf) is not none)
}

pub fn Board.is_free(self, letter: Letter) -> Bool { not @marks.any(mark => mark.mentions(letter)) }

pub fn Board.free_letters(self) -> List<Letter> { Letter.all.filter(letter => @is_free(letter)) }

// The leaf that the letter names.
pub fn Board.home_of(self, letter: Letter) -> Int? { try @marks.find(:ink(Amount.of(letter))) }

// Names a leaf's side with a letter that isn't in use.
pub fn Board.name(edit self, leaf: Int, letter: Letter) {
  require @is_free(letter)
  claim @sides == old @sides

  @marks[leaf] = :ink(Amount.of(letter))
  @values = proof_only(with_value(@values, letter, @sides[leaf]))
}

spec fn with_value(values: Values, letter: Letter, value: Int) -> Values {
  match letter {
    :x => Values { ..values, x: value }
    :y => Values { ..values, y: value }
    :z => Values { ..values, z: value }
    :w => Values { ..values, w: value }
  }
}

pub fn Board.pencil_in(edit self, leaf: Int, amount: Amount) {
  claim @sides == old @sides

  @marks[leaf] = :pencil(amount)
}

// Puts a plain number in ink on this leaf alone.
pub fn Board.settle(edit self, leaf: Int, side: Int) {
  proved require @sides.get(leaf) == side
  claim @sides == old @sides

  @marks[leaf] = :ink(Amount { number: side })
}

pub fn Board.rub_out(edit self, leaf: Int) {
  claim @sides == old @sides

  @marks[leaf] = :blank
}

// Frees a letter, by rubbing out every mark that has it.
pub fn Board.take_back(edit self, letter: Letter) {
  claim @sides == old @sides

  @marks = @marks.map(mark => if mark.mentions(letter) { :blank } else { mark })
}

// Inks each pencil mark that a seam bears out, and then those that follow from it, and so on.
pub fn Board.ink_in(edit self) {
  claim @sides == old @sides and @plan == old @plan
  claim every leaf, mark in old @marks {
    @marks[leaf] == mark or (mark is :pencil(amount) and @marks[leaf] == :ink(amount))
  }

  claim @has_none_due()

  while @next_to_ink() is some((leaf, amount)) { @marks[leaf] = :ink(amount) }
}

fn Board.next_to_ink(self) -> (Int, Amount)? {
  claim if result is some((leaf, amount)) {
    @marks.get(leaf) == Mark.pencil(amount) and worth(amount, @values) == @sides[leaf]
  }

  claim if result is none { @has_none_due() }

  for leaf, mark in @marks {
    if mark is :pencil(amount) and @witness(leaf, amount) is not none { return (leaf, amount) }
  }

  none
}

// The amount is the leaf's side as a plain number, and a seam's settled leaves show it.
pub spec fn Board.is_due(self, leaf: Int, amount: Amount) -> Bool {
  opaque

  amount.is_number()
    and @sides.get(leaf) == amount.number
    and is_in_reach(@plan.seams, @marks, leaf)
}

spec fn Board.has_none_due(self) -> Bool {
  every leaf, mark in @marks { not (mark is :pencil(amount) and @is_due(leaf, amount)) }
}

// A seam that shows this amount to be the leaf's side.
pub fn Board.witness(self, leaf: Int, amount: Amount) -> Int? {
  claim if result is not none { worth(amount, @values) == @sides[leaf] }
  claim if @is_due(leaf, amount) { result is not none }

  for at, seam in @plan.seams {
    if forced_by(seam, @marks, leaf) is some(forced) and @is_known(forced.minus(amount)) {
      return at
    }
  }

  none
}

// Whatever the letters stand for, the amount is zero if each seam that's all in ink balances.
pub spec fn Board.implies(self, statement: Amount) -> Bool {
  every values: Values {
    if @balances_in_ink(values) { worth(statement, values) == 0 }
  }
}

pub spec fn Board.balances_in_ink(self, values: Values) -> Bool {
  every seam in @plan.seams {
    if inked_total(@marks, seam.before) is some(before)
        and inked_total(@marks, seam.after) is some(after) {
      worth(before, values) == worth(after, values)
    }
  }
}

// Whether the seams that are all in ink force this amount to be zero.
pub fn Board.is_known(self, statement: Amount) -> Bool {
  claim if result { worth(statement, @values) == 0 }
  claim if result { @implies(statement) }

  statement.is_zero() or follows(@differences(), statement)
}

// Whether they force it not to be.
pub fn Board.is_ruled_out(self, statement: Amount) -> Bool {
  claim if result { worth(statement, @values) != 0 }

  rules_out(@differences(), statement)
}

// For each seam that's all in ink, one side's total less the other's.
pub fn Board.differences(self) -> List<Amount> {
  claim all_hold(result, @values)
  claim every values: Values {
    if @balances_in_ink(values) { all_hold(result, values) }
  }

  @all_equations().map(it => it.difference())
}

// One for each seam that's all in ink, unless its two sides read the same.
pub fn Board.all_equations(self) -> List<Equation> {
  claim every it in result {
    @bears_out(it) and worth(it.before, @values) == worth(it.after, @values)
  }

  var found = List<Equation>()
  for at, seam in @plan.seams {
    before = inked_total(@marks, seam.before) else continue
    after = inked_total(@marks, seam.after) else continue
    if before != after { found.push(Equation { seam: at, before, after }) }
  }

  found
}

pub spec fn Board.bears_out(self, equation: Equation) -> Bool {
  every values: Values {
    if @balances_in_ink(values) {
      worth(equation.before, values) == worth(equation.after, values)
    }
  }
}

// The letter's value, if the seams that are all in ink leave it only one.
pub fn Board.value_of(self, letter: Letter) -> Int? {
  claim if result is some(value) { @worth_of(Amount.of(letter)) == value }

  solve_for(@differences(), letter)
}

// Writes `amount` in place of the letter everywhere, if the seams show that the two are equal.
pub fn Board.substitute(edit self, letter: Letter, amount: Amount) -> Bool {
  claim @sides == old @sides and @plan == old @plan
  claim if not result { identical(self, old self) }
  claim every leaf, mark in old @marks {
    if mark.mentions(letter) { @marks[leaf] != :blank } else { @marks[leaf] == mark }
  }

  claim every leaf, mark in old @marks {
    if result and mark is :ink(written) {
      @marks[leaf] is :ink(now) and turns_into(written, letter, amount, now)
    }
  }

  if not @is_known(amount.minus(Amount.of(letter))) { return false }
  var marks = List<Mark>()
  for mark in @marks {
    marks.push(match mark {
      :blank => :blank
      :pencil(written) => :pencil(written.replacing(letter, amount))
      :ink(written) => :ink(written.replacing(letter, amount))
    })
  }

  @marks = marks
  true
}

// One side's total less the other's, in ink or in pencil, if the seam has no blanks.
pub fn Board.written_difference(self, seam_number: Int) -> Amount? {
  seam = @plan.seams[seam_number]
  (try written_total(@marks, seam.before)).minus(try written_total(@marks, seam.after))
}

// Whether a seam has no blanks, and yet its totals differ in a way that the ink doesn't account
// for. They may still be equal, as x and 14 + 4 may.
pub fn Board.is_clashing(self, seam_number: Int) -> Bool {
  @written_difference(seam_number) is some(difference) and not @is_known(difference)
}

// Whether the seam's two sides are known to differ, as they're written.
pub fn Board.is_unbalanced(self, seam_number: Int) -> Bool {
  // Right work is never marked as wrong.
  claim if result {
    seam = @plan.seams[seam_number]
    not (are_right(@marks, seam.before, @sides, @values)
      and are_right(@marks, seam.after, @sides, @values))
  }

  @written_difference(seam_number) is some(difference) and @is_ruled_out(difference)
}
