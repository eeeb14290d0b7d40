// What's written on the leaves, and what the seams make of it.
import ./amount { Amount, Letter, Values, worth }
import ./panel { are_level, balances }
import ./plan { Seam }

// Ink is known to be right. Pencil is the player's word, which no seam has borne out yet.
pub type Mark = blank | pencil(Amount) | ink(Amount)

pub fn Mark.amount(self) -> Amount? {
  match self {
    :blank => none
    :pencil(amount) | :ink(amount) => amount
  }
}

pub fn Mark.mentions(self, letter: Letter) -> Bool {
  @amount() is some(amount) and amount.count(letter) != 0
}

pub spec fn is_settled(mark: Mark) -> Bool { mark is :ink(amount) and amount.is_number() }

// Each side that was settled still is.
pub spec fn keeps_settled(earlier: [Mark], later: [Mark]) -> Bool {
  earlier.size == later.size and every leaf, mark in earlier {
    if is_settled(mark) { later[leaf] == mark }
  }
}

// Everything that's in ink is the true side of its leaf, when the letters have these values.
pub spec fn is_truthful(marks: [Mark], sides: [Int], values: Values) -> Bool {
  marks.size == sides.size and every leaf, mark in marks {
    if mark is :ink(amount) { worth(amount, values) == sides[leaf] }
  }
}

// What a seam says that a leaf must be, if all of its other leaves are in ink.
pub fn forced_by(seam: Seam, marks: [Mark], leaf: Int) -> Amount? {
  claim every sides: List<Int>, values: Values {
    if result is some(amount) and balances(seam, sides) and is_truthful(marks, sides, values) {
      worth(amount, values) == sides[leaf]
    }
  }

  if seam.before.find(leaf) is some(at) { return remainder(marks, seam.after, seam.before, at) }
  remainder(marks, seam.before, seam.after, try seam.after.find(leaf))
}

// What's left of the far side of a seam for the leaf that's at `near[at]`.
fn remainder(marks: [Mark], far: [Int], near: [Int], at: Size) -> Amount? {
  require at < near.size
  claim every sides: List<Int>, values: Values {
    if result is some(amount)
        and is_truthful(marks, sides, values)
        and are_level(far, near, sides) {
      worth(amount, values) == sides[near[at]]
    }
  }

  whole = try inked_total(marks, far)
  whole.minus(try inked_total(marks, near[..at])).minus(try inked_total(marks, near[at + 1..]))
}

// The total of these leaves, if they're all in ink.
pub fn inked_total(marks: [Mark], leaves: [Int]) -> Amount? {
  claim every sides: List<Int>, values: Values {
    if result is some(total) and is_truthful(marks, sides, values) {
      worth(total, values) == leaves.sum(leaf => sides[leaf])
    }
  }

  var total = Amount {}
  for leaf in leaves {
    :ink(amount) = marks[leaf] else return none
    total = total.plus(amount)
  }

  total
}

// The total of these leaves, in ink or in pencil, if none is blank.
pub fn written_total(marks: [Mark], leaves: [Int]) -> Amount? {
  var total = Amount {}
  for leaf in leaves { total = total.plus(try marks[leaf].amount()) }
  total
}
