// What's written on the leaves, and what the seams make of it.
import ./amount { Amount, Letter, Values, worth }
import ./panel { are_level, balances }
import ./plan { Seam }

// Ink is known to be right. Pencil is the player's word, which no seam has borne out yet.
pub type Mark = blank | pencil(Amount) | ink(Amount)

pub fn Mark.amount(self) -> Amount? {
  match self {
    :blank => none
    :pencil(amount) | :ink(amount) => amount
  }
}

pub fn Mark.mentions(self, letter: Letter) -> Bool {
  @amount() is some(amount) and amount.count(letter) != 0
}

pub spec fn is_settled(mark: Mark) -> Bool { mark is :ink(amount) and amount.is_number() }

// Each plain number but the one on this leaf is still there, in pencil or in ink.
pub spec fn keeps_numbers(earlier: [Mark], later: [Mark], changed: Int) -> Bool {
  earlier.size == later.size and every leaf, mark in earlier {
    if leaf != changed and mark.amount() is some(amount) and amount.is_number() {
      later[leaf].amount() == amount
    }
  }
}

// Every leaf but this one has the amount that it had, in pencil or in ink.
pub spec fn keeps_others(earlier: [Mark], later: [Mark], changed: Int) -> Bool {
  earlier.size == later.size
    and every leaf, mark in earlier { leaf == changed or later[leaf].amount() == mark.amount() }
}

// Apart from this one, no leaf has been filled in or rubbed out.
pub spec fn has_same_blanks(earlier: [Mark], later: [Mark], changed: Int) -> Bool {
  earlier.size == later.size and every leaf, mark in earlier {
    leaf == changed or (later[leaf] == :blank) == (mark == :blank)
  }
}

// Each side that was settled still is.
pub spec fn keeps_settled(earlier: [Mark], later: [Mark]) -> Bool {
  earlier.size == later.size and every leaf, mark in earlier {
    if is_settled(mark) { later[leaf] == mark }
  }
}

// Everything that's in ink is the true side of its leaf, when the letters have these values.
pub spec fn is_truthful(marks: [Mark], sides: [Int], values: Values) -> Bool {
  marks.size == sides.size and every leaf, mark in marks {
    if mark is :ink(amount) { worth(amount, values) == sides[leaf] }
  }
}

// Some seam has every leaf settled but this one.
pub spec fn is_in_reach(seams: [Seam], marks: [Mark], leaf: Int) -> Bool {
  any seam in seams { is_last_on(seam, marks, leaf) }
}

pub spec fn is_last_on(seam: Seam, marks: [Mark], leaf: Int) -> Bool {
  if seam.before.find(leaf) is some(at) { return is_last_at(marks, seam.after, seam.before, at) }
  seam.after.find(leaf) is some(at) and is_last_at(marks, seam.before, seam.after, at)
}

spec fn is_last_at(marks: [Mark], far: [Int], near: [Int], at: Int) -> Bool {
  0 <= at < near.size and are_settled(marks, far) and every i, leaf in near {
    i == at or (0 <= leaf < marks.size and is_settled(marks[leaf]))
  }
}

spec fn are_settled(marks: [Mark], leaves: [Int]) -> Bool {
  every leaf in leaves { 0 <= leaf < marks.size and is_settled(marks[leaf]) }
}

pub proof fn stays_in_reach(seams: [Seam], earlier: [Mark], later: [Mark], leaf: Int) {
  claim if keeps_settled(earlier, later) and is_in_reach(seams, earlier, leaf) {
    is_in_reach(seams, later, leaf)
  }
}

// What a seam says that a leaf must be, if all of its other leaves are in ink.
pub fn forced_by(seam: Seam, marks: [Mark], leaf: Int) -> Amount? {
  claim every sides: List<Int>, values: Values {
    if result is some(amount) and balances(seam, sides) and is_truthful(marks, sides, values) {
      worth(amount, values) == sides[leaf]
    }
  }

  claim if is_last_on(seam, marks, leaf) { result is some(amount) and amount.is_number() }

  if seam.before.find(leaf) is some(at) { return remainder(marks, seam.after, seam.before, at) }
  remainder(marks, seam.before, seam.after, try seam.after.find(leaf))
}

// What's left of the far side of a seam for the leaf that's at `near[at]`.
fn remainder(marks: [Mark], far: [Int], near: [Int], at: Size) -> Amount? {
  require at < near.size
  claim every sides: List<Int>, values: Values {
    if result is some(amount)
        and is_truthful(marks, sides, values)
        and are_level(far, near, sides) {
      worth(amount, values) == sides[near[at]]
    }
  }

  claim if is_last_at(marks, far, near, at) { result is some(amount) and amount.is_number() }

  whole = try inked_total(marks, far)
  whole.minus(try inked_total(marks, near[..at])).minus(try inked_total(marks, near[at + 1..]))
}

// The total of these leaves, if they're all in ink.
pub fn inked_total(marks: [Mark], leaves: [Int]) -> Amount? {
  claim every sides: List<Int>, values: Values {
    if result is some(total) and is_truthful(marks, sides, values) {
      worth(total, values) == leaves.sum(leaf => sides[leaf])
    }
  }

  claim if are_settled(marks, leaves) { result is some(total) and total.is_number() }

  var total = Amount {}
  for leaf in leaves {
    :ink(amount) = marks[leaf] else return none
    total = total.plus(amount)
  }

  total
}

// Whatever is written on these leaves, in ink or in pencil, is their true sides.
pub spec fn are_right(marks: [Mark], leaves: [Int], sides: [Int], values: Values) -> Bool {
  every leaf in leaves {
    if marks.get(leaf) is some(:pencil(amount) | :ink(amount)) {
      0 <= leaf < sides.size and worth(amount, values) == sides[leaf]
    }
  }
}

// The total of these leaves, in ink or in pencil, if none is blank.
pub fn written_total(marks: [Mark], leaves: [Int]) -> Amount? {
  claim every sides: List<Int>, values: Values {
    if result is some(total) and are_right(marks, leaves, sides, values) {
      worth(total, values) == leaves.sum(leaf => sides[leaf])
    }
  }

  var total = Amount {}
  for leaf in leaves { total = total.plus(try marks[leaf].amount()) }
  total
}
