// What can be concluded from equations. Each is given as an amount that's known to come to zero.
// No equations are too large for this. The "deep recursion" that the claims allow is in `big`, for
// numbers far longer than canceling four letters can make.
import ./amount { Amount, Letter, Values, worth }
import ./row { Row }

pub spec fn all_hold(equations: [Amount], values: Values) -> Bool {
  every equation in equations { worth(equation, values) == 0 }
}

spec fn all_are_zero(rows: [Row], values: Values) -> Bool {
  every row in rows { row.worth(values) == 0 }
}

spec fn all_lack(rows: [Row], letter: Letter) -> Bool {
  every row in rows { not row.has(letter) }
}

// Whether the equations force `statement` to come to zero too.
pub fn follows(equations: [Amount], statement: Amount) -> Bool {
  claim every values: Values {
    if result and all_hold(equations, values) { worth(statement, values) == 0 }
  }

  claim never panics except ["deep recursion"]

  rest = reduced(equations, statement)
  rest.is_number() and rest.number.is_zero()
}

// Whether they force it not to.
pub fn rules_out(equations: [Amount], statement: Amount) -> Bool {
  claim every values: Values {
    if result and all_hold(equations, values) { worth(statement, values) != 0 }
  }

  claim never panics except ["deep recursion"]

  rest = reduced(equations, statement)
  rest.is_number() and not rest.number.is_zero()
}

// What's left of a statement, once the equations have got rid of all the letters that they can.
fn reduced(equations: [Amount], statement: Amount) -> Row {
  claim every values: Values {
    if all_hold(equations, values) {
      (result.worth(values) == 0) == (worth(statement, values) == 0)
    }
  }

  var rows = equations.map(Row.of), rest = Row.of(statement)
  for letter in Letter.all {
    invariant every values: Values {
      if all_hold(equations, values) {
        all_are_zero(rows, values) and (rest.worth(values) == 0) == (worth(statement, values) == 0)
      }
    }

    if eliminate(edit rows, letter) is some(pivot) { rest = rest.without(letter, pivot) }
  }

  rest
}

// The letter's value, if the equations leave it only one, and that's a whole number.
pub fn solve_for(equations: [Amount], wanted: Letter) -> Int? {
  claim every values: Values {
    if result is some(value) and all_hold(equations, values) {
      worth(Amount.of(wanted), values) == value
    }
  }

  claim never panics except ["deep recursion"]

  var rows = equations.map(Row.of)
  for done, letter in Letter.all {
    invariant every values: Values {
      if all_hold(equations, values) { all_are_zero(rows, values) }
    }

    invariant every gone: Letter {
      if Int(gone) < done and gone != wanted { all_lack(rows, gone) }
    }

    if letter != wanted { _ = eliminate(edit rows, letter) }
  }

  last = try rows.first_where(row => row.has(wanted))
  prove every other: Letter { other == wanted or not last.has(other) }
  prove every values: Values {
    if all_hold(equations, values) {
      last.count(wanted).value() * worth(Amount.of(wanted), values) == -last.number.value()
    }
  }

  division = try last.number.neg().div_rem_truncated(last.count(wanted))
  if division.remainder.is_zero() { try division.quotient.to_int() } else { none }
}

// Takes out the first row that has the letter, and uses it to cancel that letter from the rest. The
// result is that row, the pivot.
fn eliminate(edit rows: List<Row>, letter: Letter) -> Row? {
  claim if result is some(pivot) { pivot.has(letter) }
  claim every values: Values {
    if all_are_zero(old rows, values) {
      all_are_zero(rows, values) and if result is some(pivot) { pivot.worth(values) == 0 }
    }
  }

  claim every gone: Letter {
    if gone == letter or all_lack(old rows, gone) { all_lack(rows, gone) }
  }

  pivot = rows.remove(try rows.find_where(row => row.has(letter)))
  rows = rows.map(row => row.without(letter, pivot))
  pivot
}

pub fn in_lowest_terms(equation: Amount) -> Amount {
  claim every values: Values {
    (worth(result, values) == 0) == (worth(equation, values) == 0)
  }

  claim every gone: Letter {
    if equation.count(gone) == 0 { result.count(gone) == 0 }
  }

  factor = common_factor([equation.number, equation.x, equation.y, equation.z, equation.w])
  equation.divided(factor) else equation
}

// The greatest number that divides all of these, or 0 if they're all 0.
pub fn common_factor(numbers: [Int]) -> Int {
  var factor = 0
  for number in numbers {
    var rest = number.abs()
    while rest != 0 { (factor, rest) = (rest, factor % rest) }
  }

  factor
}
