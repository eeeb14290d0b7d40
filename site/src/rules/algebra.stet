// What can be concluded from equations. Each is given as an amount that's known to come to zero.
import ./amount { Amount, Letter, Values, worth }

pub spec fn all_hold(equations: [Amount], values: Values) -> Bool {
  every equation in equations { worth(equation, values) == 0 }
}

spec fn all_lack(equations: [Amount], letter: Letter) -> Bool {
  every equation in equations { equation.count(letter) == 0 }
}

// Whether the equations force `statement` to come to zero too.
pub fn follows(equations: [Amount], statement: Amount) -> Bool {
  claim every values: Values {
    if result and all_hold(equations, values) { worth(statement, values) == 0 }
  }

  claim never panics

  reduced(equations, statement).is_zero()
}

// Whether they force it not to.
pub fn rules_out(equations: [Amount], statement: Amount) -> Bool {
  claim every values: Values {
    if result and all_hold(equations, values) { worth(statement, values) != 0 }
  }

  claim never panics

  rest = reduced(equations, statement)
  rest.is_number() and rest.number != 0
}

// What's left of a statement, once the equations have got rid of all the letters that they can.
fn reduced(equations: [Amount], statement: Amount) -> Amount {
  claim every values: Values {
    if all_hold(equations, values) {
      (worth(result, values) == 0) == (worth(statement, values) == 0)
    }
  }

  var rows: List<Amount> = equations, rest = statement
  for letter in Letter.all {
    invariant every values: Values {
      if all_hold(equations, values) {
        all_hold(rows, values) and (worth(rest, values) == 0) == (worth(statement, values) == 0)
      }
    }

    pivot = rows.first_where(row => row.count(letter) != 0) else continue
    rest = cancel(rest, letter, pivot)
    rows = cancel_in_all(rows, letter, pivot)
  }

  rest
}

// The letter's value, if the equations leave it only one.
pub fn solve_for(equations: [Amount], wanted: Letter) -> Int? {
  claim every values: Values {
    if result is some(value) and all_hold(equations, values) {
      worth(Amount.of(wanted), values) == value
    }
  }

  claim never panics

  var rows: List<Amount> = equations
  for done, letter in Letter.all {
    invariant every values: Values {
      if all_hold(equations, values) { all_hold(rows, values) }
    }

    invariant every gone: Letter {
      if Int(gone) < done and gone != wanted { all_lack(rows, gone) }
    }

    if letter == wanted { continue }
    pivot = rows.first_where(row => row.count(letter) != 0) else continue
    rows = cancel_in_all(rows, letter, pivot)
  }

  last = try rows.first_where(row => row.count(wanted) != 0)
  -last.number / last.count(wanted)
}

fn cancel_in_all(rows: [Amount], letter: Letter, pivot: Amount) -> List<Amount> {
  require pivot.count(letter) != 0
  claim every values: Values {
    if all_hold(rows, values) and worth(pivot, values) == 0 { all_hold(result, values) }
  }

  claim every gone: Letter {
    if gone == letter or (all_lack(rows, gone) and pivot.count(gone) == 0) {
      all_lack(result, gone)
    }
  }

  var canceled = List<Amount>()
  for row in rows { canceled.push(cancel(row, letter, pivot)) }
  canceled
}

// Uses the equation `pivot` to get rid of a letter in `row`.
fn cancel(row: Amount, letter: Letter, pivot: Amount) -> Amount {
  require pivot.count(letter) != 0
  claim every values: Values {
    if worth(pivot, values) == 0 { (worth(result, values) == 0) == (worth(row, values) == 0) }
  }

  claim every gone: Letter {
    if gone == letter or (row.count(gone) == 0 and pivot.count(gone) == 0) {
      result.count(gone) == 0
    }
  }

  in_lowest_terms(row.times(pivot.count(letter)).minus(pivot.times(row.count(letter))))
}

// This keeps the numbers from growing with each letter that's canceled.
pub fn in_lowest_terms(row: Amount) -> Amount {
  claim every values: Values { (worth(result, values) == 0) == (worth(row, values) == 0) }
  claim every gone: Letter {
    if row.count(gone) == 0 { result.count(gone) == 0 }
  }

  row.divided(common_factor([row.number, row.x, row.y, row.z, row.w])) else row
}

// The greatest number that divides all of these, or 0 if they're all 0.
pub fn common_factor(numbers: [Int]) -> Int {
  var factor = 0
  for number in numbers {
    var rest = number.abs()
    while rest != 0 { (factor, rest) = (rest, factor % rest) }
  }

  factor
}
