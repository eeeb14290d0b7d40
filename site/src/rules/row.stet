// A row is an equation that's being worked on. Canceling a letter multiplies one row's numbers by
// another's, which soon outgrows an Int, so a row's numbers have no limit.
import big { Integer }
import ./amount { Amount, Letter, Values, worth }

pub data Row { number: Integer, x: Integer, y: Integer, z: Integer, w: Integer }

pub spec fn Row.worth(self, values: Values) -> Int {
  @number.value()
    + @x.value() * values.x
    + @y.value() * values.y
    + @z.value() * values.z
    + @w.value() * values.w
}

pub fn Row.of(amount: Amount) -> Row {
  claim every values: Values { result.worth(values) == worth(amount, values) }

  Row {
    number: Integer.from_int(amount.number),
    x: Integer.from_int(amount.x),
    y: Integer.from_int(amount.y),
    z: Integer.from_int(amount.z),
    w: Integer.from_int(amount.w),
  }
}

pub fn Row.count(self, letter: Letter) -> read Integer {
  match letter {
    :x => @x
    :y => @y
    :z => @z
    :w => @w
  }
}

pub fn Row.has(self, letter: Letter) -> Bool { not @count(letter).is_zero() }

pub fn Row.is_number(self) -> Bool { not Letter.all.any(letter => @has(letter)) }

// Uses the equation `pivot` to get rid of a letter.
pub fn Row.without(self, letter: Letter, pivot: Row) -> Row {
  require pivot.has(letter)
  claim every values: Values {
    if pivot.worth(values) == 0 { (result.worth(values) == 0) == (@worth(values) == 0) }
  }

  claim every gone: Letter {
    if gone == letter or not (@has(gone) or pivot.has(gone)) { not result.has(gone) }
  }

  if not @has(letter) { return self }
  of_self = pivot.count(letter)
  of_pivot = @count(letter)
  rest = Row {
    number: @number.mul(of_self).sub(pivot.number.mul(of_pivot)),
    x: @x.mul(of_self).sub(pivot.x.mul(of_pivot)),
    y: @y.mul(of_self).sub(pivot.y.mul(of_pivot)),
    z: @z.mul(of_self).sub(pivot.z.mul(of_pivot)),
    w: @w.mul(of_self).sub(pivot.w.mul(of_pivot)),
  }

  prove every values: Values {
    rest.worth(values) == of_self.value() * @worth(values) - of_pivot.value() * pivot.worth(values)
  }

  rest
}
