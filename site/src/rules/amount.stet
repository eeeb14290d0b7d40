// An amount is a length that may depend on unknowns, such as 2x + y − 7.

// The most that an amount can have, if it's to be written on a leaf.
pub const largest_number = 99_999
pub const largest_count = 999

pub type Letter = x | y | z | w

// The fields after `number` say how many there are of each letter.
pub data Amount { number: Int = 0, x: Int = 0, y: Int = 0, z: Int = 0, w: Int = 0 }

// What the letters stand for.
pub data Values { x: Int = 0, y: Int = 0, z: Int = 0, w: Int = 0 }

pub spec fn worth(amount: Amount, values: Values) -> Int {
  amount.number
    + amount.x * values.x
    + amount.y * values.y
    + amount.z * values.z
    + amount.w * values.w
}

pub fn Amount.of(letter: Letter) -> Amount {
  match letter {
    :x => Amount { x: 1 }
    :y => Amount { y: 1 }
    :z => Amount { z: 1 }
    :w => Amount { w: 1 }
  }
}

pub fn Amount.count(self, letter: Letter) -> Int {
  match letter {
    :x => @x
    :y => @y
    :z => @z
    :w => @w
  }
}

pub fn Amount.letters(self) -> List<Letter> { Letter.all.filter(letter => @count(letter) != 0) }

pub fn Amount.is_number(self) -> Bool { @x == 0 and @y == 0 and @z == 0 and @w == 0 }

pub fn Amount.is_zero(self) -> Bool { @is_number() and @number == 0 }

// The letter, if the amount is that and no more.
pub fn Amount.as_letter(self) -> Letter? {
  Letter.all.first_where(letter => self == Amount.of(letter))
}

// Whether it's small enough to write on a leaf, or as a line of the player's. Solving several such
// amounts together can still outgrow an Int, so the algebra works in rows, which have no limit.
pub fn Amount.is_modest(self) -> Bool {
  @number.abs() <= largest_number
    and Letter.all.all(letter => @count(letter).abs() <= largest_count)
}

// A rough measure of how much work it is to write, in which a letter weighs as much as 20.
pub fn Amount.bulk(self) -> Int {
  @number.abs() + 20 * (@x.abs() + @y.abs() + @z.abs() + @w.abs())
}

pub fn Amount.plus(self, other: Amount) -> Amount {
  claim every values: Values {
    worth(result, values) == worth(self, values) + worth(other, values)
  }

  Amount {
    number: @number + other.number,
    x: @x + other.x,
    y: @y + other.y,
    z: @z + other.z,
    w: @w + other.w,
  }
}

pub fn Amount.times(self, factor: Int) -> Amount {
  claim every values: Values { worth(result, values) == factor * worth(self, values) }

  Amount {
    number: @number * factor,
    x: @x * factor,
    y: @y * factor,
    z: @z * factor,
    w: @w * factor,
  }
}

pub fn Amount.minus(self, other: Amount) -> Amount {
  claim every values: Values {
    worth(result, values) == worth(self, values) - worth(other, values)
  }

  @plus(other.times(-1))
}

// With `by` in place of the letter, the earlier amount reads as the later one.
pub spec fn turns_into(earlier: Amount, letter: Letter, by: Amount, later: Amount) -> Bool {
  count = earlier.count(letter)
  later.number == earlier.number + count * by.number and every other: Letter {
    later.count(other)
      == (if other == letter { 0 } else { earlier.count(other) }) + count * by.count(other)
  }
}

pub fn Amount.replacing(self, letter: Letter, by: Amount) -> Amount {
  claim turns_into(self, letter, by, result)
  claim result.count(letter) == @count(letter) * by.count(letter)
  claim every values: Values {
    if worth(by, values) == worth(Amount.of(letter), values) {
      worth(result, values) == worth(self, values)
    }
  }

  @plus(by.minus(Amount.of(letter)).times(@count(letter)))
}

// The result is none unless every part divides exactly.
pub fn Amount.divided(self, divisor: Int) -> Amount? {
  claim if result is some(share) {
    divisor != 0 and every values: Values { worth(self, values) == divisor * worth(share, values) }
  }

  if divisor == 0 { return none }
  share = Amount {
    number: @number / divisor,
    x: @x / divisor,
    y: @y / divisor,
    z: @z / divisor,
    w: @w / divisor,
  }

  if share.times(divisor) == self { share } else { none }
}

// What the letter has to be for this amount to equal the other, unless that takes fractions.
pub fn Amount.letter_when(self, letter: Letter, other: Amount) -> Amount? {
  claim if result is some(by) { turns_into(self, letter, by, other) }

  Amount.of(letter).minus(try @minus(other).divided(@count(letter)))
}
