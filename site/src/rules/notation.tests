test "amounts are written as a person would write them" {
  expect written(Amount {}) == "0"
  expect written(Amount { number: 1 }) == "1"
  expect written(Amount { x: 1 }) == "x"
  expect written(Amount { x: 2, y: 1, number: -7 }) == "2x + y − 7"
  expect written(Amount { x: -1, number: 13 }) == "13 − x"
  expect written(Amount { z: -3, number: -1 }) == "−3z − 1"
}

test "text is never cut between a sign and its term" {
  expect phrases("Take 3 × (x − 5y = −72) or 7 + ? ≠ 8.").map(it => it.join("|"))
    == ["Take", "3|× (x|− 5y|= −72)", "or", "7|+ ?|≠ 8."]
  expect phrases("= 90 − 3x").map(it => it.join("|")) == ["= 90|− 3x"]
}

test "an entry may leave its arithmetic to the page" {
  expect parse("18 - 4") == Amount { number: 14 }
  expect parse("X+3+x") == Amount { x: 2, number: 3 }
  expect parse("2(x+3) − (y−1)") == Amount { x: 2, y: -1, number: 7 }
  expect parse("-w+5") == Amount { w: -1, number: 5 }
}

test "multiplying and dividing go from left to right, and before adding" {
  for entry in ["1+2*7", "3×(7+8)/3", "60/2/2", "60/4*1", "20 − 10 ÷ 2", "-3*5+30", "90/2*1/3"] {
    expect parse(entry) == Amount { number: 15 }
  }

  expect parse("x*3 + 2*y") == Amount { x: 3, y: 2 }
  expect parse("(4x - 6y + 8) / (-2)") == Amount { x: -2, y: 3, number: -4 }
}

test "a number and the letter or bracket after it are one term" {
  expect parse("60/2(2)") == Amount { number: 15 }
  expect parse("60/2x") fails Slip.divided_by_letter
}

test "a product or a quotient that isn't an amount is refused, with its reason" {
  for entry in ["x*x", "2x × (y + 1)", "x*2*y"] {
    expect parse(entry) fails Slip.letter_times_letter
  }

  for entry in ["63/x", "x/x", "0/(y+1)"] { expect parse(entry) fails Slip.divided_by_letter }
  for entry in ["15/0", "0/0", "x÷(y-y)"] { expect parse(entry) fails Slip.divided_by_zero }
  for entry in ["31/2", "(2x+1)/2", "(x+2)/2", "1/2*30"] {
    expect parse(entry) fails Slip.not_exact
  }
}

test "an entry may begin with one letter and an equals sign" {
  expect parse_entry("6") == (none, Amount { number: 6 })
  expect parse_entry(" Y=13 − 2x") == (some(Letter.y), Amount { number: 13, x: -2 })
  for entry in ["x =", "= 6", "2x = 12", "6 = x", "x = 6 = 6", "a = 6", "x == 6"] {
    expect parse_entry(entry) fails Slip.unreadable
  }

  expect parse_entry("x=" + "0".repeat(298)) succeeds
  expect parse_entry("x=" + "0".repeat(299)) fails Slip.too_long
}

test "half-finished entries are refused" {
  for entry in [
    "", "x+", "(x", "x)", "xy", "x2", "1.5", "a", "3++4", "()", "1 2", "½", "2*", "/2", "2**3",
  ] {
    expect parse(entry) fails Slip.unreadable
  }
}

test "entries that are far too large are refused" {
  for entry in [
    "100000", "1000x", "99999+1", "9999(9999(9999(9999(9999))))", "99999999999999999999", "500*200",
    "x*1000",
  ] {
    expect parse(entry) fails Slip.too_large
  }
}

test "an entry can have 300 characters, however deep its brackets go" {
  expect parse("(".repeat(149) + "12" + ")".repeat(149)) == Amount { number: 12 }
  expect parse("(".repeat(300)) fails Slip.unreadable
  expect parse("(".repeat(each(301, 5000))) fails Slip.too_long
}

type Count = Int where -99 <= it <= 99

test "what's written reads back the same" (number: Count, x: Count, y: Count, z: Count, w: Count) {
  amount = Amount { number: number * 101, x, y, z, w }
  expect parse(written(amount)) == amount
}

test "dividing undoes multiplying" (number: Count, x: Count, w: Count, factor: u8) {
  amount = Amount { number, x, w }
  by = Int(factor) % 10 + 1
  expect parse("{by} × ({written(amount)}) ÷ {by}") == amount
}

test "no entry makes the reader panic" (keys: List<u8>) {
  alphabet = "0199xyw+-*/(())"
  entry = keys.map(key => "{Char(alphabet[Int(key) % alphabet.size])}").join("")
  amount = parse(entry) catch _ { return }
  expect amount.is_modest()
}
