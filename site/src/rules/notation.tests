test "amounts are written as a person would write them" {
  expect written(Amount {}) == "0"
  expect written(Amount { number: 1 }) == "1"
  expect written(Amount { x: 1 }) == "x"
  expect written(Amount { x: 2, y: 1, number: -7 }) == "2x + y − 7"
  expect written(Amount { x: -1, number: 13 }) == "13 − x"
  expect written(Amount { z: -3, number: -1 }) == "−3z − 1"
}

test "an entry may leave its arithmetic to the page" {
  expect parse("18 - 4") == Amount { number: 14 }
  expect parse("X+3+x") == Amount { x: 2, number: 3 }
  expect parse("2(x+3) − (y−1)") == Amount { x: 2, y: -1, number: 7 }
  expect parse("-w+5") == Amount { w: -1, number: 5 }
}

test "half-finished entries are refused" {
  for entry in ["", "x+", "(x", "x)", "xy", "x2", "1.5", "a", "3++4", "()", "1 2", "½"] {
    expect parse(entry) fails Slip.unreadable
  }
}

test "entries that are far too large are refused" {
  for entry in [
    "100000", "1000x", "99999+1", "9999(9999(9999(9999(9999))))", "99999999999999999999",
  ] {
    expect parse(entry) fails Slip.too_large
  }
}

test "an entry can have 300 characters, however deep its brackets go" {
  expect parse("(".repeat(149) + "12" + ")".repeat(149)) == Amount { number: 12 }
  expect parse("(".repeat(300)) fails Slip.unreadable
  expect parse("(".repeat(each(301, 5000))) fails Slip.too_long
}

type Count = Int where -99 <= it <= 99

test "what's written reads back the same" (number: Count, x: Count, y: Count, z: Count, w: Count) {
  amount = Amount { number: number * 101, x, y, z, w }
  expect parse(written(amount)) == amount
}

test "no entry makes the reader panic" (keys: List<u8>) {
  alphabet = "0199xyw+-(())"
  entry = keys.map(key => "{Char(alphabet[Int(key) % alphabet.size])}").join("")
  amount = parse(entry) catch _ { return }
  expect amount.is_modest()
}
