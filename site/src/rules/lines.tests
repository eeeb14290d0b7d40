import ./notation { parse, written_line }

// Reads an equation such as "6x + 27 = 90 - 3x".
pub fn equation(text: Str) -> Amount {
  (left, right) = text.cut('=')
  parse(left).minus(parse(right else panic("an equation has two sides")))
}

fn gathered_text(text: Str) -> Text { written_line(gathered(equation(text))) }

test gathered_text {
  "6x + 27 = 90 - 3x"        => "9x = 63"
  "104 = 2y"                 => "2y = 104"
  "x - 1 = 8"                => "x = 9"
  "2y + 8 = 4x + 56"         => "2x − y = −24"
  "w + 3z = 2y + 4x"         => "4x + 2y − 3z − w = 0"
  "6w = 9z + 3"              => "3z − 2w = −1"
  "x + 6y + 4 = x + 10z + 4" => "3y − 5z = 0"
}

fn pair(first: Str, second: Str, letter: Letter) -> Combination {
  Combination { first: equation(first), second: equation(second), letter }
}

fn combined(first: Str, second: Str, letter: Letter) -> ((Int, Int), Text) {
  (pair(first, second, letter).multiples(), written_line(pair(first, second, letter).line()))
}

test combined {
  "2x + 6y - 3z = 72", "5x + y - 3z = 0", :z     => ((-1, 1), "3x − 5y = −72")
  "5x + y - 3z = 0", "11x - 9y - 12z = -288", :z => ((4, -1), "9x + 13y = 288")
  "3x - 5y = -72", "9x + 13y = 288", :x          => ((-3, 1), "28y = 504")
  "x + 4y = 9", "x - 6y = -11", :y               => ((3, 2), "5x = 5")
  "x + y + z = 6", "x - y + 3z = 8", :y          => ((1, 1), "x + 2z = 7")
}

test "a line may reach the limits on an amount, but not pass them" {
  expect flaw_in(Amount { x: 999, y: -999, number: each(99_999, -99_999) }, []) is none
  expect flaw_in(each(Amount { x: 1, w: -1000 }, Amount { x: 1, number: -100_000 }), [])
    == :too_large
}
