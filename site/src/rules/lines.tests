import ./notation { parse, written_line }

// Reads an equation such as "6x + 27 = 90 - 3x".
pub fn equation(text: Str) -> Amount {
  (left, right) = text.cut('=')
  parse(left).minus(parse(right else panic("an equation has two sides")))
}

fn gathered_text(text: Str) -> Text { written_line(gathered(equation(text))) }

test gathered_text {
  "6x + 27 = 90 - 3x"        => "9x = 63"
  "104 = 2y"                 => "2y = 104"
  "x - 1 = 8"                => "x = 9"
  "2y + 8 = 4x + 56"         => "2x − y = −24"
  "w + 3z = 2y + 4x"         => "4x + 2y − 3z − w = 0"
  "6w = 9z + 3"              => "3z − 2w = −1"
  "x + 6y + 4 = x + 10z + 4" => "3y − 5z = 0"
}
