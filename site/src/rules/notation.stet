// How amounts are written and read.
import ./amount { Amount, Letter }

// This leaves room to write out a whole seam, and bounds how deep the brackets can go.
pub const longest_entry = 300

pub type Slip =
  | unreadable
  | too_large
  | too_long
  | letter_times_letter
  | divided_by_letter
  | divided_by_zero
  | not_exact

// Writes an amount as a person would, as in "2x + y − 7" or "13 − x".
pub fn written(amount: Amount) -> Text { terms(amount).join(" ") }

// Writes an amount that comes to zero as a line, such as "2x − y + 3z = −24".
pub fn written_line(line: Amount) -> Text {
  "{signed(letter_parts(line)).join(" ")} = {written(Amount { number: -line.number })}"
}

// The terms of an amount, each with its sign. Those that are added come first.
pub fn terms(amount: Amount) -> List<Text> {
  var parts = letter_parts(amount)
  if amount.number != 0 or parts.is_empty() { parts.push((amount.number, "")) }
  parts.sort_by(((count, _)) => count < 0)
  signed(parts)
}

fn letter_parts(amount: Amount) -> List<(Int, Text)> {
  amount.letters().map(letter => (amount.count(letter), copy letter.name))
}

fn signed(parts: [(Int, Text)]) -> List<Text> {
  var texts = List<Text>()
  for at, (count, name) in parts {
    size = if count.abs() == 1 and not name.is_empty() { "" } else { "{count.abs()}" }
    texts.push("{sign(count < 0, at == 0)}{size}{name}")
  }

  texts
}

table sign(is_negative: Bool, is_first: Bool) -> Str {
  true  | true  => "−"
  true  | false => "− "
  false | true  => ""
  false | false => "+ "
}

// Cuts text into its words and its sums, and each sum into terms that keep their signs.
pub fn phrases(text: Str) -> List<List<Text>> {
  var found = List<List<Text>>(), sign_before = ""
  for word in text.words() {
    if word is "+" | "−" | "×" | "=" | "≠" {
      sign_before += "{word} "
      continue
    }

    if sign_before.is_empty() or found.is_empty() { found.push([]) }
    found[found.size - 1].push(sign_before + word)
    sign_before = ""
  }

  found
}

// Reads what the player typed, which is an amount, or a letter and its amount, as in "x = 6".
pub fn parse_entry(entry: Str) -> (Letter?, Amount) {
  if entry.trim().char_count() > longest_entry { fail Slip.too_long }
  (name, some(rest)) = entry.cut('=') else return (none, parse(entry))
  letter = Letter.from_name(name.trim().lower_ascii()) else fail Slip.unreadable
  (letter, parse(rest))
}

// Reads an amount, and does any arithmetic in it, as in "63 / 9" or "2(x+3) - (y-1)".
pub fn parse(entry: Str) -> Amount {
  tidy = entry.replace("−", "-").replace("×", "*").replace("÷", "/").trim().lower_ascii()
  if tidy.char_count() > longest_entry { fail Slip.too_long }
  var reader = Reader { bytes: tidy.into_bytes() }
  amount = reader.sum()
  if reader.next() is not none { fail Slip.unreadable }
  amount
}

type Reader { bytes: List<u8>, at: Int = 0 }

fn Reader.next(self) -> u8? { @bytes.get(@at) }

fn Reader.skip(edit self, byte: u8) -> Bool {
  @skip_spaces()
  if @next() != byte { return false }
  @at += 1
  true
}

fn Reader.skip_spaces(edit self) {
  while @next() == ' ' { @at += 1 }
}

fn Reader.sum(edit self) -> Amount fails Slip {
  var total = if @skip('-') { @product().times(-1) } else { @product() }
  loop {
    if @skip('+') {
      total = modest(total.plus(@product()))
    } else if @skip('-') {
      total = modest(total.minus(@product()))
    } else {
      return total
    }
  }
}

fn Reader.product(edit self) -> Amount fails Slip {
  var total = @term()
  loop {
    if @skip('*') {
      total = modest(multiply(total, @term()))
    } else if @skip('/') {
      total = divide(total, @term())
    } else {
      return total
    }
  }
}

fn multiply(one: Amount, other: Amount) -> Amount {
  if other.is_number() { return one.times(other.number) }
  if not one.is_number() { fail Slip.letter_times_letter }
  other.times(one.number)
}

fn divide(whole: Amount, divisor: Amount) -> Amount {
  if not divisor.is_number() { fail Slip.divided_by_letter }
  if divisor.number == 0 { fail Slip.divided_by_zero }
  whole.divided(divisor.number) else fail Slip.not_exact
}

// A number, a letter or a bracket, or a number that multiplies one of the last two.
fn Reader.term(edit self) -> Amount fails Slip {
  count = @number()
  match (count, @unit()) {
    (some(factor), some(unit)) => modest(unit.times(factor))
    (none, some(unit)) => unit
    (some(number), none) => Amount { number }
    (none, none) => fail Slip.unreadable
  }
}

fn Reader.unit(edit self) -> Amount? fails Slip {
  if @skip('(') {
    inner = @sum()
    if not @skip(')') { fail Slip.unreadable }
    return inner
  }

  for letter in Letter.all {
    if @skip(letter.name[0]) { return Amount.of(letter) }
  }

  none
}

fn Reader.number(edit self) -> Int? fails Slip {
  @skip_spaces()
  var number: Int? = none
  while @next()?.to_digit(10) is some(digit) {
    number = modest(Amount { number: (number else 0) * 10 + Int(digit) }).number
    @at += 1
  }

  number
}

fn modest(amount: Amount) -> Amount {
  if not amount.is_modest() { fail Slip.too_large }
  amount
}
