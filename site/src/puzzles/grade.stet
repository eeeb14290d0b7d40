// The grades, in order of how many letters they take. The last columns shape a fresh panel.
pub table Grade | title: Str   | letters: Int | givens: Int | fewest_leaves: Int | most_leaves: Int {
  apprentice    | "Apprentice" | 0            | 2           | 11                 | 14
  journeyman    | "Journeyman" | 1            | 1           | 10                 | 14
  gilder        | "Gilder"     | 2            | 1           | 12                 | 16
  master        | "Master"     | 3            | 1           | 15                 | 17
}

pub fn letters_in_words(count: Int) -> Text {
  match count {
    0 => "no letters"
    1 => "one letter"
    2 => "two letters"
    3 => "three letters"
    else => "{count} letters"
  }
}
