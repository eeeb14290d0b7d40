// What the page says about a move.
import ../rules/amount { largest_count, largest_number }
import ../rules/board { Board }
import ../rules/equation { Equation }
import ../rules/game { Game }
import ../rules/lines { Combination, equations }
import ../rules/move { Outcome, Refusal }
import ../rules/notation { longest_entry, terms, written, written_line }

pub type Tone = plain | good | bad
pub data Notice { text: Text, tone: Tone = :plain }

// A leaf as a term of a sum. One that's blank is a question mark.
pub fn term_of(board: Board, leaf: Int, is_alone: Bool) -> Text {
  amount = board.marks[leaf].amount() else return "?"
  if is_alone or terms(amount).size == 1 { written(amount) } else { "({written(amount)})" }
}

// Sides that differ by some letters may yet be equal, so the page mustn't say that they aren't.
pub table Relation | sign: Str {
  equal            | "="
  unequal          | "≠"
  in_doubt         | "against"
}

pub fn relation(board: Board, seam_number: Int) -> Relation {
  if board.is_unbalanced(seam_number) { return :unequal }
  if board.is_clashing(seam_number) { :in_doubt } else { :equal }
}

// A seam as a sum, such as "15 = 7 + 8".
pub fn seam_sum(board: Board, seam_number: Int) -> Text {
  seam = board.plan.seams[seam_number]
  "{side_sum(board, seam.before)} {relation(board, seam_number).sign} {side_sum(board, seam.after)}"
}

// The same, with a question mark for this leaf, whatever has been penciled on it.
pub fn seam_question(board: Board, seam_number: Int, leaf: Int) -> Text {
  var clean = copy board
  clean.rub_out(leaf)
  seam_sum(clean, seam_number)
}

fn side_sum(board: Board, leaves: [Int]) -> Text {
  leaves.map(leaf => term_of(board, leaf, leaves.size == 1)).join(" + ")
}

pub fn equation_text(equation: Equation) -> Text {
  "{written(equation.before)} = {written(equation.after)}"
}

// An equation that a move has added to those on the board.
pub fn new_equation(before: Game, after: Game) -> Equation? {
  (earlier, later) = (equations(before.board), equations(after.board))
  if later.size <= earlier.size { return none }
  later.first_where(equation => not earlier.has(equation))
}

pub fn tell(outcome: Outcome, before: Game, after: Game) -> Notice {
  if new_equation(before, after) is some(equation) {
    return good("That closes a seam, which gives you an equation: {equation_text(equation)}.")
  }

  board = after.board
  match outcome {
    :inked(seam) => good("The seam balances: {seam_sum(board, seam)}.")
    :penciled => Notice {
      text: "No seam bears that out yet, so it stays in pencil until one does.",
    }
    :clashed(seam) if relation(board, seam) == :unequal =>
      bad("That doesn't balance: {seam_sum(board, seam)}.")
    :clashed(seam) => bad("The seam's two sides don't read the same: {seam_sum(board, seam)}.")
    :named(letter) => good(
      "This side is now {letter.name}. Carry it along a seam, and write a neighbor in terms of it."
    )
    :replaced(letter, by) => good("So {letter.name} = {written(by)}, wherever it was written.")
    :settled_alone(side) =>
      good("The equations fix this side at {side}. The other leaves keep their letters.")
    :rubbed_out => Notice { text: "Rubbed out." }
    :took_back(letter) => Notice {
      text: "Rubbed out {letter.name}, and everything that was written with it.",
    }
    :balanced_throughout => good("Every seam balances.")
    :combined(pair) => good(working(pair))
    :rubbed_out_line(line) => Notice { text: "Rubbed out {written_line(line)}." }
  }
}

// Which multiples of two lines were taken, and what came of it.
fn working(pair: Combination) -> Text {
  multiples = pair.multiples()
  first = "{multiples.0.abs()} × ({written_line(pair.first)})"
  second = "{multiples.1.abs()} × ({written_line(pair.second)})"
  taken = match (multiples.0 < 0, multiples.1 < 0) {
    (true, _) => "{second} minus {first}"
    (_, true) => "{first} minus {second}"
    else => "{first} plus {second}"
  }

  ending = if pair.sum(multiples) == pair.line() { "" } else { " in lowest terms" }
  "{taken} cancels {pair.letter.name}, and leaves {written_line(pair.line())}{ending}."
}

pub fn explain(refusal: Refusal) -> Notice {
  bad(match refusal {
    :slip(:unreadable) =>
      "That can't be read. Write a number or a sum, such as 12, 18 − 4 or 2x + 3."
    :slip(:too_large) => "That's too large to write. An amount can have up to {largest_count} of a letter, and a number up to {largest_number.with_commas()}."
    :slip(:too_long) => "That's too long. An entry can have up to {longest_entry} characters."
    :slip(:letter_times_letter) => "A letter can't be multiplied by a letter, only by a number."
    :slip(:divided_by_letter) => "You can't divide by a letter, only by a number."
    :slip(:divided_by_zero) => "You can't divide by zero."
    :slip(:not_exact) => "That division isn't exact. Every part has to come out whole."
    :already_settled => "This leaf is already settled. Pick another."
    :not_positive => "A side is a whole number, and at least 1."
    :unknown_letter(letter) =>
      "No leaf is called {letter.name}. To name one, write {letter.name} on it by itself."
    :in_ink => "The seams bear this out, so it's in ink. It goes only if its letter is rubbed out."
    :contradicted => "That doesn't agree with the seams. Check your working."
    :not_yet_shown => "The seams don't show that yet. Carry on until they give enough equations."
    :no_simpler => "That's true, but no simpler. Write a letter's value on the leaf that it names."
    :needs_fractions => "That's true, but it would take fractions of a letter. Carry on until you can write a letter's value on its own leaf."
    :grows_too_large => "That's true, but it would make an amount too large to write. Carry on with both letters, or rub one out."
    :no_such_lines => "The lines have changed. Pick again."
    :flawed(:no_letters) => "That would leave no letters, since those two lines say the same thing."
    :flawed(:repeated(line)) => "That gives {written_line(line)}, which is already there."
    :flawed(:too_large) => "That would be too large to write. A line can have up to {largest_count} of a letter, and a number up to {largest_number.with_commas()}."
  })
}

// Why an entry was refused, if one was, and then the rest that there is to say.
pub fn after_refusal(refusal: Refusal?, rest: Str) -> Notice {
  if refusal is some(reason) { bad("{explain(reason).text} {rest}") } else { Notice { text: rest } }
}

fn good(text: Str) -> Notice { Notice { text, tone: :good } }

fn bad(text: Str) -> Notice { Notice { text, tone: :bad } }
