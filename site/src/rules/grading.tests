import ../puzzles/book { Pattern, patterns }
import ../puzzles/fresh { fresh_puzzle }
import ../puzzles/grade { Grade }

// A slow model of the grade, which tries every set of leaves and shares no code with the search.
fn fewest_letters(plan: Plan, givens: [Int]) -> Int {
  var letters = 0
  while not can_finish(plan, givens, 0, letters) { letters += 1 }
  letters
}

fn can_finish(plan: Plan, known: [Int], from: Int, letters: Int) -> Bool {
  if letters == 0 { return reaches_all(plan, known) }
  indexes(plan.leaves.size)[from..]
    .any(leaf => can_finish(plan, known + [leaf], leaf + 1, letters - 1))
}

fn reaches_all(plan: Plan, known: [Int]) -> Bool {
  for seam in plan.seams {
    if (seam.before + seam.after).filter(leaf => not known.has(leaf)) is [blank] {
      return reaches_all(plan, known + [blank])
    }
  }

  indexes(plan.leaves.size).all(leaf => known.has(leaf))
}

test "each panel in the book has the grade that a full search gives it" {
  Pattern { puzzle, grade, .. } = patterns[each(0..patterns.size)]
  expect grade.letters == fewest_letters(puzzle.panel.plan, puzzle.givens)
}

test "so does each fresh panel" {
  set_time_limit(120s)
  grade = Grade.all[each(0..4)]
  for number in 1..=50 {
    puzzle = fresh_puzzle(grade, number)
    expect grade.letters == fewest_letters(puzzle.panel.plan, puzzle.givens)
  }
}

test "a full search agrees on the book's panels, whichever one or two sides are given" {
  set_time_limit(120s)
  plan = patterns[each(0..patterns.size)].puzzle.panel.plan
  for first in 0..plan.leaves.size {
    expect letters_needed(plan, [first]) == fewest_letters(plan, [first])
    for second in 0..first {
      expect letters_needed(plan, [first, second]) == fewest_letters(plan, [first, second])
    }
  }
}
