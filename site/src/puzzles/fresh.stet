// Makes a new puzzle of any grade. The same seed always gives the same puzzle.
import random
import ../rules/game { Puzzle }
import ../rules/grading { letters_needed }
import ../rules/plan { indexes }
import ./grade { Grade }
import ./network { Network }
import ./squaring { panels_of }

// Larger sides make for tiresome sums, and with smaller ones there are few panels to be had.
const largest_side = 150

pub fn fresh_puzzle(grade: Grade, seed: Int) -> Puzzle {
  claim letters_needed(result.panel.plan, result.givens) == grade.letters

  var rng = random.stream(seed, grade.letters)

  // Good panels grow rarer with each leaf, so choosing again at each try would favor small ones.
  leaves = rng.between(grade.fewest_leaves, grade.most_leaves)
  loop {
    for panel in panels_of(Network.random(edit rng, leaves + 1), largest_side) {
      // A small given keeps the constants small, as they're all multiples of it.
      smallest = indexes(leaves).sorted_by(leaf => panel.answer()[leaf])[..leaves / 3 + 1]
      for _ in 0..3 {
        givens = rng.sample(smallest, grade.givens)
        if letters_needed(panel.plan, givens) == grade.letters { return Puzzle { panel, givens } }
      }
    }
  }
}
