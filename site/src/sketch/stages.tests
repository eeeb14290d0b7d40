// What the tests of the sketch share: orders in which to settle the sides, and a measure of room.
import random
import ../play/hints { move_for }
import ../rules/game { Game, Puzzle, Settled }
import ../rules/panel { Panel }
import ../rules/plan { Plan, indexes }
import ../rules/solver { next_step }
import ./canvas { rect_of, sheet_width }
import ./layout { Layout }

// The least that any unsolved leaf measures, across or down, as a share of the sheet's width.
pub fn thinnest(plan: Plan, layout: Layout, settled: [Settled]) -> F64 {
  var least = sheet_width
  for leaf, lines in plan.leaves {
    if settled.any(it => it.leaf == leaf) { continue }
    rect = rect_of(layout, lines)
    least = min(least, min(rect.width, rect.height))
  }

  least / sheet_width
}

pub fn shuffled_sides(panel: Panel, seed: Int) -> List<Settled> {
  var rng = random.new(seed)
  var settled =
    indexes(panel.answer().size).map(leaf => Settled { leaf, side: panel.answer()[leaf] })
  rng.shuffle(edit settled)
  settled
}

pub fn in_order_of_hints(puzzle: Puzzle) -> List<Settled> {
  var game = Game(puzzle)
  while next_step(game.board) is some(step) { _ = game.play(move_for(step)) }
  game.settled
}

// Each starts from the puzzle's own givens. They go on in the hints' order, in a random one, and
// with the largest first, which leaves the least room for the rest.
pub fn orders_of_play(puzzle: Puzzle) -> List<List<Settled>> {
  givens = Game(puzzle).settled
  rest = shuffled_sides(puzzle.panel, 1).filter(it => not puzzle.givens.has(it.leaf))
  [in_order_of_hints(puzzle), givens + rest, givens + rest.sorted_by(it => -it.side)]
}
