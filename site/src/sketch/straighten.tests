import ../puzzles/assortment { puzzle_of }
import ../puzzles/book { patterns }
import ../puzzles/fresh { fresh_puzzle }
import ../puzzles/grade { Grade }
import ../rules/game { Puzzle }
import ../rules/panel { Panel }
import ../rules/plan { indexes, last_line }
import ./canvas { rect_of }
import ./rough { rough_layout }
import ./stages { in_order_of_hints, orders_of_play, shuffled_sides, thinnest }

// Where the lines truly are, worked out from all of the sides.
fn true_places(leaves: [Box], sides: [Int]) -> List<Int> {
  var places = List.filled(last_line(leaves) + 1, 0)
  for leaf in indexes(leaves.size).sorted_by(leaf => leaves[leaf].left) {
    places[leaves[leaf].right] = places[leaves[leaf].left] + sides[leaf]
  }

  places
}

fn true_layout(panel: Panel) -> Layout {
  leaves = panel.plan.leaves
  Layout {
    across: true_places(leaves, panel.answer()),
    down: true_places(flip_all(leaves), panel.answer()),
  }
}

fn centered(places: [Int]) -> List<F64> {
  places.map(place => F64(place) - F64(places.sum()) / F64(places.size))
}

fn dot(one: [F64], other: [F64]) -> F64 {
  var total = 0.0
  for at, number in one { total += number * other[at] }
  total
}

// How far a drawing's lines are from their true places, once it's been moved and scaled to fit
// best.
fn error(drawn: Layout, truth: Layout) -> F64 {
  one = centered(drawn.across) + centered(drawn.down)
  other = centered(truth.across) + centered(truth.down)
  max(0.0, 1.0 - dot(one, other) * dot(one, other) / dot(one, one) / dot(other, other)).sqrt()
}

// Checks the drawing after each side but the first `given`, which were there from the start.
fn check_each_step(panel: Panel, settled: [Settled], given: Size) {
  (plan, truth, rough) = (panel.plan, true_layout(panel), rough_layout(panel.plan))
  var last_error = error(rough, truth)
  expect thinnest(plan, rough, settled[..given]) >= 0.025
  for count in given + 1..=settled.size {
    layout = straightened(plan, rough, settled[..count], given)
    expect Plan.of(plan.leaves.map(leaf => layout.place(leaf))) == plan
    room = thinnest(plan, layout, settled[..count])
    expect room >= 0.025

    // The drawing may stand still only if some leaf has no room to spare.
    expect error(layout, truth) < last_error
      or (error(layout, truth) == last_error and room < 0.0252)
    last_error = error(layout, truth)
  }

  expect last_error < 0.0002
}

// Settles the sides in a random order, from one given and from two.
fn check_straightening(panel: Panel, seed: Int) {
  for given in 1..=2 { check_each_step(panel, shuffled_sides(panel, seed), given) }
}

fn check_as_played(puzzle: Puzzle) {
  for settled in orders_of_play(puzzle) {
    check_each_step(puzzle.panel, settled, puzzle.givens.size)
  }
}

test "each settled side brings the drawing closer to the truth, and the same leaves still meet" {
  set_time_limit(120s)
  for pattern in patterns {
    for seed in 0..10 { check_straightening(pattern.puzzle.panel, seed) }
  }
}

test "fresh panels straighten too" {
  set_time_limit(120s)
  for seed in 0..40 { check_straightening(puzzle_of(seed).panel, seed) }
}

test "a puzzle straightens from its own givens, of which an Apprentice panel has two" {
  set_time_limit(120s)
  for pattern in patterns { check_as_played(pattern.puzzle) }
  for number in 1..=25 {
    for grade in Grade.all { check_as_played(fresh_puzzle(grade, number)) }
  }
}

test "a leaf is kept no wider than it has to be, and the rest goes on straightening round it" {
  puzzle = fresh_puzzle(:gilder, 5)
  (plan, truth) = (puzzle.panel.plan, true_layout(puzzle.panel))
  (rough, settled) = (rough_layout(plan), in_order_of_hints(puzzle))
  for count in 7..=8 {
    layout = straightened(plan, rough, settled[..count], 1)
    expect 0.025 <= thinnest(plan, layout, settled[..count]) < 0.0251

    // Leaf 10 is truly wider than its room, so keeping that costs nothing.
    earlier = straightened(plan, rough, settled[..count - 1], 1)
    squeezed = earlier.toward(nearest_fit(plan, earlier, settled[..count]), pull)
    expect error(layout, truth) < error(squeezed, truth)
  }
}

test "a leaf that's settled needs no room" {
  panel = patterns[19].puzzle.panel
  settled = shuffled_sides(panel, 1).sorted_by(it => it.side)
  layout = straightened(panel.plan, rough_layout(panel.plan), settled[..20], 1)
  expect settled[0].side == 2 and rect_of(layout, panel.plan.leaves[settled[0].leaf]).width < 20.0
}

test "the givens alone leave the sketch as rough as it was" {
  plan = patterns[0].puzzle.panel.plan
  givens = [Settled { leaf: 2, side: 7 }, Settled { leaf: 3, side: 8 }]
  expect straightened(plan, rough_layout(plan), givens, 2) == rough_layout(plan)
}
