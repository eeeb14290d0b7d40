import random
import ../puzzles/book { patterns }
import ../puzzles/fresh { fresh_puzzle }
import ../puzzles/grade { Grade }
import ../rules/panel { Panel }
import ../rules/plan { indexes, last_line }
import ./rough { rough_layout }

// Where the lines truly are, worked out from all of the sides.
fn true_places(leaves: [Box], sides: [Int]) -> List<Int> {
  var places = List.filled(last_line(leaves) + 1, 0)
  for leaf in indexes(leaves.size).sorted_by(leaf => leaves[leaf].left) {
    places[leaves[leaf].right] = places[leaves[leaf].left] + sides[leaf]
  }

  places
}

fn true_layout(panel: Panel) -> Layout {
  leaves = panel.plan.leaves
  Layout {
    across: true_places(leaves, panel.sides),
    down: true_places(flip_all(leaves), panel.sides),
  }
}

fn centered(places: [Int]) -> List<F64> {
  places.map(place => F64(place) - F64(places.sum()) / F64(places.size))
}

fn dot(one: [F64], other: [F64]) -> F64 {
  var total = 0.0
  for at, number in one { total += number * other[at] }
  total
}

// How far a drawing's lines are from their true places, once it's been moved and scaled to fit
// best.
fn error(drawn: Layout, truth: Layout) -> F64 {
  one = centered(drawn.across) + centered(drawn.down)
  other = centered(truth.across) + centered(truth.down)
  max(0.0, 1.0 - dot(one, other) * dot(one, other) / dot(one, one) / dot(other, other)).sqrt()
}

// Settles the sides in a random order, and checks the drawing after each.
fn check_straightening(panel: Panel, seed: Int) {
  (plan, truth, rough) = (panel.plan, true_layout(panel), rough_layout(panel.plan))
  var rng = random.new(seed)
  var settled = indexes(panel.sides.size).map(leaf => Settled { leaf, side: panel.sides[leaf] })
  rng.shuffle(edit settled)

  var last_error = error(rough, truth)
  for count in 2..=settled.size {
    layout = straightened(plan, rough, settled[..count], 1)
    expect Plan.of(plan.leaves.map(leaf => layout.place(leaf))) == plan
    expect error(layout, truth) < last_error
    last_error = error(layout, truth)
  }

  expect last_error < 0.0002
}

test "each settled side brings the drawing closer to the truth, and the same leaves still meet" {
  set_time_limit(120s)
  for pattern in patterns {
    for seed in 0..10 { check_straightening(pattern.puzzle.panel, seed) }
  }
}

test "fresh panels straighten too" {
  set_time_limit(120s)
  for seed in 0..40 {
    check_straightening(fresh_puzzle(Grade.all[seed % 4], seed).panel, seed)
  }
}

test "the givens alone leave the sketch as rough as it was" {
  plan = patterns[0].puzzle.panel.plan
  givens = [Settled { leaf: 2, side: 7 }, Settled { leaf: 3, side: 8 }]
  expect straightened(plan, rough_layout(plan), givens, 2) == rough_layout(plan)
}
