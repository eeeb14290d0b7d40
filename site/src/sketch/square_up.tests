import ../puzzles/book { patterns }
import ../puzzles/fresh { fresh_puzzle }
import ../puzzles/grade { Grade }
import ../rules/game { Game, Puzzle }
import ./canvas { panel_rect, rect_of }
import ./rough { rough_layout }
import ./stages { orders_of_play, shuffled_sides, thinnest }
import ./straighten { straightened }

// How far each settled leaf's width and height are from its side, at the scale that fits them best.
// The sheet is 1000 wide.
fn misses(plan: Plan, layout: Layout, settled: [Settled]) -> List<F64> {
  sizes = settled.flat_map(it => {
    rect = rect_of(layout, plan.leaves[it.leaf])
    [(rect.width, F64(it.side)), (rect.height, F64(it.side))]
  })

  scale = sizes.sum(((drawn, side)) => drawn * side) / sizes.sum(((_, side)) => side * side)
  sizes.map(((drawn, side)) => (drawn - side * scale).abs())
}

// A slow model. It's the least that the panel can measure across, in true units, if the settled
// leaves are exact and the others have this room. There's none if they can't.
fn least_width(leaves: [Box], settled: [Settled], room: F64) -> F64? {
  var gaps = orders_of(leaves).map(order => (order.first, order.second, 1.0))
  for leaf, box in leaves {
    side = settled.first_where(it => it.leaf == leaf).map(it => F64(it.side))
    gaps.push((box.left, box.right, side else room))
    if side is some(exact) { gaps.push((box.right, box.left, -exact)) }
  }

  var places = List.filled(last_line(leaves) + 1, 0.0)
  for _ in 0..=places.size {
    earlier = copy places
    for (first, second, gap) in gaps {
      if places[first] + gap > places[second] + 1e-9 { places[second] = places[first] + gap }
    }

    if places == earlier { return places.last() }
  }

  none
}

// Whether any drawing has both the squares and a shade more than the least room. More room makes a
// larger panel, which is drawn smaller and so needs more again, but that soon levels off.
fn can_be_square(plan: Plan, settled: [Settled]) -> Bool {
  var room = 0.0
  for _ in 0..12 {
    width = least_width(plan.leaves, settled, room) else return false
    height = least_width(flip_all(plan.leaves), settled, room) else return false
    room = 25.1 * max(width / 908.0, height / 748.0)
  }

  true
}

// Returns whether the squares came out right.
fn check_stage(plan: Plan, sketch: Layout, settled: [Settled]) -> Bool {
  layout = squared_up(plan, sketch, settled)
  expect Plan.of(plan.leaves.map(leaf => layout.place(leaf))) == plan
  panel = panel_rect(layout)
  expect panel.x > 45.9 and panel.x + panel.width < 954.1
  expect panel.y > 45.9 and panel.y + panel.height < 794.1
  room = thinnest(plan, layout, settled)
  expect room >= 0.025
  if misses(plan, layout, settled).all(miss => miss < 0.25) { return true }
  expect room < 0.02505 and not can_be_square(plan, settled)
  expect misses(plan, layout, settled).sum(miss => miss * miss)
    < misses(plan, sketch, settled).sum(miss => miss * miss)
  false
}

// Returns whether each stage came out square.
fn check_each_stage(puzzle: Puzzle) -> List<Bool> {
  (plan, given) = (puzzle.panel.plan, puzzle.givens.size)
  rough = rough_layout(plan)
  var found = List<Bool>()
  for all in orders_of_play(puzzle) {
    for count in given..all.size {
      sketch = straightened(plan, rough, all[..count], given)
      found.push(check_stage(plan, sketch, all[..count]))
    }
  }

  found
}

test "the settled leaves are square whenever the room allows, and the same leaves still meet" {
  set_time_limit(120s)
  stages = patterns.flat_map(pattern => check_each_stage(pattern.puzzle))
  expect stages.has(true) and stages.has(false)
}

test "fresh panels square up too" {
  set_time_limit(120s)
  grade = each(Grade.all)
  for number in 1..=15 { _ = check_each_stage(fresh_puzzle(grade, number)) }
}

test "room comes first, where the squares would leave a leaf too little" {
  // With only the leaf of 1 unsolved, the true panel would draw it 23.4 wide.
  panel = patterns[0].puzzle.panel
  settled = shuffled_sides(panel, 1).filter(it => it.side != 1)
  sketch = straightened(panel.plan, rough_layout(panel.plan), settled, 2)
  expect not check_stage(panel.plan, sketch, settled)
  expect misses(panel.plan, squared_up(panel.plan, sketch, settled), settled).all(it => it < 1.6)
}

test "a blank leaf isn't squeezed to its least room where there's more to be had" {
  puzzle = patterns[2].puzzle
  (plan, givens) = (puzzle.panel.plan, Game(puzzle).settled)
  expect thinnest(plan, squared_up(plan, rough_layout(plan), givens), givens) > 0.05
}
