// Checks a plan against the squares that it was read from. Reading a plan is intricate and checking
// one isn't, so it's the check that's proved.
import ./box { Box }
import ./plan { Plan, Seam, indexes }

// The plan's seams are just those of the squares. Each one is really there, and each of a leaf's
// four edges is on exactly one.
pub spec fn has_true_seams(plan: Plan, squares: [Box], frame: Box) -> Bool {
  (every seam in plan.seams { is_real(seam, squares, frame) }) and every leaf in 0..squares.size {
    plan.seams.count(seam => seam.is_upright and seam.before.has(leaf)) == 1
      and plan.seams.count(seam => seam.is_upright and seam.after.has(leaf)) == 1
      and plan.seams.count(seam => not seam.is_upright and seam.before.has(leaf)) == 1
      and plan.seams.count(seam => not seam.is_upright and seam.after.has(leaf)) == 1
  }
}

// The seam's two sides are unbroken columns that begin and end together. They touch, or else they
// are the whole of two opposite edges of the frame.
spec fn is_real(seam: Seam, squares: [Box], frame: Box) -> Bool {
  is_upright = seam.is_upright
  if not is_column(seam.before, squares, is_upright) { return false }
  if not is_column(seam.after, squares, is_upright) { return false }
  one = turned(squares[seam.before[0]], is_upright)
  other = turned(squares[seam.after[0]], is_upright)
  end = turned(squares[seam.before[seam.before.size - 1]], is_upright).bottom
  rim = turned(frame, is_upright)

  (every leaf in seam.before { turned(squares[leaf], is_upright).right == one.right })
    and (every leaf in seam.after { turned(squares[leaf], is_upright).left == other.left })
    and one.top == other.top
    and end == turned(squares[seam.after[seam.after.size - 1]], is_upright).bottom
    and if seam.is_rim {
      one.right == rim.right and other.left == rim.left and one.top == rim.top and end == rim.bottom
    } else {
      one.right == other.left
    }
}

spec fn is_column(leaves: [Int], squares: [Box], is_upright: Bool) -> Bool {
  leaves.size >= 1
    and (every leaf in leaves { 0 <= leaf < squares.size })
    and every at in 1..leaves.size {
      turned(squares[leaves[at - 1]], is_upright).bottom
        == turned(squares[leaves[at]], is_upright).top
    }
}

// A level seam is an upright one of the flipped panel.
spec fn turned(box: Box, is_upright: Bool) -> Box {
  if is_upright { box } else { box.flipped() }
}

// Two boxes of one drawing meet, in either direction, just if they do in the other.
pub spec fn meet_alike(one: [Box], other: [Box]) -> Bool {
  one.size == other.size and every a in 0..one.size {
    every b in 0..one.size {
      one[a].rests_on(one[b]) == other[a].rests_on(other[b])
        and one[a].is_left_of(one[b]) == other[a].is_left_of(other[b])
    }
  }
}

pub fn is_plan_of(plan: Plan, squares: [Box], frame: Box) -> Bool {
  claim if result {
    has_true_seams(plan, squares, frame) and meet_alike(plan.leaves, squares)
  }

  plan.seams.all(seam => is_found(seam, squares, frame))
    and indexes(squares.size).all(leaf => has_four_seams(plan, leaf))
    and have_same_contacts(plan.leaves, squares)
}

fn have_same_contacts(one: [Box], other: [Box]) -> Bool {
  claim if result { meet_alike(one, other) }

  if one.size != other.size { return false }
  for a in 0..one.size {
    for b in 0..one.size {
      if one[a].rests_on(one[b]) != other[a].rests_on(other[b]) { return false }
      if one[a].is_left_of(one[b]) != other[a].is_left_of(other[b]) { return false }
    }
  }

  true
}

fn has_four_seams(plan: Plan, leaf: Int) -> Bool {
  plan.seams.count(seam => seam.is_upright and seam.before.has(leaf)) == 1
    and plan.seams.count(seam => seam.is_upright and seam.after.has(leaf)) == 1
    and plan.seams.count(seam => not seam.is_upright and seam.before.has(leaf)) == 1
    and plan.seams.count(seam => not seam.is_upright and seam.after.has(leaf)) == 1
}

fn is_found(seam: Seam, squares: [Box], frame: Box) -> Bool {
  claim if result { is_real(seam, squares, frame) }

  one = edge_of(seam.before, squares, seam.is_upright, true) else return false
  other = edge_of(seam.after, squares, seam.is_upright, false) else return false
  if not seam.is_rim { return one == other }
  rim = if seam.is_upright { frame } else { frame.flipped() }
  one == Box { ..rim, left: rim.right } and other == Box { ..rim, right: rim.left }
}

// The right or left edges of these leaves as a box with no width, if they make one unbroken line.
fn edge_of(leaves: [Int], squares: [Box], is_upright: Bool, is_right: Bool) -> Box? {
  claim if result is some(edge) { is_edge(edge, leaves, squares, is_upright, is_right) }

  var line: Box? = none
  for at, leaf in leaves {
    invariant (line is none) == (at == 0)

    square = try squares.get(leaf)
    box = if is_upright { square } else { square.flipped() }
    x = if is_right { box.right } else { box.left }
    above = line else Box { left: x, top: box.top, right: x, bottom: box.top }
    if above.left != x or above.bottom != box.top { return none }
    line = Box { ..above, bottom: box.bottom }
  }

  line
}

spec fn is_edge(
  edge: Box,
  leaves: [Int],
  squares: [Box],
  is_upright: Bool,
  is_right: Bool,
) -> Bool {
  is_column(leaves, squares, is_upright)
    and edge.left == edge.right
    and edge.top == turned(squares[leaves[0]], is_upright).top
    and edge.bottom == turned(squares[leaves[leaves.size - 1]], is_upright).bottom
    and every leaf in leaves {
      box = turned(squares[leaf], is_upright)
      edge.left == if is_right { box.right } else { box.left }
    }
}
