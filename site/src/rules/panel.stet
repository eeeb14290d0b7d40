// A panel is a rectangle that's covered by squares of different sizes.
import ./box { Box, are_all_apart, fill, has_crossing, is_covered, is_square }
import ./plan { Plan, Seam, in_plan_order }
import ./survey { has_true_seams, is_plan_of, meet_alike }

pub type Panel {
  pub readonly plan: Plan,
  sides: List<Int>,
  squares: List<Box>,
  width: Int,
  height: Int,
}
  claim @sides.size == @plan.leaves.size
  // Each leaf is a square of its side, and together they cover the panel with no gap or overlap.
  claim @squares.size == @sides.size and every leaf, square in @squares {
    is_square(square) and square.right - square.left == @sides[leaf]
  }
  claim @width >= 1 and @height >= 1 and fill(@squares, @width, @height)
  claim not has_crossing(@squares)
  // The plan has just the squares' seams, and the same leaves meet in it.
  claim has_true_seams(@plan, @squares, Box { left: 0, top: 0, right: @width, bottom: @height })
  claim meet_alike(@plan.leaves, @squares)
  claim every side in @sides { side >= 1 }
  // No two leaves are the same size.
  claim every later in 0..@sides.size {
    every earlier in 0..later { @sides[earlier] != @sides[later] }
  }
  claim every seam in @plan.seams { balances(seam, @sides) }

// Every leaf's side. package.stet says who may ask, and no code that draws is among them.
pub fn Panel.answer(self) -> [Int] { @sides }

// The leaves on either side of a seam have equal totals.
pub spec fn balances(seam: Seam, sides: [Int]) -> Bool { are_level(seam.before, seam.after, sides) }

pub spec fn are_level(one: [Int], other: [Int], sides: [Int]) -> Bool {
  (every leaf in one { 0 <= leaf < sides.size })
    and (every leaf in other { 0 <= leaf < sides.size })
    and one.sum(leaf => sides[leaf]) == other.sum(leaf => sides[leaf])
}

// Lays squares with these sides across a panel, each in the highest gap that's left, and leftmost
// among those. This is Bouwkamp's notation. The result is none unless they make a panel.
pub fn Panel.lay(width: Int, sides: [Int]) -> Panel? {
  squares = try lay_squares(width, sides)
  if has_crossing(squares) { return none }
  Panel.checked(Plan.of(squares), in_plan_order(squares), width, height_of(squares))
}

fn Panel.checked(take plan: Plan, take squares: List<Box>, width: Int, height: Int) -> Panel? {
  proved require width >= 1 and height >= 1 and fill(squares, width, height)
  proved require not has_crossing(squares) and every square in squares { is_square(square) }

  sides = squares.map(square => square.width())
  if sides.size != plan.leaves.size or sides.any(side => side < 1) { return none }
  if has_repeat(sides) or not plan.seams.all(seam => is_balanced(seam, sides)) { return none }
  if not is_plan_of(plan, squares, Box { left: 0, top: 0, right: width, bottom: height }) {
    panic("the plan was misread from its squares")
  }

  Panel { plan, sides, squares, width, height }
}

fn has_repeat(sides: [Int]) -> Bool {
  for later, side in sides {
    if sides[..later].has(side) { return true }
  }

  false
}

fn is_balanced(seam: Seam, sides: [Int]) -> Bool {
  claim result == balances(seam, sides)

  seam.before.all(leaf => 0 <= leaf < sides.size)
    and seam.after.all(leaf => 0 <= leaf < sides.size)
    and seam.before.sum(leaf => sides[leaf]) == seam.after.sum(leaf => sides[leaf])
}

fn height_of(squares: [Box]) -> Int { squares.map(square => square.bottom).max() else 0 }

// The result is none if a square doesn't fit its gap, or if the last ones leave a ragged edge.
pub fn lay_squares(width: Int, sides: [Int]) -> List<Box>? {
  claim if result is some(laid) {
    width >= 1 and height_of(laid) >= 1 and fill(laid, width, height_of(laid))
  }

  claim if result is some(laid) {
    laid.size == sides.size and every at, square in laid {
      is_square(square) and square.right - square.left == sides[at]
    }
  }

  if width < 1 or sides.is_empty() { return none }
  var depths = List.filled(width, 0), squares = List<Box>()
  for done, side in sides {
    invariant depths.size == width and squares.size == done and are_all_apart(squares)
    invariant every at, square in squares {
      is_square(square) and square.right - square.left == sides[at]
    }

    // Each column is covered down to its depth, and no further.
    invariant every x in 0..width {
      depths[x] >= 0 and every y in 0..depths[x] { is_covered(squares, x, y) }
    }

    invariant every square in squares {
      0 <= square.left < square.right <= width
        and square.top >= 0
        and every x in square.left..square.right { square.bottom <= depths[x] }
    }

    top = try depths.min()
    left = try depths.find(top)
    if side < 1 or side > width - left { return none }
    if depths[left..left + side].any(depth => depth != top) { return none }
    depths[left..left + side].fill(top + side)
    squares.push(Box { left, top, right: left + side, bottom: top + side })
  }

  if depths.min() != depths.max() { return none }
  squares
}
