// The gilder's first sketch. It's drawn from the plan alone, so it can't give a size away.
import random { Rng }
import ../rules/box { Box, flip_all }
import ../rules/plan { Order, Plan, last_line, orders_of }
import ./layout { Layout }
import ./places { Places, span }

const height_over_width = 0.8
const revisions = 120

// The least room that a draft leaves between the two lines of each order, in one direction.
data Spacing { orders: List<Order>, gaps: List<F64>, lines: Int }

// Spaces the lines at random, and then keeps any small change that makes the sketch less awkward.
pub fn rough_layout(plan: Plan) -> Layout {
  var rng = random.new(1925)
  var draft = [
    Spacing.random(plan.leaves, edit rng),
    Spacing.random(flip_all(plan.leaves), edit rng),
  ]
  var least = awkwardness(plan, draft[0].places(), draft[1].places())
  for revision in 0..revisions {
    edit spacing = draft[revision % 2]
    at = rng.below(spacing.gaps.size)
    earlier = replace(edit spacing.gaps[at], 0.5 + 2.0 * rng.float())
    revised = awkwardness(plan, draft[0].places(), draft[1].places())
    if revised < least { least = revised } else { draft[revision % 2].gaps[at] = earlier }
  }

  down = draft[1].places().map(it => it * height_over_width)
  Layout.faithful(plan, Places { across: draft[0].places(), down })
}

// A leaf is awkward if it looks like a square, or has little room to write in.
fn awkwardness(plan: Plan, across: [F64], down: [F64]) -> F64 {
  var total = 0.0
  for leaf in plan.leaves {
    width = across[leaf.right] - across[leaf.left]
    height = (down[leaf.bottom] - down[leaf.top]) * height_over_width
    (short, long) = (min(width, height), max(width, height))
    total += (0.12 / short).pow(4.0) + (1.3 * short / long).pow(12.0)
  }

  total
}

fn Spacing.random(leaves: [Box], edit rng: Rng) -> Spacing {
  orders = orders_of(leaves)
  var gaps = List<F64>()
  for order in orders {
    is_leaf = leaves.any(leaf => leaf.left == order.first and leaf.right == order.second)
    gaps.push(if is_leaf { 1.0 + rng.float() } else { 0.5 })
  }

  Spacing { orders, gaps, lines: last_line(leaves) + 1 }
}

// Places the lines from 0 to 1, halfway between being packed to the left and packed to the right.
fn Spacing.places(self) -> List<F64> {
  var from_left = List.filled(@lines, 0.0), from_right = List.filled(@lines, 0.0)
  for at, order in @orders {
    from_left[order.second] = max(from_left[order.second], from_left[order.first] + @gaps[at])
  }

  for at, order in reverse @orders {
    from_right[order.first] = max(from_right[order.first], from_right[order.second] + @gaps[at])
  }

  width = span(from_left)
  List.filled_by(@lines, line => (from_left[line] + width - from_right[line]) / (2.0 * width))
}
