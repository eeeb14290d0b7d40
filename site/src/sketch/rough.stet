// The gilder's first sketch. It's drawn from the plan alone, so it can't give a size away.
import random { Rng }
import ../rules/box { Box, flip_all }
import ../rules/plan { Order, Plan, last_line, orders_of }
import ./layout { Layout, span }

const height_over_width = 0.8
const drafts = 40

// Of several drafts, this takes the one whose worst leaf is the least like a square or a sliver.
pub fn rough_layout(plan: Plan) -> Layout {
  var rng = random.new(1925), layouts = List<Layout>()
  sideways = flip_all(plan.leaves)
  (across_orders, down_orders) = (orders_of(plan.leaves), orders_of(sideways))
  for _ in 0..drafts {
    across = draft(plan.leaves, across_orders, edit rng)
    down = draft(sideways, down_orders, edit rng)
    layouts.push(Layout.faithful(plan, across, down.map(place => place * height_over_width)))
  }

  layouts.max_by(layout => plan.leaves.map(leaf => merit(layout.place(leaf))).min() else 0)
    else panic("there are drafts")
}

// It's 0 for a square, and is highest for a rectangle that's plainly not one and has room to write
// in.
fn merit(box: Box) -> Int {
  (short, long) = (min(box.width(), box.height()), max(box.width(), box.height()))
  min(5 * (long - short) * 10_000 / short, short)
}

// Places the lines from 0 to 1, halfway between being packed to the left and packed to the right.
fn draft(leaves: [Box], orders: [Order], edit rng: Rng) -> List<F64> {
  var gaps = List<F64>()
  for order in orders {
    is_leaf = leaves.any(leaf => leaf.left == order.first and leaf.right == order.second)
    gaps.push(if is_leaf { 1.0 + rng.float() } else { 0.5 })
  }

  lines = last_line(leaves) + 1
  var from_left = List.filled(lines, 0.0), from_right = List.filled(lines, 0.0)
  for at, order in orders {
    from_left[order.second] = max(from_left[order.second], from_left[order.first] + gaps[at])
  }

  for at, order in reverse orders {
    from_right[order.first] = max(from_right[order.first], from_right[order.second] + gaps[at])
  }

  width = span(from_left)
  List.filled_by(lines, line => (from_left[line] + width - from_right[line]) / (2.0 * width))
}
