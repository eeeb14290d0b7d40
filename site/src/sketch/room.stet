// Keeps the same room for every unsolved leaf, so that it can be read however the rest is pulled.
//
// A leaf may truly be smaller than that room, so widening it could take the drawing further from
// true. How like the truth a drawing is comes to their dot product, over the drawing's own
// magnitude. Going toward the fit doesn't lessen that product, and nor does pushing apart two lines
// that are truly in that order. So any such move is safe if the magnitude hasn't grown, and we can
// tell that without knowing the truth.
import ../rules/box { Box, flip_all }
import ../rules/game { Settled }
import ../rules/plan { Plan, orders_of }
import ./canvas { Rect, rect_of, sheet_scale, sheet_width }
import ./layout { Layout }
import ./ties { Tie, tied }

pub const least_room = sheet_width / 40.0

// A leaf is widened by a hair more, so that rounding doesn't leave it short.
pub const widened_room = least_room * 1.001
const widenings = 3
const sweeps = 20
const halvings = 8

pub fn has_room(plan: Plan, layout: Layout, settled: [Settled]) -> Bool {
  for leaf, lines in plan.leaves {
    if is_unsolved(leaf, settled) and not is_roomy(rect_of(layout, lines)) { return false }
  }

  true
}

pub fn is_unsolved(leaf: Int, settled: [Settled]) -> Bool { not settled.any(it => it.leaf == leaf) }

fn is_roomy(rect: Rect) -> Bool { rect.width >= least_room and rect.height >= least_room }

// Goes this share of the way to the fit, and widens any unsolved leaf that's then too thin. It goes
// less far only where that wouldn't be safe.
pub fn toward_with_room(
  plan: Plan,
  from: Layout,
  fit: Layout,
  share: F64,
  settled: [Settled],
) -> Layout {
  claim result == from or has_room(plan, result, settled)

  // A move that leaves room as it is isn't held back at all.
  claim if has_room(plan, from.toward(fit, share), settled) { result == from.toward(fit, share) }

  free = from.toward(fit, share)
  if has_room(plan, free, settled) { return free }
  if safely_toward(plan, from, fit, share, settled) is some(layout) { return layout }
  var furthest = copy from, safe = 0.0, unsafe = share
  for _ in 0..halvings {
    middle = (safe + unsafe) / 2.0
    if safely_toward(plan, from, fit, middle, settled) is some(layout) {
      (furthest, safe) = (layout, middle)
    } else {
      unsafe = middle
    }
  }

  furthest
}

fn safely_toward(plan: Plan, from: Layout, fit: Layout, share: F64, settled: [Settled]) -> Layout? {
  claim if result is some(layout) { has_room(plan, layout, settled) }

  // It doesn't matter where a drawing lies.
  (start, goal) = (from.places().centered(), fit.places().centered())

  // The fit is taken at the scale at which it's nearest.
  scale = start.dot(goal) / goal.dot(goal)
  var moved = start.times(1.0 - share).plus(goal.times(share * scale))

  // Widening a leaf may widen the panel, which is then drawn smaller.
  for _ in 0..widenings {
    room = widened_room / sheet_scale(moved.width(), moved.height())
    across = room_ties(plan.leaves, moved.across, settled, room)
    down = room_ties(flip_all(plan.leaves), moved.down, settled, room)
    moved = tied(moved, across, down, sweeps)
  }

  layout = Layout.faithful(plan, moved)
  if moved.dot(moved) <= start.dot(start) and has_room(plan, layout, settled) {
    layout
  } else {
    none
  }
}

// The room isn't taken from anything else that's narrow, such as the place where two leaves meet.
fn room_ties(leaves: [Box], places: [F64], settled: [Settled], room: F64) -> List<Tie> {
  var ties = orders_of(leaves).map(order => {
    length = min(room, places[order.second] - places[order.first])
    Tie { first: order.first, second: order.second, length, is_rigid: false }
  })

  for leaf, lines in leaves {
    if not is_unsolved(leaf, settled) { continue }
    ties.push(Tie { first: lines.left, second: lines.right, length: room, is_rigid: false })
  }

  ties
}
