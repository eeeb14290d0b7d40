// Pulls the rough sketch toward its true proportions. All that it's given are the plan and the
// sides that are settled, so an unsolved size can have no part in the result.
//
// Each new side moves the drawing partway to the nearest one that fits all that's known. The
// drawings that fit form a convex set, and the true one is among them. So the move brings the
// drawing closer to the truth, without our knowing where that is.
import ../rules/box { Box, flip_all }
import ../rules/game { Settled }
import ../rules/plan { Plan, orders_of }
import ./layout { Layout }
import ./room { has_room, toward_with_room }
import ./ties { Tie, tied }

// Each side takes the drawing this share of the way, except that the last takes it all the way.
const pull = 0.45
const sweeps = 200

// `settled` is in the order in which the sides were found, and the first `given` were there from
// the start.
pub fn straightened(plan: Plan, rough: Layout, settled: [Settled], given: Size) -> Layout {
  claim if settled.size <= given { result == rough }
  claim if has_room(plan, rough, []) { has_room(plan, result, settled) }

  var layout = rough
  for count in given + 1..=settled.size {
    share = if count == plan.leaves.size { 1.0 } else { pull }
    fit = nearest_fit(plan, layout, settled[..count])
    layout = toward_with_room(plan, layout, fit, share, settled[..count])
  }

  layout
}

// The nearest drawing that meets all the ties at some scale, which both directions share.
fn nearest_fit(plan: Plan, layout: Layout, settled: [Settled]) -> Layout {
  (across, down) = (ties(plan.leaves, settled), ties(flip_all(plan.leaves), settled))
  var drawn = 0.0, squares = 0.0
  for it in settled {
    box = layout.place(plan.leaves[it.leaf])
    drawn += F64(it.side * (box.width() + box.height()))
    squares += F64(2 * it.side * it.side)
  }

  // The scale starts at its best guess, and gives way to a push much more easily than the lines do.
  places = tied(layout.places(), across, down, sweeps, scale: drawn / squares, give: 40.0 / squares)
  Layout.faithful(plan, places)
}

// The true panel meets every one of these, since no two of its lines that meet are under 1 apart.
fn ties(leaves: [Box], settled: [Settled]) -> List<Tie> {
  // The only sizes that pull on the drawing are the settled ones, each on its own leaf.
  claim every tie in result {
    if tie.is_rigid {
      any it in settled {
        identical(tie.length, F64(it.side))
          and tie.first == leaves[it.leaf].left
          and tie.second == leaves[it.leaf].right
      }
    } else {
      tie.length == 1.0
    }
  }

  loose = orders_of(leaves).map(order => {
    Tie { first: order.first, second: order.second, length: 1.0, is_rigid: false }
  })

  loose + settled.map(it => {
    box = leaves[it.leaf]
    Tie { first: box.left, second: box.right, length: F64(it.side), is_rigid: true }
  })
}
