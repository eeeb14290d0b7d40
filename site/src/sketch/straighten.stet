// Pulls the rough sketch toward its true proportions. All that it's given are the plan and the
// sides that are settled, so an unsolved size can have no part in the result.
//
// Each new side moves the drawing partway to the nearest one that fits all that's known. The
// drawings that fit form a convex set, and the true one is among them. So the move brings the
// drawing closer to the truth, without our knowing where that is.
import ../rules/box { Box, flip_all }
import ../rules/game { Settled }
import ../rules/plan { Plan, orders_of }
import ./layout { Layout, as_floats }
import ./room { has_room, toward_with_room }
import ./ties { Tie, tied }

// Each side takes the drawing this share of the way, except that the last takes it all the way.
const pull = 0.45
const sweeps = 200

// `settled` is in the order in which the sides were found, and the first `given` were there from
// the start.
pub fn straightened(plan: Plan, rough: Layout, settled: [Settled], given: Size) -> Layout {
  claim if settled.size <= given { result == rough }
  claim if has_room(plan, rough, []) { has_room(plan, result, settled) }

  var layout = rough
  for count in given + 1..=settled.size {
    share = if count == plan.leaves.size { 1.0 } else { pull }
    fit = nearest_fit(plan, layout, settled[..count])
    layout = toward_with_room(plan, layout, fit, share, settled[..count])
  }

  layout
}

// The lines of both directions are fitted as one list, since they have to share a scale.
fn nearest_fit(plan: Plan, layout: Layout, settled: [Settled]) -> Layout {
  uprights = layout.across.size
  all_ties = ties(plan.leaves, settled, 0) + ties(flip_all(plan.leaves), settled, uprights)
  places = nearest(as_floats(layout.across + layout.down), all_ties)
  Layout.faithful(plan, places[..uprights], places[uprights..])
}

// The true panel meets every one of these, since no two of its lines that meet are under 1 apart.
fn ties(leaves: [Box], settled: [Settled], offset: Int) -> List<Tie> {
  // The only sizes that pull on the drawing are the settled ones, each on its own leaf.
  claim every tie in result {
    if tie.is_rigid {
      any it in settled {
        identical(tie.length, F64(it.side))
          and tie.first == offset + leaves[it.leaf].left
          and tie.second == offset + leaves[it.leaf].right
      }
    } else {
      tie.length == 1.0
    }
  }

  loose = orders_of(leaves).map(order => {
    Tie { first: offset + order.first, second: offset + order.second, length: 1.0, is_rigid: false }
  })

  loose + settled.map(it => {
    box = leaves[it.leaf]
    Tie {
      first: offset + box.left,
      second: offset + box.right,
      length: F64(it.side),
      is_rigid: true,
    }
  })
}

// The nearest places that meet all the ties at some scale.
fn nearest(take places: List<F64>, ties: [Tie]) -> List<F64> {
  var scale = 0.0, squares = 0.0
  for tie in ties {
    if not tie.is_rigid { continue }
    scale += tie.length * (places[tie.second] - places[tie.first])
    squares += tie.length * tie.length
  }

  // The scale starts at its best guess, and gives way to a push much more easily than the lines do.
  tied(places, ties, sweeps, scale: scale / squares, give: 40.0 / squares)
}
