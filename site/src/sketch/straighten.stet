// Pulls the rough sketch toward its true proportions. All that it's given are the plan and the
// sides that are settled, so an unsolved size can have no part in the result.
//
// Each new side moves the drawing partway to the nearest one that fits all that's known. The
// drawings that fit form a convex set, and the true one is among them. So the move brings the
// drawing closer to the truth, without our knowing where that is.
import ../rules/box { Box, flip_all }
import ../rules/game { Settled }
import ../rules/plan { Plan, orders_of }
import ./layout { Layout, as_floats }

// Going only partway leaves a tiny leaf some room to be written on, until the last one is settled.
const pull = 0.45
const sweeps = 200

// Two lines have to be at least `length` apart, or exactly that if the tie is rigid.
data Tie { first: Int, second: Int, length: F64, is_rigid: Bool }

// `settled` is in the order in which the sides were found, and the first `given` were there from
// the start.
pub fn straightened(plan: Plan, rough: Layout, settled: [Settled], given: Size) -> Layout {
  claim if settled.size <= given { result == rough }

  var layout = rough
  for count in given + 1..=settled.size {
    share = if count == plan.leaves.size { 1.0 } else { pull }
    layout = layout.toward(nearest_fit(plan, layout, settled[..count]), share)
  }

  layout
}

// The lines of both directions are fitted as one list, since they have to share a scale.
fn nearest_fit(plan: Plan, layout: Layout, settled: [Settled]) -> Layout {
  uprights = layout.across.size
  all_ties = ties(plan.leaves, settled, 0) + ties(flip_all(plan.leaves), settled, uprights)
  places = nearest(as_floats(layout.across + layout.down), all_ties)
  Layout.faithful(plan, places[..uprights], places[uprights..])
}

// The true panel meets every one of these, since no two of its lines that meet are under 1 apart.
fn ties(leaves: [Box], settled: [Settled], offset: Int) -> List<Tie> {
  // The only sizes that pull on the drawing are the settled ones, each on its own leaf.
  claim every tie in result {
    if tie.is_rigid {
      any it in settled {
        identical(tie.length, F64(it.side))
          and tie.first == offset + leaves[it.leaf].left
          and tie.second == offset + leaves[it.leaf].right
      }
    } else {
      tie.length == 1.0
    }
  }

  loose = orders_of(leaves).map(order => {
    Tie { first: offset + order.first, second: offset + order.second, length: 1.0, is_rigid: false }
  })

  loose + settled.map(it => {
    box = leaves[it.leaf]
    Tie {
      first: offset + box.left,
      second: offset + box.right,
      length: F64(it.side),
      is_rigid: true,
    }
  })
}

// The nearest places that meet all the ties at some scale, by Hildreth's method: each tie in turn
// pushes its two lines into place, and a loose tie may later take back as much as it has pushed.
fn nearest(take places: List<F64>, ties: [Tie]) -> List<F64> {
  var pushed = List.filled(ties.size, 0.0), scale = 0.0, squares = 0.0
  for tie in ties {
    if not tie.is_rigid { continue }
    scale += tie.length * (places[tie.second] - places[tie.first])
    squares += tie.length * tie.length
  }

  // The scale starts at its best guess, and gives way to a push much more easily than the lines do.
  scale /= squares
  give = 40.0 / squares
  for _ in 0..sweeps {
    for at, tie in ties {
      shortfall = tie.length * scale - (places[tie.second] - places[tie.first])
      wanted = shortfall / (2.0 + give * tie.length * tie.length)
      push = if tie.is_rigid { wanted } else { max(wanted, -pushed[at]) }
      pushed[at] += push
      places[tie.first] -= push
      places[tie.second] += push
      scale -= push * give * tie.length
    }
  }

  places
}
