// Redraws the sketch with each settled leaf as a square, all to one scale. Like the straightening,
// it's given only the plan and the sides that are settled.
import ../rules/box { Box, flip_all }
import ../rules/game { Settled }
import ../rules/plan { Order, Plan, last_line, orders_of }
import ./canvas { margin, sheet_height, sheet_scale, sheet_width }
import ./layout { Layout, keeps }
import ./room { has_room, is_unsolved, widened_room }
import ./springs { Spring, at_rest }

// The springs' stiffnesses, each far above the next. What has to hold comes first, then the
// squares, and then that nothing is squeezed for no good reason.
const must_hold = 1e10
const square = 1e6
const easy_to_see = 30.0

// A leaf, or the place where two meet, resists being made any narrower once it's down to this.
const ample_room = 3.0 * widened_room

// The nearest drawing to the sketch in which the settled leaves are as square as the room allows.
pub fn squared_up(plan: Plan, sketch: Layout, settled: [Settled]) -> Layout {
  claim result == sketch or has_room(plan, result, settled)
  claim if settled.size == plan.leaves.size { result == sketch }

  // No line is drawn past one that it has to come before, which is what would part two leaves.
  claim result == sketch
    or (keeps(result.across, orders_of(plan.leaves))
      and keeps(result.down, orders_of(flip_all(plan.leaves))))

  // A finished panel is true already.
  if settled.size == plan.leaves.size { return sketch }

  // The springs are measured in the sheet's units.
  places = sketch.places().times(sheet_scale(F64(sketch.width()), F64(sketch.height())))
  across = springs(plan.leaves, settled, places.across, sheet_width)
  down = springs(flip_all(plan.leaves), settled, places.down, sheet_height)
  layout = Layout.faithful(plan, at_rest(places, across, down) else return sketch)
  if has_room(plan, layout, settled) { layout } else { sketch }
}

fn springs(leaves: [Box], settled: [Settled], places: [F64], sheet_size: F64) -> List<Spring> {
  // The only sizes that pull on the drawing are the settled ones, each on its own leaf.
  claim every spring in result {
    if spring.can_pull {
      any it in settled {
        identical(spring.units, F64(it.side))
          and spring.first == leaves[it.leaf].left
          and spring.second == leaves[it.leaf].right
      }
    } else {
      spring.units == 0.0 or spring.units == 1.0
    }
  }

  var found = settled.map(it => {
    (first, second) = (leaves[it.leaf].left, leaves[it.leaf].right)
    Spring { first, second, units: F64(it.side), stiffness: square, can_pull: true }
  })

  // This one runs backward, so it pushes the edges in. A larger panel would be drawn smaller.
  found.push(Spring {
    first: last_line(leaves),
    second: 0,
    length: 2.0 * margin - sheet_size,
    stiffness: must_hold,
  })

  for leaf, box in leaves {
    if not is_unsolved(leaf, settled) { continue }
    found.push(Spring {
      first: box.left,
      second: box.right,
      length: widened_room,
      stiffness: must_hold,
    })
  }

  // Leaves that meet do so along at least 1, as they do in the true panel.
  for Order { first, second } in orders_of(leaves) {
    length = min(ample_room, places[second] - places[first])
    found.push(Spring { first, second, units: 1.0, stiffness: must_hold })
    found.push(Spring { first, second, length, stiffness: easy_to_see })
  }

  found
}
