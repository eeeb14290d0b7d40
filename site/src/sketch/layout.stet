// A layout says where each of a plan's lines is drawn.
import ../rules/box { Box, flip_all }
import ../rules/plan { Order, Plan, orders_of }
import ./places { Places }

// Layouts are this wide. It's fine enough that whole numbers will do.
pub const full_width = 100_000

// `across` has the places of the upright lines, and `down` those of the level ones.
pub data Layout { across: List<Int>, down: List<Int> }

pub fn Layout.width(self) -> Int { @across.last() else 0 }

pub fn Layout.height(self) -> Int { @down.last() else 0 }

// Where a leaf of the plan is drawn.
pub fn Layout.place(self, leaf: Box) -> Box {
  Box {
    left: @across[leaf.left],
    top: @down[leaf.top],
    right: @across[leaf.right],
    bottom: @down[leaf.bottom],
  }
}

pub fn Layout.places(self) -> Places {
  Places { across: as_floats(@across), down: as_floats(@down) }
}

// Rounds the places to make a layout, in which the same leaves meet as in the plan.
pub fn Layout.faithful(plan: Plan, places: Places) -> Layout {
  scale = F64(full_width) / places.width()
  Layout {
    across: in_order(rounded(places.across, scale), orders_of(plan.leaves)),
    down: in_order(rounded(places.down, scale), orders_of(flip_all(plan.leaves))),
  }
}

// The layout that's this share of the way to another. If both keep an order, then so does this.
pub fn Layout.toward(self, other: Layout, share: F64) -> Layout {
  Layout { across: mixed(@across, other.across, share), down: mixed(@down, other.down, share) }
}

fn as_floats(places: [Int]) -> List<F64> { places.map(place => F64(place)) }

fn rounded(places: [F64], scale: F64) -> List<Int> {
  places.map(place => whole((place - places[0]) * scale))
}

fn mixed(from: [Int], to: [Int], share: F64) -> List<Int> {
  List.filled_by(from.size, line => from[line] + whole(F64(to[line] - from[line]) * share))
}

fn whole(place: F64) -> Int {
  place.round().to_int_clamped(-100 * full_width, 100 * full_width)
}

pub spec fn keeps(places: [Int], orders: [Order]) -> Bool {
  every order in orders {
    if 0 <= order.first < order.second < places.size { places[order.first] < places[order.second] }
  }
}

// Moves each line on, if need be, until it's past all those that it has to follow.
fn in_order(take places: List<Int>, orders: [Order]) -> List<Int> {
  claim result.size == old places.size
  claim keeps(result, orders)

  for line in 0..places.size {
    for order in orders {
      if order.second == line { places[line] = max(places[line], places[order.first] + 1) }
    }
  }

  places
}
