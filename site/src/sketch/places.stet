// Where the lines are while a drawing is being worked out. Unlike a layout's, these places aren't
// rounded, or scaled to the full width.

// `across` has the places of the upright lines, and `down` those of the level ones.
pub data Places { across: List<F64>, down: List<F64> }

pub fn Places.width(self) -> F64 { span(@across) }

pub fn Places.height(self) -> F64 { span(@down) }

pub fn Places.times(self, scale: F64) -> Places {
  Places { across: @across.map(place => place * scale), down: @down.map(place => place * scale) }
}

pub fn Places.plus(self, other: Places) -> Places {
  Places { across: added(@across, other.across), down: added(@down, other.down) }
}

pub fn Places.dot(self, other: Places) -> F64 {
  var total = 0.0
  for line, place in @across { total += place * other.across[line] }
  for line, place in @down { total += place * other.down[line] }
  total
}

// The same places, measured from their middle.
pub fn Places.centered(self) -> Places {
  Places { across: from_middle(@across), down: from_middle(@down) }
}

pub fn span(places: [F64]) -> F64 { places[places.size - 1] - places[0] }

fn added(one: [F64], other: [F64]) -> List<F64> {
  List.filled_by(one.size, line => one[line] + other[line])
}

fn from_middle(places: [F64]) -> List<F64> {
  middle = places.sum() / F64(places.size)
  places.map(place => place - middle)
}
