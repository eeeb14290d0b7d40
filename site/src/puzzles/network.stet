// Brooks, Smith, Stone and Tutte saw in 1940 that a squared rectangle is an electrical network.
// Each level seam is a junction, each square is a wire of one ohm, and its side is the current that
// it carries. So any network that can be drawn without crossings gives some squared rectangles.
import random { Rng }

// Each face lists the junctions round it, and all go round the same way.
pub data Network { junctions: Int, faces: List<List<Int>> }

// A wire runs between two junctions, with a face on each hand.
pub data Wire { from: Int, to: Int, left: Int, right: Int }

// Grows a tetrahedron until it has this many wires. It stays a polyhedron, since wires in series or
// in parallel would give squares of the same size.
pub fn Network.random(edit rng: Rng, wires: Int) -> Network {
  require wires >= 8

  var network = tetrahedron()
  while network.wire_count() != wires {
    if network.wire_count() > wires { network = tetrahedron() }
    if with_new_wire(network, edit rng) is some(grown) { network = grown }
  }

  network
}

pub fn Network.wires(self) -> List<Wire> {
  var wires = List<Wire>()
  for left, face in @faces {
    for at, from in face {
      to = face[(at + 1) % face.size]
      if from < to {
        wires.push(Wire { from, to, left, right: @place_of(to, from).0 })
      }
    }
  }

  wires
}

// `result[a][b]` is the voltage at junction b, when current goes in at a and out at junction 0. The
// current is so chosen that every voltage is a whole number.
pub fn Network.voltages(self, wires: [Wire]) -> List<List<Int>> {
  size = @junctions
  var rows = List.filled_by(size, _ => List.filled(2 * size, 0.0))
  for wire in wires {
    for (here, there) in [(wire.from, wire.to), (wire.to, wire.from)] {
      rows[here][here] += 1.0
      rows[here][there] -= 1.0
    }
  }

  for junction in 1..size { rows[junction][size + junction] = 1.0 }
  current = eliminate(edit rows)
  rows[0].fill(0.0)
  rows.map(
    row => row[size..].map(volts => (volts * current).round().to_int() else panic("too large"))
  )
}

// Gauss-Jordan elimination on all but the first row and column. It returns their determinant.
fn eliminate(edit rows: List<List<F64>>) -> F64 {
  var determinant = 1.0
  for step in 1..rows.size {
    pivot = rows[step][step]
    determinant *= pivot
    scaled = rows[step].map(entry => entry / pivot)
    for edit row in rows {
      factor = row[step]
      for at, entry in scaled { row[at] -= factor * entry }
    }

    rows[step] = scaled
  }

  determinant
}

fn tetrahedron() -> Network {
  Network { junctions: 4, faces: [[0, 1, 2], [0, 2, 3], [0, 3, 1], [1, 3, 2]] }
}

fn Network.wire_count(self) -> Int { @junctions + @faces.size - 2 }

// Cuts a face in two. The result is none if the wire's ends were already neighbors.
fn with_new_wire(take network: Network, edit rng: Rng) -> Network? {
  face = rng.below(network.faces.size)
  ends = [network.pick_end(face, edit rng), network.pick_end(face, edit rng)]
  ring = copy network.faces[face]
  (one, other) = (try ring.find(ends[0]), try ring.find(ends[1]))
  (first, last) = (min(one, other), max(one, other))
  if last - first < 2 or last - first > ring.size - 2 { return none }
  network.faces[face] = ring[first..last + 1]
  network.faces.push(ring[last..] + ring[..first + 1])
  network
}

// Picks a junction of this face, or makes a new one halfway along one of its wires.
fn Network.pick_end(edit self, face: Int, edit rng: Rng) -> Int {
  at = rng.below(@faces[face].size)
  (from, to) = (@faces[face][at], @faces[face][(at + 1) % @faces[face].size])
  if rng.chance(0.55) { return from }
  (other_face, other_at) = @place_of(to, from)
  @faces[face].insert(at + 1, @junctions)
  @faces[other_face].insert(other_at + 1, @junctions)
  @junctions += 1
  @junctions - 1
}

// The face that goes from one junction straight to the other, and where in that face it does so.
fn Network.place_of(self, from: Int, to: Int) -> (Int, Int) {
  for face, ring in @faces {
    if ring.find(from) is some(at) and ring[(at + 1) % ring.size] == to { return (face, at) }
  }

  panic("every wire has a face on each hand")
}
