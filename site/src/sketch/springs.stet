// Finds where lines come to rest between springs. Unlike ties, springs may ask for more than can be
// had, and then the stiffer ones have their way.
import ../rules/plan { indexes }
import ./places { Places }

// A spring wants two lines to be `length` apart, and `units` more at a scale that all springs
// share. It pushes them apart if they're nearer, and may pull them together if they're further.
pub data Spring {
  first: Int,
  second: Int,
  length: F64 = 0.0,
  units: F64 = 0.0,
  stiffness: F64,
  can_pull: Bool = false,
}

// A spring that's short by less than this doesn't push, so that rounding can't turn it on and off.
const play = 0.005

// Five turns are usual, and nothing that's been tried has taken over 600.
const most_turns = 5000

// Each line is also held to its place, with a stiffness of 1. The scale is free, so some spring
// that can pull has to have units.
pub fn at_rest(places: Places, across: [Spring], down: [Spring]) -> Places? {
  // The scale links the two directions, so their lines are the unknowns of one set of equations.
  uprights = places.across.size
  renumbered =
    down.map(it => Spring { ..it, first: uprights + it.first, second: uprights + it.second })
  rest = try balanced(places.across + places.down, across + renumbered)
  Places { across: rest[..uprights], down: rest[uprights..] }
}

// This is Murty's method. It guesses which springs bear a load, finds the rest that those would
// give, and corrects the first guess that's wrong there. Only rounding could keep it from ending,
// and then the result is none.
fn balanced(places: [F64], springs: [Spring]) -> List<F64>? {
  var is_loaded = springs.map(spring => spring.can_pull)
  for _ in 0..most_turns {
    rest = solution(forces(places, springs, is_loaded))
    wrong = indexes(springs.size).first_where(at => is_misjudged(springs[at], is_loaded[at], rest))
      else return rest[..places.size]
    is_loaded[wrong] = not is_loaded[wrong]
  }

  none
}

// `rest` has the places of the lines, and then the scale.
fn is_misjudged(spring: Spring, is_loaded: Bool, rest: [F64]) -> Bool {
  spare = spring.terms(rest.size - 1).sum(((at, factor)) => rest[at] * factor) - spring.length
  if is_loaded { spare > 0.0 and not spring.can_pull } else { spare < -play }
}

// The multiples of the unknowns that add up to the spring's length, when it's not under strain.
fn Spring.terms(self, scale_at: Int) -> List<(Int, F64)> {
  [(@second, 1.0), (@first, -1.0), (scale_at, -@units)]
}

// An equation for each line and one for the scale, which says that the forces on it cancel. Each is
// a row of factors, and then what they add up to.
fn forces(places: [F64], springs: [Spring], is_loaded: [Bool]) -> List<List<F64>> {
  unknowns = places.size + 1
  var rows = List.filled(unknowns, List.filled(unknowns + 1, 0.0))
  for line, place in places { (rows[line][line], rows[line][unknowns]) = (1.0, place) }
  for at, spring in springs {
    if not is_loaded[at] { continue }
    terms = spring.terms(places.size)
    for (row, share) in terms {
      for (column, factor) in terms { rows[row][column] += spring.stiffness * share * factor }
      rows[row][unknowns] += spring.stiffness * share * spring.length
    }
  }

  rows
}

// Gauss's elimination. The equations of springs never need their rows swapped.
fn solution(take rows: List<List<F64>>) -> List<F64> {
  unknowns = rows.size
  for pivot in 0..unknowns {
    for row in pivot + 1..unknowns {
      share = rows[row][pivot] / rows[pivot][pivot]
      for column in pivot..=unknowns { rows[row][column] -= share * rows[pivot][column] }
    }
  }

  var values = List.filled(unknowns, 0.0)
  for row in reverse 0..unknowns {
    var left = rows[row][unknowns]
    for column in row + 1..unknowns { left -= rows[row][column] * values[column] }
    values[row] = left / rows[row][row]
  }

  values
}
