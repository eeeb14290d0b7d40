// Moves lines as little as it can, until they're as far apart as they have to be.
import ./places { Places }

// Two lines have to be at least `length` apart, or exactly that if the tie is rigid.
pub data Tie { first: Int, second: Int, length: F64, is_rigid: Bool }

// The nearest places that meet all the ties, by Hildreth's method: each tie in turn pushes its two
// lines into place, and a loose tie may later take back as much as it has pushed. The lengths of
// both directions are multiplied by `scale`, and `give` is how easily that gives way to a push.
pub fn tied(
  take places: Places,
  across: [Tie],
  down: [Tie],
  sweeps: Int,
  take scale: F64 = 1.0,
  give: F64 = 0.0,
) -> Places {
  var pushed_across = List.filled(across.size, 0.0), pushed_down = List.filled(down.size, 0.0)
  for _ in 0..sweeps {
    scale = sweep(edit places.across, across, edit pushed_across, scale, give)
    scale = sweep(edit places.down, down, edit pushed_down, scale, give)
  }

  places
}

// Gives each tie of one direction its turn, and returns the scale that they leave.
fn sweep(edit places: [F64], ties: [Tie], edit pushed: [F64], take scale: F64, give: F64) -> F64 {
  for at, tie in ties {
    shortfall = tie.length * scale - (places[tie.second] - places[tie.first])
    wanted = shortfall / (2.0 + give * tie.length * tie.length)
    push = if tie.is_rigid { wanted } else { max(wanted, -pushed[at]) }
    pushed[at] += push
    places[tie.first] -= push
    places[tie.second] += push
    scale -= push * give * tie.length
  }

  scale
}
