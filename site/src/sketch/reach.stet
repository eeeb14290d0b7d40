// Where each leaf can be pressed. A small leaf's button is larger than the leaf, and on a small
// screen it would cover its neighbors, so each is given bounds that keep it off their middles.
import ../rules/game { Settled }
import ./canvas { Rect, sheet_height, sheet_width }
import ./room { is_unsolved, least_room }

// A button is at least 20 pixels each way, which is about this much of the sheet on an upright
// phone. A leaf that's thinner is hard to press without the rest of its button.
const tiny_size = 60.0

// How far a leaf can be pressed on each side of its middle, at most. Where two leaves can be
// pressed at one spot, the higher layer has it.
pub data Reach { up: F64, right: F64, down: F64, left: F64, layer: Int }

pub fn reach_of(leaf: Int, rects: [Rect], settled: [Settled]) -> Reach {
  own = rects[leaf]
  (x, y) = own.middle()
  layer = layer_of(leaf, rects, settled)
  var reach = Reach { up: y, right: sheet_width - x, down: sheet_height - y, left: x, layer }
  for other, rect in rects {
    if other == leaf or not is_unsolved(other, settled) { continue }
    core = core_of(rect)
    (up, down) = (y - core.y - core.height, core.y - y)
    (left, right) = (x - core.x - core.width, core.x - x)

    // It's enough to stop short on one side, so that's the one with the most room to spare.
    if max(left, right) - own.width / 2.0 > max(up, down) - own.height / 2.0 {
      if left > right {
        reach.left = min(reach.left, left)
      } else {
        reach.right = min(reach.right, right)
      }
    } else if up > down {
      reach.up = min(reach.up, up)
    } else {
      reach.down = min(reach.down, down)
    }
  }

  reach
}

// The part of an unsolved leaf that's its own. That's never less than the least room, which is four
// pixels or so on the smallest sheet, since a browser may place a tap a pixel out.
fn core_of(rect: Rect) -> Rect {
  (across, down) = (spare(rect.width), spare(rect.height))
  Rect {
    x: rect.x + across,
    y: rect.y + down,
    width: rect.width - 2.0 * across,
    height: rect.height - 2.0 * down,
  }
}

// What a neighbor's button may cover at each end. Beyond the least room, a leaf is cut in three:
// the middle third stays its own, and the others let a small leaf on either side be pressed more
// easily.
fn spare(length: F64) -> F64 { max(length - least_room, 0.0) / 3.0 }

// Tiny leaves that are unsolved lie on top, and otherwise the smaller lies over the larger.
fn layer_of(leaf: Int, rects: [Rect], settled: [Settled]) -> Int {
  own = rects[leaf]
  larger = rects.count(other => other.width * other.height > own.width * own.height)
  is_tiny = min(own.width, own.height) < tiny_size
  if is_tiny and is_unsolved(leaf, settled) { rects.size + larger } else { larger }
}
