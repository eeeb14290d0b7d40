// Rectangles with whole-number edges, and the ways in which they can meet.

pub data Box { left: Int, top: Int, right: Int, bottom: Int }

pub fn Box.width(self) -> Int { @right - @left }

pub fn Box.height(self) -> Int { @bottom - @top }

// Swaps across for down, so that code that's written for one direction serves for both.
pub fn Box.flipped(self) -> Box {
  Box { left: @top, top: @left, right: @bottom, bottom: @right }
}

pub fn flip_all(boxes: [Box]) -> List<Box> { boxes.map(box => box.flipped()) }

// Whether this box lies on top of the other, along more than a point.
pub fn Box.rests_on(self, other: Box) -> Bool {
  @bottom == other.top and @left < other.right and other.left < @right
}

pub fn Box.is_left_of(self, other: Box) -> Bool {
  @right == other.left and @top < other.bottom and other.top < @bottom
}

// Where four boxes share a corner, a sketch couldn't show which of the two seams runs through.
pub fn has_crossing(boxes: [Box]) -> Bool {
  boxes.any(a => boxes.any(b => a.right == b.left and a.bottom == b.top))
}

// The boxes fill a rectangle of this size: none sticks out, no two overlap, and there's no gap.
// A gap would begin where boxes end, so it's enough to look there, as `leaves_no_gap` proves. To
// look everywhere would be too much for the prover, which tries this on each panel of the book.
pub spec fn fill(boxes: [Box], width: Int, height: Int) -> Bool {
  (every box in boxes { is_within(box, width, height) })
    and are_all_apart(boxes)
    and is_covered(boxes, 0, 0)
    and every a in boxes {
      (a.right == width or is_covered(boxes, a.right, 0))
        and (a.bottom == height or is_covered(boxes, 0, a.bottom))
        and every b in boxes {
          a.right == width or b.bottom == height or is_covered(boxes, a.right, b.bottom)
        }
    }
}

pub proof fn leaves_no_gap(boxes: [Box], width: Int, height: Int, x: Int, y: Int) {
  require fill(boxes, width, height), 0 <= x < width, 0 <= y < height
  claim is_covered(boxes, x, y)
  decreases x + y

  if x > 0 { leaves_no_gap(boxes, width, height, x - 1, y) }
  if y > 0 { leaves_no_gap(boxes, width, height, x, y - 1) }
}

pub spec fn is_within(box: Box, width: Int, height: Int) -> Bool {
  0 <= box.left < box.right <= width and 0 <= box.top < box.bottom <= height
}

pub spec fn are_all_apart(boxes: [Box]) -> Bool {
  every i, a in boxes {
    every j, b in boxes {
      i == j or a.right <= b.left or b.right <= a.left or a.bottom <= b.top or b.bottom <= a.top
    }
  }
}

// Whether some box covers the unit square whose top left corner is here.
pub spec fn is_covered(boxes: [Box], x: Int, y: Int) -> Bool {
  any box in boxes { box.left <= x < box.right and box.top <= y < box.bottom }
}

pub spec fn is_square(box: Box) -> Bool { box.right - box.left == box.bottom - box.top }
