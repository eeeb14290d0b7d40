// Rectangles with whole-number edges, and the ways in which they can meet.

pub data Box { left: Int, top: Int, right: Int, bottom: Int }

pub fn Box.width(self) -> Int { @right - @left }

pub fn Box.height(self) -> Int { @bottom - @top }

// Swaps across for down, so that code that's written for one direction serves for both.
pub fn Box.flipped(self) -> Box {
  Box { left: @top, top: @left, right: @bottom, bottom: @right }
}

pub fn flip_all(boxes: [Box]) -> List<Box> { boxes.map(box => box.flipped()) }

// Whether this box lies on top of the other, along more than a point.
pub fn Box.rests_on(self, other: Box) -> Bool {
  @bottom == other.top and @left < other.right and other.left < @right
}

// Where four boxes share a corner, a sketch couldn't show which of the two seams runs through.
pub fn has_crossing(boxes: [Box]) -> Bool {
  boxes.any(a => boxes.any(b => a.right == b.left and a.bottom == b.top))
}
