// A plan says which leaves meet along which seams, and nothing about their sizes.
import ./box { Box, flip_all }

// The leaves on the two sides of a seam, in order along it. `before` is the left side of an upright
// seam, and the upper side of a level one. Opposite edges of the panel are equally long too, so
// each pair of them counts as one more seam.
pub data Seam { is_upright: Bool, is_rim: Bool, before: List<Int>, after: List<Int> }

// The lines that run each way are numbered from 0, and a leaf's box holds the numbers of the four
// lines that bound it.
pub data Plan { leaves: List<Box>, seams: List<Seam> }

// In any faithful drawing, line `first` comes before line `second`.
pub data Order { first: Int, second: Int }

// Reads the plan of a covered rectangle. Every drawing in which the same leaves meet has the same
// plan, so not even the numbering gives a size away.
pub fn Plan.of(boxes: [Box]) -> Plan {
  leaves = numbered(tightened(in_plan_order(boxes)))
  Plan { leaves, seams: seams_of(leaves, true) + seams_of(flip_all(leaves), false) }
}

// Puts the boxes in the order in which their plan lists them, which is roughly that of reading.
pub fn in_plan_order(boxes: [Box]) -> List<Box> {
  claim is_permutation(result, boxes)

  tight = tightened(boxes)
  positions = indexes(boxes.size).sorted_by(at => (tight[at].top, tight[at].left))
  positions.map(at => boxes[at])
}

// The numbers of all the leaves, where there are this many.
pub fn indexes(count: Size) -> List<Int> { List.filled_by(count, at => Int(at)) }

// The seams along a leaf's top, right, bottom and left edges, as positions in `seams`.
pub fn Plan.seams_around(self, leaf: Int) -> List<Int> {
  box = @leaves[leaf]
  uprights = last_line(@leaves)
  levels = @seams.size - uprights
  [uprights + box.top, box.right % uprights, uprights + box.bottom % levels, box.left]
}

// The number of the upright line that is the panel's right edge.
pub fn last_line(leaves: [Box]) -> Int { leaves.map(leaf => leaf.right).max() else 0 }

// What the upright lines have to keep to, if each leaf is to have some width and to go on touching
// the leaves above and below it. The orders are sorted by their later line.
pub fn orders_of(leaves: [Box]) -> List<Order> {
  var orders = Set<Order>()
  for upper in leaves {
    orders.add(Order { first: upper.left, second: upper.right })
    for lower in leaves {
      if not upper.rests_on(lower) { continue }
      orders.add(Order { first: upper.left, second: lower.right })
      orders.add(Order { first: lower.left, second: upper.right })
    }
  }

  var sorted = List<Order>()
  for order in orders { sorted.push(order) }
  sorted.sorted_by(order => (order.second, order.first))
}

fn seams_of(leaves: [Box], is_upright: Bool) -> List<Seam> {
  last = last_line(leaves)
  downward = indexes(leaves.size).sorted_by(leaf => leaves[leaf].top)
  List.filled_by(last, line => Seam {
    is_upright,
    is_rim: line == 0,
    before: downward.filter(leaf => leaves[leaf].right % last == line),
    after: downward.filter(leaf => leaves[leaf].left == line),
  })
}

// The smallest drawing in which the same leaves meet.
fn tightened(boxes: [Box]) -> List<Box> { packed(flip_all(packed(flip_all(numbered(boxes))))) }

// Pushes each upright line as far to the left as the orders let it go.
fn packed(leaves: [Box]) -> List<Box> {
  var places = List.filled(last_line(leaves) + 1, 0)
  for order in orders_of(leaves) {
    places[order.second] = max(places[order.second], places[order.first] + 1)
  }

  leaves.map(leaf => Box { ..leaf, left: places[leaf.left], right: places[leaf.right] })
}

// Replaces each edge's position by the number of the line that it's on.
fn numbered(boxes: [Box]) -> List<Box> {
  number_uprights(flip_all(number_uprights(flip_all(boxes))))
}

fn number_uprights(boxes: [Box]) -> List<Box> {
  lines =
    boxes.flat_map(box => [line_at(boxes, box.left, box.top), line_at(boxes, box.right, box.top)])
  var numbers = Map<(Int, Int), Int>()
  for line in lines.sorted() {
    if not numbers.has(line) { numbers[line] = numbers.size }
  }

  List.filled_by(boxes.size, at => Box {
    ..boxes[at],
    left: numbers[lines[2 * at]],
    right: numbers[lines[2 * at + 1]],
  })
}

// Two lines may happen to be in line with each other, so a line is known by its upper end.
fn line_at(boxes: [Box], x: Int, y: Int) -> (Int, Int) {
  var top = y
  while boxes.first_where(box => (box.left == x or box.right == x) and box.top < top <= box.bottom)
      is some(above) {
    top = above.top
  }

  (x, top)
}
