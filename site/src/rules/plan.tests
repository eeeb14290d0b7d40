import random { Rng }
import ../puzzles/assortment { book_and_fresh }
import ./box { has_crossing }
import ./panel { lay_squares }
import ./samples { twenty_one, twenty_one_sides }

test "stretching a drawing and shuffling its boxes leaves its plan as it was" {
  squares = lay_squares(112, twenty_one_sides) else panic("these fit")
  stretched = squares.reversed().map(box => Box {
    left: box.left * box.left,
    top: box.top * 3 + 5,
    right: box.right * box.right,
    bottom: box.bottom * 3 + 5,
  })

  expect Plan.of(stretched) == twenty_one().plan
}

// For each pair of boxes, whether they meet one over the other, and whether side by side.
fn contacts(boxes: [Box]) -> List<(Bool, Bool)> {
  boxes.flat_map(a => boxes.map(b => (a.rests_on(b), a.is_left_of(b))))
}

// Slides a seam, if the same leaves still meet. It may pass a seam that it doesn't meet, or come
// into line with one.
fn slide(edit boxes: List<Box>, seam: Seam, edit rng: Rng) {
  distance = rng.between(-6, 6)
  var moved = copy boxes
  for leaf in seam.before {
    if seam.is_upright { moved[leaf].right += distance } else { moved[leaf].bottom += distance }
  }

  for leaf in seam.after {
    if seam.is_upright { moved[leaf].left += distance } else { moved[leaf].top += distance }
  }

  if moved.all(box => box.width() > 0 and box.height() > 0) and contacts(moved) == contacts(boxes) {
    boxes = moved
  }
}

test "however a panel's seams are slid about, its plan and its numbering stay the same" {
  set_time_limit(120s)
  var rng = random.new(1)
  for puzzle in book_and_fresh(40) {
    plan = puzzle.panel.plan
    var boxes = plan.leaves.map(it => Box {
      left: 4 * it.left,
      top: 4 * it.top,
      right: 4 * it.right,
      bottom: 4 * it.bottom,
    })

    for _ in 0..50 {
      for seam in plan.seams { slide(edit boxes, seam, edit rng) }
      var shuffled = copy boxes
      rng.shuffle(edit shuffled)
      expect Plan.of(shuffled) == plan and in_plan_order(shuffled) == boxes
    }
  }
}

test "a plan doesn't tell which of two lines that never meet is the higher" {
  expect Plan.of(columns(3, 7)) == Plan.of(columns(7, 3))
  expect Plan.of(columns(5, 5)) == Plan.of(columns(7, 3))
}

// Three columns, of which the outer ones are cut in two at these heights.
fn columns(first: Int, last: Int) -> List<Box> {
  [
    Box { left: 0, top: 0, right: 1, bottom: first },
    Box { left: 0, top: first, right: 1, bottom: 10 },
    Box { left: 1, top: 0, right: 2, bottom: 10 },
    Box { left: 2, top: 0, right: 3, bottom: last },
    Box { left: 2, top: last, right: 3, bottom: 10 },
  ]
}

test "four squares round a point are a crossing" {
  expect has_crossing(lay_squares(2, [1, 1, 1, 1]) else [])
  expect not has_crossing(columns(5, 5))
}
