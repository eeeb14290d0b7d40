import ./box { has_crossing }
import ./panel { lay_squares }
import ./samples { twenty_one, twenty_one_sides }

test "stretching a drawing and shuffling its boxes leaves its plan as it was" {
  squares = lay_squares(112, twenty_one_sides) else panic("these fit")
  stretched = squares.reversed().map(box => Box {
    left: box.left * box.left,
    top: box.top * 3 + 5,
    right: box.right * box.right,
    bottom: box.bottom * 3 + 5,
  })

  expect Plan.of(stretched) == twenty_one().plan
}

test "a plan doesn't tell which of two lines that never meet is the higher" {
  expect Plan.of(columns(3, 7)) == Plan.of(columns(7, 3))
  expect Plan.of(columns(5, 5)) == Plan.of(columns(7, 3))
}

// Three columns, of which the outer ones are cut in two at these heights.
fn columns(first: Int, last: Int) -> List<Box> {
  [
    Box { left: 0, top: 0, right: 1, bottom: first },
    Box { left: 0, top: first, right: 1, bottom: 10 },
    Box { left: 1, top: 0, right: 2, bottom: 10 },
    Box { left: 2, top: 0, right: 3, bottom: last },
    Box { left: 2, top: last, right: 3, bottom: 10 },
  ]
}

test "four squares round a point are a crossing" {
  expect has_crossing(lay_squares(2, [1, 1, 1, 1]) else [])
  expect not has_crossing(columns(5, 5))
}
