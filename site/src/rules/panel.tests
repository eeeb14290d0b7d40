import ../puzzles/book { patterns }
import ./samples { leaf_of, nine, nine_sides, twenty_one }

fn sides_along(panel: Panel, seam: Seam) -> (List<Int>, List<Int>) {
  (seam.before.map(leaf => panel.answer()[leaf]), seam.after.map(leaf => panel.answer()[leaf]))
}

test "the seams of Moroń's rectangle are those in its picture" {
  panel = nine()
  found = panel.plan.seams.map(seam => "{sides_along(panel, seam)}")
  expected: List<Text> = [
    "([14, 10, 9], [18, 15])",
    "([15, 8, 9], [18, 14])",
    "([18], [14, 4])",
    "([15], [7, 8])",
    "([4, 7], [10, 1])",
    "([1, 8], [9])",
    "([14], [4, 10])",
    "([18, 4], [15, 7])",
    "([10], [1, 9])",
    "([7, 1], [8])",
  ]

  expect found.sorted() == expected.sorted()
}

test "a leaf's four seams are listed clockwise from the top" {
  panel = nine()
  around = panel.plan.seams_around(leaf_of(panel, 9))
  expect around.map(seam => sides_along(panel, panel.plan.seams[seam]))
    == [([1, 8], [9]), ([15, 8, 9], [18, 14]), ([14, 10, 9], [18, 15]), ([10], [1, 9])]
}

test "on each panel in the book, the seams round a leaf are those along its four edges" {
  plan = patterns[each(0..patterns.size)].puzzle.panel.plan
  for leaf in 0..plan.leaves.size {
    [top, right, bottom, left] =
      plan.seams_around(leaf).map(at => plan.seams[at]) else panic("a leaf has four seams")
    expect not top.is_upright and top.after.has(leaf)
    expect right.is_upright and right.before.has(leaf)
    expect not bottom.is_upright and bottom.before.has(leaf)
    expect left.is_upright and left.after.has(leaf)
  }
}

test "the leaves of Duijvestijn's square cover its area" {
  expect twenty_one().answer().sum(side => side * side) == 112 * 112
}

test "squares that don't make a panel are refused" {
  expect Panel.lay(33, nine_sides[..8]) is none
  expect Panel.lay(34, nine_sides) is none
  expect Panel.lay(33, []) is none
  expect Panel.lay(0, [1]) is none
  expect Panel.lay(3, [3, 0]) is none
}

test "a panel has no two leaves alike" {
  expect lay_squares(3, [2, 1, 1]) is not none
  expect Panel.lay(3, [2, 1, 1]) is none
}
