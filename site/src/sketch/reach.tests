import ../puzzles/assortment { book_and_fresh }
import ../rules/plan { indexes }
import ./canvas { rect_of }
import ./rough { rough_layout }
import ./square_up { squared_up }
import ./stages { shuffled_sides }
import ./straighten { straightened }

// Half of the 20 pixels that a button has at least, on a sheet that's 150 wide.
const half_button = 66.0

// The leaf that's pressed at a point of that sheet.
fn pressed(rects: [Rect], reaches: [Reach], x: F64, y: F64) -> Int? {
  indexes(rects.size)
    .filter(leaf => {
      across = x - rects[leaf].x - rects[leaf].width / 2.0
      down = y - rects[leaf].y - rects[leaf].height / 2.0
      half_width = max(rects[leaf].width / 2.0, half_button)
      half_height = max(rects[leaf].height / 2.0, half_button)
      -min(reaches[leaf].left, half_width) <= across <= min(reaches[leaf].right, half_width)
        and -min(reaches[leaf].up, half_height) <= down <= min(reaches[leaf].down, half_height)
    })
    .max_by(leaf => (reaches[leaf].layer, leaf))
}

// Whose are the points on a grid of nine that's this far either side of a leaf's middle.
fn pressed_around(
  rects: [Rect],
  reaches: [Reach],
  leaf: Int,
  across: F64,
  down: F64,
) -> List<Int?> {
  (x, y) = (rects[leaf].x + rects[leaf].width / 2.0, rects[leaf].y + rects[leaf].height / 2.0)
  [-across, 0.0, across].flat_map(
    dx => [-down, 0.0, down].map(dy => pressed(rects, reaches, x + dx, y + dy))
  )
}

fn check_presses(rects: [Rect], settled: [Settled]) {
  reaches = indexes(rects.size).map(leaf => reach_of(leaf, rects, settled))
  unsolved = indexes(rects.size).filter(leaf => is_unsolved(leaf, settled))
  for leaf in unsolved {
    expect pressed_around(rects, reaches, leaf, 12.0, 12.0).all(it => it == leaf)
  }

  for leaf, rect in rects {
    corners =
      pressed_around(rects, reaches, leaf, rect.width / 2.0 - 0.01, rect.height / 2.0 - 0.01)
    expect not corners.has(none)
  }

  smallest = unsolved.min_by(leaf => rects[leaf].width * rects[leaf].height) else return
  Rect { width, height, .. } = rects[smallest]
  if min(width, height) >= 60.0 { return }
  expect pressed_around(rects, reaches, smallest, width / 2.0 - 1.0, height / 2.0 - 1.0)
    .all(it => it == smallest)
  expect pressed_around(rects, reaches, smallest, width / 2.0 + 7.0, height / 2.0 + 7.0)
      .count(it => it == smallest)
    > 1
}

test "the middle of an unsolved leaf is its own, and the smallest can be pressed beyond its edges" {
  set_time_limit(240s)
  for seed, puzzle in book_and_fresh(60) {
    plan = puzzle.panel.plan
    (rough, sides) = (rough_layout(plan), shuffled_sides(puzzle.panel, seed))
    for count in 1..sides.size {
      sketch = straightened(plan, rough, sides[..count], 1)
      for layout in [copy sketch, squared_up(plan, sketch, sides[..count])] {
        check_presses(plan.leaves.map(lines => rect_of(layout, lines)), sides[..count])
      }
    }
  }
}
