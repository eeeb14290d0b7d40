// Fits a layout to the sheet that it's drawn on, and works out the shapes to draw.
import ../rules/box { Box, flip_all }
import ../rules/plan { Plan, Seam, last_line }
import ./layout { Layout }

pub const sheet_width = 1000.0
pub const sheet_height = 840.0
pub const margin = 46.0

pub data Rect { x: F64, y: F64, width: F64, height: F64 }

pub fn Rect.middle(self) -> (F64, F64) { (@x + @width / 2.0, @y + @height / 2.0) }

// A panel is drawn as large as the margins allow.
pub fn sheet_scale(width: F64, height: F64) -> F64 {
  min((sheet_width - 2.0 * margin) / width, (sheet_height - 2.0 * margin) / height)
}

// Where a box of lines is on the sheet. The panel is centered.
pub fn rect_of(layout: Layout, lines: Box) -> Rect {
  (width, height) = (F64(layout.width()), F64(layout.height()))
  scale = sheet_scale(width, height)
  box = layout.place(lines)
  Rect {
    x: (sheet_width - width * scale) / 2.0 + F64(box.left) * scale,
    y: (sheet_height - height * scale) / 2.0 + F64(box.top) * scale,
    width: F64(box.width()) * scale,
    height: F64(box.height()) * scale,
  }
}

pub fn panel_rect(layout: Layout) -> Rect {
  rect_of(layout, Box {
    left: 0,
    top: 0,
    right: layout.across.size - 1,
    bottom: layout.down.size - 1,
  })
}

// A bar along each leaf's edge on one side of a seam, as rods might be laid out to compare totals.
pub fn bars(plan: Plan, layout: Layout, seam: Seam, is_before: Bool) -> List<Rect> {
  leaves = if is_before { seam.before } else { seam.after }
  leaves.map(leaf => {
    rect = rect_of(layout, plan.leaves[leaf])
    if seam.is_upright { bar(rect, is_before) } else { flipped(bar(flipped(rect), is_before)) }
  })
}

fn bar(leaf: Rect, is_on_right: Bool) -> Rect {
  (width, gap) = (min(11.0, leaf.width / 5.0), min(5.0, leaf.height / 8.0))
  x = if is_on_right { leaf.x + leaf.width - width - 2.0 } else { leaf.x + 2.0 }
  Rect { x, y: leaf.y + gap, width, height: leaf.height - 2.0 * gap }
}

fn flipped(rect: Rect) -> Rect {
  Rect { x: rect.y, y: rect.x, width: rect.height, height: rect.width }
}

// An SVG path of every line. At a looseness of 1 they bow and overshoot as if drawn freehand, and
// at 0 they're ruled. Each `hand` wobbles in its own way.
pub fn pencil_path(plan: Plan, layout: Layout, looseness: F64, hand: Int) -> Text {
  var path = ""
  for at, line in uprights(plan.leaves) + flip_all(uprights(flip_all(plan.leaves))) {
    path.add(stroke(rect_of(layout, line), looseness, F64(1 + at * 7 + hand * 131)))
  }

  path
}

// Each upright line, as a box with no width.
fn uprights(leaves: [Box]) -> List<Box> {
  List.filled_by(last_line(leaves) + 1, line => {
    beside = leaves.filter(leaf => leaf.left == line or leaf.right == line)
    top = beside.map(leaf => leaf.top).min() else 0
    Box { left: line, top, right: line, bottom: beside.map(leaf => leaf.bottom).max() else 0 }
  })
}

fn stroke(line: Rect, looseness: F64, seed: F64) -> Text {
  length = line.width + line.height
  overshoot = looseness * (6.0 + 3.0 * seed.sin())
  sway = looseness * min(2.0 + length / 70.0, 8.0)
  start = point(line, -overshoot, 0.3 * sway * (seed * 1.3).sin())
  first = point(line, length * 0.3, sway * (seed * 2.1).sin())
  second = point(line, length * 0.7, sway * (seed * 3.7).sin())
  end = point(line, length + overshoot, 0.3 * sway * (seed * 5.3).sin())
  "M{start}C{first} {second} {end}"
}

fn point(line: Rect, along: F64, aside: F64) -> Text {
  (x, y) = if line.width == 0.0 { (aside, along) } else { (along, aside) }
  "{(line.x + x).to_fixed(1)},{(line.y + y).to_fixed(1)}"
}
