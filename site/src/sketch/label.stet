// Fits what's written on a leaf into the room that it has.
import ./canvas { Rect }

const largest_size = 64.0

// `size` is the font's, in the sheet's units.
pub data Label { lines: List<Text>, size: F64 }

// Breaks the terms over as many lines as lets them be written largest.
pub fn fitted(terms: [Text], room: Rect) -> Label {
  var best = Label { lines: [], size: 0.0 }
  for per_line in reverse 1..terms.size + 1 {
    lines = terms.chunks(per_line).map(chunk => chunk.join("").replace(" ", "")).list()
    longest = F64(lines.map(line => line.char_count()).max() else 1)
    size = min(room.width / (0.58 * longest + 0.5), room.height / (1.1 * F64(lines.size) + 0.5))

    // One line is easier to read, so a break has to gain a good deal.
    if min(size, largest_size / 1.5) > best.size * 1.25 { best = Label { lines, size } }
  }

  Label { lines: best.lines, size: min(best.size, largest_size) }
}

test "a long amount is broken over lines only on a narrow leaf" {
  terms: List<Text> = ["3x", "+ y", "− 14"]
  wide = fitted(terms, Rect { x: 0.0, y: 0.0, width: 300.0, height: 100.0 })
  narrow = fitted(terms, Rect { x: 0.0, y: 0.0, width: 80.0, height: 300.0 })
  expect wide.lines == ["3x+y−14"] and narrow.lines == ["3x", "+y", "−14"]
}
