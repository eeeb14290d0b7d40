// Turns a network into panels.
import ../rules/algebra { common_factor }
import ../rules/box { Box, flip_all }
import ../rules/panel { Panel }
import ./network { Network, Wire }

// Any wire can be the battery, and each gives another rectangle. These are the ones that make good
// puzzles: no side is over `largest`, no leaf is a mere speck, and the panel isn't a strip.
pub fn panels_of(network: Network, largest: Int) -> List<Panel> {
  wires = network.wires()
  responses = network.voltages(wires)
  wires.filter_map(battery => {
    heights = levels(responses[battery.from], responses[battery.to])
    if wires.any(wire => wire != battery and not 1 <= drop(wire, heights).abs() <= largest) {
      return none
    }

    panel_from(squares(wires.filter(wire => wire != battery), heights))
  })
}

// How far down each junction's seam is, in the smallest whole numbers.
fn levels(going_in: [Int], going_out: [Int]) -> List<Int> {
  volts = List.filled_by(going_in.size, at => going_in[at] - going_out[at])
  unit = common_factor(volts)
  volts.map(level => level / unit)
}

fn drop(wire: Wire, heights: [Int]) -> Int { heights[wire.to] - heights[wire.from] }

// Each face is an upright seam, and the two that flank a wire are its square's side apart.
fn squares(wires: [Wire], heights: [Int]) -> List<Box> {
  var across = Map<Int, Int>()
  across[wires[0].left] = 0
  while not wires.all(wire => across.has(wire.left) and across.has(wire.right)) {
    for wire in wires {
      if across.has(wire.left) { across[wire.right] = across[wire.left] + drop(wire, heights) }
      if across.has(wire.right) { across[wire.left] = across[wire.right] - drop(wire, heights) }
    }
  }

  wires.map(wire => {
    side = drop(wire, heights).abs()
    (left, top) =
      (min(across[wire.left], across[wire.right]), min(heights[wire.from], heights[wire.to]))
    Box { left, top, right: left + side, bottom: top + side }
  })
}

fn panel_from(boxes: [Box]) -> Panel? {
  (width, height) = (extent(boxes), extent(flip_all(boxes)))
  if width < height { return panel_from(flip_all(boxes)) }
  if 2 * width > 3 * height or boxes.any(box => box.width() * 56 < width) { return none }
  Panel.lay(width, boxes.sorted_by(box => (box.top, box.left)).map(box => box.width()))
}

fn extent(boxes: [Box]) -> Int {
  (boxes.map(box => box.right).max() else 0) - (boxes.map(box => box.left).min() else 0)
}
