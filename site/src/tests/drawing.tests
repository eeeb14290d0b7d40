import test_tabs { BrowserTab, css, wait }
import ../rules/plan { indexes }
import ./steps { Player, finish_by_hints, open_commission, open_panel }

with test_tabs

test "the finished drawing has every square at its true size and place" {
  player = open_panel(1)
  for side in [15, 1, 9, 10, 4, 14, 18] { player.write(side, "{side}") }
  gold = player.gold()

  // The panel is 33 by 32, and is centered in a sheet of 1000 by 840 with margins of 46.
  unit = 748.0 / 32.0
  squares = [
    (7, 18, 15), (8, 25, 15), (15, 18, 0), (1, 24, 22), (9, 24, 23), (10, 14, 22), (4, 14, 18),
    (14, 0, 18), (18, 0, 0),
  ]
  for at, (side, left, top) in squares {
    expect (gold[at].width - F64(side) * unit).abs() < 0.1
    expect (gold[at].height - F64(side) * unit).abs() < 0.1
    expect (gold[at].x - 500.0 - (F64(left) - 16.5) * unit).abs() < 0.1
    expect (gold[at].y - 46.0 - F64(top) * unit).abs() < 0.1
  }
}

test "only a settled side moves the sketch, and not a letter or a guess that happens to be right" {
  player = open_panel(1)
  rough = player.seam_path()
  player.write(18, "18")
  player.write(14, "x")
  wait(2s)
  expect player.seam_path() == rough
  player.write(15, "15")
  wait(2s)
  expect player.seam_path() != rough
}

test "the pattern book pictures a panel just as its sketch stands, and no truer" {
  player = open_panel(1)
  rough = player.seam_path()
  expect rough is not none and player.pictured() == rough
  player.write(18, "18")
  player.write(9, "x")
  player.write(1, "x-8")
  expect player.pictured() == rough
  player.write(15, "15")
  wait(2s)
  straighter = player.seam_path()
  expect straighter != rough and player.pictured() == straighter
}

test "the sketch glides, unless the player has asked for less motion" {
  is_still = each(false, true)
  player = open_panel(1)
  player.tab.set_reduced_motion(is_still)
  player.write(15, "15")
  wait(200ms)
  early = player.seam_path()
  wait(2s)
  expect (player.seam_path() == early) == is_still
}

// The points of each stroke, as distances from the top left corner of the finished first panel.
fn Player.strokes(self) -> List<List<(F64, F64)>> {
  path = (@seam_path() else "").replace("C", " ")
  path[1..].split('M').list().map(stroke => stroke.words().list().map(point => {
    (x, y) = point.cut(',')
    (across, down) =
      (x.to_float() else panic("not a number"), y?.to_float() else panic("not a number"))
    ((across - 500.0) * 32.0 / 748.0 + 16.5, (down - 46.0) * 32.0 / 748.0)
  }))
}

fn is_ruled(stroke: [(F64, F64)]) -> Bool {
  stroke.all(point => point.0 == stroke[0].0) or stroke.all(point => point.1 == stroke[0].1)
}

test "the seams start out freehand, and end up ruled along the true seams" {
  player = open_panel(1)
  expect not player.strokes().any(stroke => is_ruled(stroke))
  for side in [15, 1, 9, 10, 4, 14, 18] { player.write(side, "{side}") }
  wait(2s)
  expect player.strokes().all(stroke => is_ruled(stroke))
  ends = player.strokes().map(
    stroke => [stroke[0].0, stroke[0].1, stroke[3].0, stroke[3].1]
      .map(it => it.abs().to_fixed(0))
      .join(" ")
  )
  expect ends[..6]
    == ["0 0 0 32", "14 18 14 32", "18 0 18 22", "24 22 24 32", "25 15 25 23", "33 0 33 32"]
  expect ends[6..]
    == ["0 0 33 0", "18 15 33 15", "0 18 18 18", "14 22 25 22", "24 23 33 23", "0 32 33 32"]
}

// How wide and how high a leaf is drawn, where the sheet is 1000 by 840. Its button may be larger.
fn drawn_size(tab: BrowserTab, leaf: Int) -> (F64, F64) {
  style = tab.attribute(css("#leaf-{leaf}"), "style") else ""
  (percent(style, "width") * 10.0, percent(style, "height") * 8.4)
}

fn percent(style: Str, property: Str) -> F64 {
  rest = style.cut_text("{property}:").1 else panic("the style has no such property")
  rest.cut('%').0.trim().to_float() else panic("not a number")
}

test "settled leaves don't squeeze an unsolved one to a sliver, and the end is still true" {
  set_time_limit(120s)
  player = open_commission(:gilder, 5)
  player.follow_hints(15)
  tab = player.tab
  wait(3s)
  expect tab.texts(css(".tally")) == ["8 of 16 gilded"]
  expect tab.name_of(css("#leaf-9")) == "Leaf 10: 3y + 10"
  unsolved = indexes(16).filter(leaf => tab.count(css("#leaf-{leaf}.settled")) == 0)
  expect unsolved.size == 8
  for leaf in unsolved {
    (width, height) = drawn_size(tab, leaf)
    expect min(width, height) >= 25.0
  }

  finish_by_hints(tab)
  wait(3s)
  for leaf in 0..16 {
    (width, height) = drawn_size(tab, leaf)
    expect (width - height).abs() < 0.1
  }
}

test "Square up brings two givens nearer to square, and each blank leaf keeps its room" {
  tab = open_panel(3).tab
  rough = [1, 2].map(leaf => drawn_size(tab, leaf))
  tab.click("Square up")
  wait(2s)
  expect tab.texts(css(".leaf.settled")) == ["26", "41"]
  for leaf in 0..10 {
    (width, height) = drawn_size(tab, leaf)
    expect min(width, height) >= 25.0
    if leaf is 1 | 2 {
      expect (width - height).abs() < 1.0 < (rough[leaf - 1].0 - rough[leaf - 1].1).abs()
    }
  }
}
