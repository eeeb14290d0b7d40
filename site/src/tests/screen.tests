// These measure the page, so they run in Chromium.
import test_tabs { BoundingBox, css, wait }
import ./steps { open_panel }

with test_tabs

fn is_near(one: F64, other: F64) -> Bool { (one - other).abs() < 1.5 }

fn holds(outer: BoundingBox, inner: BoundingBox) -> Bool {
  outer.x <= inner.x
    and inner.x + inner.width <= outer.x + outer.width
    and outer.y <= inner.y
    and inner.y + inner.height <= outer.y + outer.height
}

test "a leaf's button lies exactly over its gold" {
  player = open_panel(1)
  player.write(15, "15")
  wait(2s)
  for at, side in [7, 8, 15] {
    button = player.tab.bounding_box(player.leaf(side))
    gold = player.tab.bounding_boxes(css(".metal"))[at]
    expect is_near(button.x, gold.x) and is_near(button.y, gold.y)
    expect is_near(button.width, gold.width) and is_near(button.height, gold.height)
  }
}

test "the bars of a seam lie along it, one in each of its leaves" {
  player = open_panel(1)
  player.tab.click(player.leaf(15))
  upper = player.tab.bounding_box(player.leaf(15))
  above = player.tab.bounding_box(css(".bars .before"))
  expect holds(upper, above) and upper.y + upper.height - above.y < 15.0
  for at, side in [7, 8] {
    lower = player.tab.bounding_box(player.leaf(side))
    below = player.tab.bounding_boxes(css(".bars .after"))[at]
    expect holds(lower, below) and below.y - lower.y < 5.0 and below.width > lower.width - 15.0
  }
}

test "nothing runs off the side of a small phone, even a very long entry" {
  player = open_panel(20)
  player.tab.resize(340, 700)
  player.tab.click(player.leaf(27))
  player.tab.type("Side of the leaf", "1+".repeat(40))
  expect not player.tab.overflows_horizontally(css("html"))
  player.tab.click("Pattern book")
  expect not player.tab.overflows_horizontally(css("html"))
}

test "three letters that are ready to solve fit a phone" {
  set_time_limit(120s)
  tab = open_panel(16).tab
  tab.resize(360, 740)
  while not tab.is_visible("Solve for z") { tab.press("h") }
  expect tab.count(css(".equations header button")) == 3
  expect not tab.overflows_horizontally(css("html"))
}

test "every stage of a game fits the narrowest phone, from the first hint to the result" {
  set_time_limit(240s)
  tab = open_panel(20).tab
  tab.set_reduced_motion(true)
  tab.resize(320, 640)
  while tab.count(css(".result")) == 0 {
    tab.press("h")
    expect not tab.overflows_horizontally(css("html"))
  }
}

test "closing How to play doesn't scroll a small phone's page" {
  tab = open_panel(1).tab
  tab.resize(360, 500)
  top = tab.bounding_box(css(".wordmark")).y
  tab.click("How to play")
  tab.press("escape")
  wait(1s)
  expect tab.bounding_box(css(".wordmark")).y == top
}
