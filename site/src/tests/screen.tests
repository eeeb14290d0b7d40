// These measure the page, so they run in Chromium.
import test_tabs { BoundingBox, css, wait }
import ./steps { Player, open_panel }

with test_tabs

fn is_near(one: F64, other: F64) -> Bool { (one - other).abs() < 1.5 }

fn holds(outer: BoundingBox, inner: BoundingBox) -> Bool {
  outer.x <= inner.x
    and inner.x + inner.width <= outer.x + outer.width
    and outer.y <= inner.y
    and inner.y + inner.height <= outer.y + outer.height
}

test "a leaf's button lies exactly over its gold" {
  player = open_panel(1)
  if each(false, true) { player.tab.click("Square up") }
  player.write(15, "15")
  wait(2s)
  for at, side in [7, 8, 15] {
    button = player.tab.bounding_box(player.leaf(side))
    gold = player.tab.bounding_boxes(css(".metal"))[at]
    expect is_near(button.x, gold.x) and is_near(button.y, gold.y)
    expect is_near(button.width, gold.width) and is_near(button.height, gold.height)
  }
}

test "the bars of a seam lie along it, one in each of its leaves" {
  player = open_panel(1)
  if each(false, true) { player.tab.click("Square up") }
  wait(2s)
  player.tab.click(player.leaf(15))
  upper = player.tab.bounding_box(player.leaf(15))
  above = player.tab.bounding_box(css(".bars .before"))
  expect holds(upper, above) and upper.y + upper.height - above.y < 15.0
  for at, side in [7, 8] {
    lower = player.tab.bounding_box(player.leaf(side))
    below = player.tab.bounding_boxes(css(".bars .after"))[at]
    expect holds(lower, below) and below.y - lower.y < 5.0 and below.width > lower.width - 15.0
  }
}

test "nothing runs off the side of a small phone, even a very long entry" {
  player = open_panel(20)
  player.tab.resize(340, 700)
  player.tab.click(player.leaf(27))
  player.tab.type("Side of the leaf", "1+".repeat(40))
  expect not player.tab.overflows_horizontally(css("html"))
  player.tab.click("Pattern book")
  expect not player.tab.overflows_horizontally(css("html"))
}

// Uses only the keypad, and looks for overflow after each key.
fn Player.tap_out(self, side: Int, entry: Str) {
  @tab.click(@leaf(side))
  for key in entry.chars.map(key => "{key}").list() + ["Write"] {
    @tab.click(key)
    expect not @tab.overflows_horizontally(css("html, .keypad, .keypad button"))
  }
}

test "a phone's keypad can multiply" {
  player = open_panel(1)
  player.tab.resize(390, 800)
  player.tap_out(15, "3×5")
  expect player.tab.name_of(player.leaf(15)) == "Leaf 2: 15" and player.tally() == "3 of 9 gilded"
}

test "a phone's keypad can give a letter its value" {
  set_time_limit(120s)
  player = open_panel(6)
  player.tab.resize(390, 800)
  player.follow_hints(8)
  player.tap_out(33, "x=63÷9")
  expect player.tab.name_of(player.leaf(33)) == "Leaf 1: 33" and player.tally() == "9 of 9 gilded"
}

test "three letters that are ready to solve fit a phone" {
  set_time_limit(120s)
  tab = open_panel(16).tab
  tab.resize(360, 740)
  while not tab.is_visible("Solve for z") { tab.press("h") }
  expect tab.count(css(".equations header button")) == 3
  expect not tab.overflows_horizontally(css("html"))
}

// All four letters are ready to solve, and the lines are about as long as they can be.
fn crowded_player() -> Player {
  player = open_panel(1)
  for (side, entry) in [(1, "x"), (9, "y"), (10, "z"), (4, "w")] { player.write(side, entry) }
  player.write(15, "999x + 998y - 997z + 996w - 3980")
  player.write(18, "998z - 999y - 995x - 991w + 3988")
  player
}

test "the Solve for buttons share a row, and so do the Cancel buttons, and long lines fit" {
  set_time_limit(120s)
  tab = crowded_player().tab
  for at in [0, 3] { tab.click(css("#line-{at}")) }
  for width in [1280, 390, 320] {
    tab.resize(width, 800)
    for row in [".solving button", ".canceling button"] {
      buttons = tab.bounding_boxes(css(row))
      expect buttons.size == 4 and buttons.all(button => is_near(button.y, buttons[0].y))
    }

    expect not tab.overflows_horizontally(
      css("html, .notice, .equations, .lines, .equations button")
    )
  }
}

test "each sign in the box and the notice is on the same row as its term" {
  set_time_limit(120s)
  tab = crowded_player().tab
  tab.resize(320, 800)
  for target in [css("#line-3"), css("#line-1"), "Cancel x", css("#line-0")] { tab.click(target) }
  for place in [".notice", ".equations .sum", ".ungathered"] {
    terms = tab.texts(css("{place} .term"))
    expect terms.join(" ") == tab.texts(css(place)).join(" ")
    expect not terms.any(term => ["+", "−", "=", "×"].any(sign => term.ends_with(sign)))
    expect tab.bounding_boxes(css("{place} .term")).all(term => term.height < 30.0)
  }
}

test "a new line is brought into view, whether a seam, a hint or the player made it" {
  set_time_limit(240s)
  player = open_panel(20)
  tab = player.tab
  tab.set_reduced_motion(true)
  tab.resize(390, 600)
  window = BoundingBox { x: 0.0, y: 0.0, width: 390.0, height: 600.0 }
  player.press_times("h", 40)
  expect holds(window, tab.bounding_box("2x + 6y − 3z = 72"))
  for made in 3..6 {
    player.press_times("h", 2)
    expect holds(window, tab.bounding_box(css("#line-{made}")))
  }

  for target in ["5x + y − 3z = 0", "11x − 9y − 12z = −288", "Cancel z"] { tab.click(target) }
  line = tab.bounding_box("9x + 13y = 288")
  expect holds(window, line) and tab.bounding_box(css(".lines")).overlaps(line)
  expect holds(window, tab.bounding_box(css(".notice")))
}

test "every stage of a game fits the narrowest phone, from the first hint to the result" {
  set_time_limit(240s)
  tab = open_panel(20).tab
  tab.set_reduced_motion(true)
  tab.resize(320, 640)
  if each(false, true) { tab.click("Square up") }
  while tab.count(css(".result")) == 0 {
    tab.press("h")
    expect not tab.overflows_horizontally(css("html"))
  }
}

test "closing How to play doesn't scroll a small phone's page" {
  tab = open_panel(1).tab
  tab.resize(360, 500)
  top = tab.bounding_box(css(".wordmark")).y
  tab.click("How to play")
  tab.press("escape")
  wait(1s)
  expect tab.bounding_box(css(".wordmark")).y == top
}
