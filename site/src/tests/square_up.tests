import test_tabs { css, wait }
import ../rules/plan { indexes }
import ./steps { Player, open_panel }

with test_tabs

// The width and height of each leaf in gold, in the order in which they were laid, once the glide
// has ended. The sheet is 1000 wide.
fn Player.gold_sizes(self) -> List<(F64, F64)> {
  wait(2s)
  List.filled_by(@tab.count(css(".gold")), at => {
    metal = css(".gold:nth-of-type({at + 1}) .metal")
    sizes =
      ["width", "height"].map(name => @tab.attribute(metal, name)?.to_float() else panic("no size"))
    (sizes[0], sizes[1])
  })
}

fn Player.has_squares(self, sides: [Int]) -> Bool {
  sizes = @gold_sizes()
  scale = sizes.sum(size => size.0) / F64(sides.sum())
  sizes.size == sides.size and indexes(sides.size).all(at => {
    (sizes[at].0 - F64(sides[at]) * scale).abs() < 1.0
      and (sizes[at].1 - F64(sides[at]) * scale).abs() < 1.0
  })
}

fn Player.drawing(self) -> (Text?, List<(F64, F64)>) {
  sizes = @gold_sizes()
  (@seam_path(), sizes)
}

test "the switch squares the givens, isn't a move, and puts every leaf back when it's off" {
  player = open_panel(1)
  rough = player.drawing()
  expect rough.1[0].0 > rough.1[0].1 and not player.tab.is_checked("Square up")
  player.tab.click("Square up")
  expect player.tab.is_checked("Square up") and player.has_squares([7, 8])
  expect player.tally() == "2 of 9 gilded" and player.tab.is_disabled("Undo")
  expect player.tab.stored(:local, "gold-leaf") is none
  player.tab.click("Square up")
  expect not player.tab.is_checked("Square up") and player.drawing() == rough
}

test "the squares follow each move and each Undo, and leave no trace on the sketch" {
  player = open_panel(1)
  player.tab.click("Square up")
  for side in [1, 9] { player.write(side, "{side}") }
  expect player.has_squares([7, 8, 1, 9])
  player.tab.click("Undo")
  expect player.has_squares([7, 8, 1])
  player.tab.click("Square up")
  twin = open_panel(1, browser: "another")
  twin.write(1, "1")
  expect player.drawing() == twin.drawing()
}

test "neither a letter nor a number in pencil is squared, whether it's right or wrong" {
  player = open_panel(1)
  player.tab.click("Square up")
  squared = player.drawing()
  for (side, entry) in [(18, "18"), (15, "20"), (10, "99999"), (14, "x")] {
    player.write(side, entry)
  }

  expect player.reading(18) == "18, in pencil" and player.reading(15) == "20, which doesn't balance"
  expect player.drawing() == squared
}

fn Player.pictured(self, number: Int) -> Text? {
  @tab.click("Pattern book")
  @tab.attribute(css(".pattern[href=\"/panel/{number}\"] .seams:not(.faint)"), "d")
}

test "the keyboard works the switch, which counts no hint and stays out of the pattern book" {
  set_time_limit(120s)
  player = open_panel(16)
  for _ in 0..26 { player.tab.press("h") }
  sketch = player.drawing()
  saved = player.tab.stored(:local, "gold-leaf")
  for _ in 0..10 {
    if not player.tab.is_focused("Square up") { player.tab.press("tab") }
  }

  player.tab.press(each("space", "enter"))
  expect player.has_squares([8, 68, 60, 52])
  expect player.tab.stored(:local, "gold-leaf") == saved and (saved else "").contains(`"hints":13`)
  expect player.pictured(16) == sketch.0
  player.tab.click(css(`.pattern[href="/panel/16"]`))
  expect not player.tab.is_checked("Square up") and player.drawing() == sketch
}

test "the switch keeps the picked leaf and the entry, and a finished panel is as it would be" {
  player = open_panel(1)
  player.tab.click(player.leaf(15))
  for key in ["7", "+"] { player.tab.press(key) }
  if each(false, true) {
    player.tab.press_in("Square up", "space")
  } else {
    player.tab.click("Square up")
  }

  expect player.tab.is_checked("Square up")
  expect player.tab.attribute(player.leaf(15), "aria-current") == "true"
  expect player.tab.value("Side of the leaf") == "7+"
  player.tab.press("8")
  player.tab.click("Write")
  expect player.reading(15) == "15" and player.has_squares([7, 8, 15])

  twin = open_panel(1, browser: "another")
  twin.write(15, "7+8")
  for side in [1, 9, 10, 4, 14, 18] {
    for one in [player, twin] { one.write(side, "{side}") }
  }

  expect player.drawing() == twin.drawing()
  expect player.tab.is_visible("Flawlessly gilded") and not player.tab.is_visible("Square up")
  expect player.tab.stored(:local, "gold-leaf") == twin.tab.stored(:local, "gold-leaf")
  player.tab.click("Next panel")
  expect not player.tab.is_checked("Square up")
}

test "after a click on the switch or its words, the keys go on with the entry" {
  player = open_panel(1)
  player.tab.resize(1280, 800)
  player.tab.click(player.leaf(15))
  for key in ["1", "5"] { player.tab.press(key) }
  player.tab.point_at(css(".square-up"), each(10.0, 80.0), 10.0)
  player.tab.pointer_down()
  player.tab.pointer_up()
  for key in ["space", "enter"] { player.tab.press(key) }
  expect player.reading(15) == "15" and player.tab.is_checked("Square up")
}

test "the switch leaves the picked lines and an offer of Show me alone" {
  set_time_limit(120s)
  tab = open_panel(20).tab
  while tab.count(css(".canceling button")) == 0 { tab.press("h") }
  before = tab.texts(css(".desk"))
  for is_on in [true, false] {
    tab.click("Square up")
    expect tab.is_checked("Square up") == is_on and tab.texts(css(".desk")) == before
    expect tab.is_visible("Show me") and tab.count(css(`.equations [aria-pressed="true"]`)) == 2
  }
}

type Leaving = reload | start_over | home | back

test "the switch is off whenever a panel is opened or started over" {
  player = open_panel(1)
  player.write(15, "15")
  player.tab.click("Square up")
  match each(Leaving.all) {
    :reload => player.tab.reload()
    :start_over => for button in ["Start over", "Wipe it"] { player.tab.click(button) }
    :home => player.tab.click("Squares of Gold Leaf")
    :back => {
      player.tab.click("Pattern book")
      player.tab.back()
    }
  }

  expect not player.tab.is_checked("Square up")
  expect player.gold_sizes()[0].0 > 1.1 * player.gold_sizes()[0].1
}

test "the squares glide into place, unless the player has asked for less motion" {
  is_still = each(false, true)
  player = open_panel(1)
  player.tab.set_reduced_motion(is_still)
  rough = player.seam_path()
  player.tab.click("Square up")
  wait(200ms)
  early = player.seam_path()
  expect early != rough and (player.drawing().0 == early) == is_still
}

test "How to play mentions the switch" {
  tab = open_panel(1).tab
  tab.click("How to play")
  expect tab.texts(css(".help h3")).has("Square up")
}
