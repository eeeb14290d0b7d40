import test_tabs { css, wait }
import ../rules/plan { indexes }
import ../sketch/canvas { Rect }
import ./steps { Player, open_panel }

with test_tabs

fn Player.has_squares(self, sides: [Int]) -> Bool {
  gold = @gold()
  scale = gold.sum(leaf => leaf.width) / F64(sides.sum())
  gold.size == sides.size and indexes(sides.size).all(at => {
    (gold[at].width - F64(sides[at]) * scale).abs() < 1.0
      and (gold[at].height - F64(sides[at]) * scale).abs() < 1.0
  })
}

data Drawing { gold: List<Rect>, seams: Text? }

fn Player.drawing(self) -> Drawing { Drawing { gold: @gold(), seams: @seam_path() } }

test "the switch squares the givens, isn't a move, and puts every leaf back when it's off" {
  player = open_panel(1)
  rough = player.drawing()
  expect rough.gold[0].width > rough.gold[0].height and not player.tab.is_checked("Square up")
  player.tab.click("Square up")
  expect player.tab.is_checked("Square up") and player.has_squares([7, 8])
  expect player.tally() == "2 of 9 gilded" and player.tab.is_disabled("Undo")
  expect player.saved() is none
  player.tab.click("Square up")
  expect not player.tab.is_checked("Square up") and player.drawing() == rough
}

test "the squares follow each move and each Undo, and leave no trace on the sketch" {
  player = open_panel(1)
  player.tab.click("Square up")
  for side in [1, 9] { player.write(side, "{side}") }
  expect player.has_squares([7, 8, 1, 9])
  player.tab.click("Undo")
  expect player.has_squares([7, 8, 1])
  player.tab.click("Square up")
  twin = open_panel(1, browser: "another")
  twin.write(1, "1")
  expect player.drawing() == twin.drawing()
}

test "neither a letter nor a number in pencil is squared, whether it's right or wrong" {
  player = open_panel(1)
  player.tab.click("Square up")
  squared = player.drawing()
  for (side, entry) in [(18, "18"), (15, "20"), (10, "99999"), (14, "x")] {
    player.write(side, entry)
  }

  expect player.reading(18) == "18, in pencil" and player.reading(15) == "20, which doesn't balance"
  expect player.drawing() == squared
}

test "the keyboard works the switch, which counts no hint and stays out of the pattern book" {
  set_time_limit(120s)
  player = open_panel(16)
  player.press_times("h", 26)
  sketch = player.drawing()
  saved = player.saved()
  player.tab_to("Square up", within: 10)
  player.tab.press(each("space", "enter"))
  expect player.has_squares([8, 68, 60, 52])
  expect player.saved() == saved and (saved else "").contains(`"hints":13`)
  expect player.pictured() == sketch.seams
  expect not player.tab.is_checked("Square up") and player.drawing() == sketch
}

test "the switch keeps the picked leaf and the entry, and a finished panel is as it would be" {
  player = open_panel(1)
  player.tab.click(player.leaf(15))
  player.type_keys("7+")
  if each(false, true) {
    player.tab.press_in("Square up", "space")
  } else {
    player.tab.click("Square up")
  }

  expect player.tab.is_checked("Square up")
  expect player.tab.attribute(player.leaf(15), "aria-current") == "true"
  expect player.tab.value("Side of the leaf") == "7+"
  player.tab.press("8")
  player.tab.click("Write")
  expect player.reading(15) == "15" and player.has_squares([7, 8, 15])

  twin = open_panel(1, browser: "another")
  twin.write(15, "7+8")
  for side in [1, 9, 10, 4, 14, 18] {
    for one in [player, twin] { one.write(side, "{side}") }
  }

  expect player.drawing() == twin.drawing()
  expect player.tab.is_visible("Flawlessly gilded") and not player.tab.is_visible("Square up")
  expect player.saved() == twin.saved()
  player.tab.click("Next panel")
  expect not player.tab.is_checked("Square up")
}

test "after a click on the switch or its words, the keys go on with the entry" {
  player = open_panel(1)
  player.tab.resize(1280, 800)
  player.tab.click(player.leaf(15))
  player.type_keys("15")
  player.tab.point_at(css(".square-up"), each(10.0, 80.0), 10.0)
  player.tab.pointer_down()
  player.tab.pointer_up()
  player.press_all(["space", "enter"])
  expect player.reading(15) == "15" and player.tab.is_checked("Square up")
}

test "the switch leaves the picked lines and an offer of Show me alone" {
  set_time_limit(120s)
  tab = open_panel(20).tab
  while tab.count(css(".canceling button")) == 0 { tab.press("h") }
  before = tab.texts(css(".desk"))
  for is_on in [true, false] {
    tab.click("Square up")
    expect tab.is_checked("Square up") == is_on and tab.texts(css(".desk")) == before
    expect tab.is_visible("Show me") and tab.count(css(`.equations [aria-pressed="true"]`)) == 2
  }
}

type Leaving = reload | start_over | home | back

test "the switch is off whenever a panel is opened or started over" {
  player = open_panel(1)
  player.write(15, "15")
  player.tab.click("Square up")
  match each(Leaving.all) {
    :reload => player.tab.reload()
    :start_over => for button in ["Start over", "Wipe it"] { player.tab.click(button) }
    :home => player.tab.click("Squares of Gold Leaf")
    :back => {
      player.tab.click("Pattern book")
      player.tab.back()
    }
  }

  expect not player.tab.is_checked("Square up")
  expect player.gold()[0].width > 1.1 * player.gold()[0].height
}

test "the squares glide into place, unless the player has asked for less motion" {
  is_still = each(false, true)
  player = open_panel(1)
  player.tab.set_reduced_motion(is_still)
  rough = player.seam_path()
  player.tab.click("Square up")
  wait(200ms)
  early = player.seam_path()
  expect early != rough and (player.drawing().seams == early) == is_still
}

test "How to play mentions the switch" {
  tab = open_panel(1).tab
  tab.click("How to play")
  expect tab.texts(css(".help h3")).has("Square up")
}
