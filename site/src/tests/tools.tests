import test_tabs { css }
import ./steps { open_panel }

with test_tabs

test "a hint points the way first, and makes the move when asked again" {
  player = open_panel(1)
  player.tab.click("Hint")
  expect player.notice().ends_with("7 + ? = 8.") and player.reading(1) == "blank"
  player.tab.click("Show me")
  expect player.reading(1) == "1" and player.tab.is_visible("Hint")
}

test "a hint lapses when another leaf is picked, or another tab plays" {
  (player, other) = (open_panel(1), open_panel(1))
  player.tab.click("Hint")
  player.tab.click(player.leaf(18))
  expect not player.tab.is_visible("Show me")
  player.tab.click("Hint")
  expect player.tab.is_visible("Show me")
  other.write(1, "1")
  expect not player.tab.is_visible("Show me")
}

test "a hint looks past a wrong pencil mark, and drops an entry that is refused" {
  player = open_panel(1)
  player.write(1, "2")
  player.tab.type("Side of the leaf", "3+")
  player.tab.click("Hint")
  expect player.notice().ends_with("7 + ? = 8.") and player.tab.value("Side of the leaf") == ""
  player.tab.click("Show me")
  expect player.reading(1) == "1"
}

test "Hint hands in what's typed, as a move of its own, and counts one hint" {
  player = open_panel(1)
  player.tab.click(player.leaf(15))
  player.type_keys("15")
  if each(false, true) { player.tab.press("h") } else { player.tab.click("Hint") }
  expect player.reading(15) == "15" and player.tally() == "3 of 9 gilded"
  expect player.notice() == "The marked seam gives this leaf: 7 + ? = 8."
  player.tab.click("Undo")
  expect player.reading(15) == "blank" and player.tab.is_disabled("Undo")
  for side in [15, 1, 9, 10, 4, 14, 18] { player.write(side, "{side}") }
  expect player.tab.has_text(css(".summary"), "You used no letters and 1 hint.")
}

test "Hint says why it dropped an entry, and then gives its hint" {
  player = open_panel(1)
  player.tab.click(player.leaf(15))
  player.tab.type("Side of the leaf", "1.5")
  player.tab.click("Hint")
  expect player.reading(15) == "blank" and player.tab.value("Side of the leaf") == ""
  expect player.notice()
    == "That can't be read. Write a number or a sum, such as 12, 18 − 4 or 2x + 3. The marked seam gives this leaf: 7 + ? = 8."
  player.tab.click("Show me")
  expect player.reading(1) == "1"
}

test "no hint is given or counted if what Hint hands in finishes the panel" {
  player = open_panel(1)

  // With the 18 left till last the others are settled, and with the 9 some wait for it in pencil.
  last = each(9, 18)
  for side in [15, 1, 9, 10, 4, 14, 18].filter(it => it != last) { player.write(side, "{side}") }
  player.tab.click(player.leaf(last))
  player.type_keys("{last}")
  if each(false, true) { player.tab.press("h") } else { player.tab.click("Hint") }
  expect player.tab.texts(css(".result h2")) == ["Flawlessly gilded"]
}

test "Show me makes its own move, whatever has been typed since the hint" {
  player = open_panel(1)
  player.tab.click("Hint")
  player.tab.type("Side of the leaf", "5")
  player.tab.click("Show me")
  expect player.reading(1) == "1"
  player.tab.click("Undo")
  expect player.reading(1) == "blank"
}

test "a hint rubs out the last letter, where all four are spent and don't reach every leaf" {
  set_time_limit(120s)
  player = open_panel(20)
  for (side, entry) in [(50, "x"), (19, "y"), (42, "z"), (37, "w")] { player.write(side, entry) }
  expect player.notice_on(15)
    == "All four letters are in use, and no seam has just one blank. Solve a letter, or rub one out."
  player.tab.click("Hint")
  expect player.picked_leaf() == "Leaf 20: w"
  expect player.notice()
    == "There aren't enough letters left to reach every leaf. Rub out w, and use it elsewhere."
  player.tab.click("Show me")
  expect [50, 19, 42, 37].map(side => player.reading(side)) == ["x", "y", "z", "blank"]
}

test "rubbing out a letter takes what was written with it, and Undo brings it all back" {
  player = open_panel(1)
  player.write(9, "x")
  player.write(1, "x-8")
  expect player.tab.is_disabled("Rub out")
  player.tab.click(player.leaf(9))
  player.tab.click("Backspace")
  expect player.reading(9) == "x"
  player.tab.click("Rub out")
  expect player.reading(9) == "blank" and player.reading(1) == "blank"
  player.tab.reload()
  player.tab.click("Undo")
  expect player.reading(9) == "x" and player.reading(1) == "x − 8"
}

test "Undo takes the gold off again" {
  player = open_panel(1)
  expect player.tab.is_disabled("Undo")
  player.write(15, "15")
  player.tab.click("Undo")
  expect player.tally() == "2 of 9 gilded" and player.tab.count(css(".gold")) == 2
}

test "starting over asks first" {
  player = open_panel(1)
  player.write(15, "15")
  player.tab.click("Start over")
  player.tab.click("Cancel")
  expect player.reading(15) == "15"
  player.tab.click("Start over")
  player.tab.click("Wipe it")
  expect player.reading(15) == "blank" and player.tab.is_disabled("Start over")
}

test "whatever a tab was in the middle of, once another has played it reads like a new one" {
  set_time_limit(120s)
  (player, other) = (open_panel(1), open_panel(1))
  player.write(15, "15")
  if each(none, some("2"), some("x"), some("2+")) is some(entry) {
    player.write(1, entry)
  } else {
    player.tab.click("Hint")
  }

  other.write(1, "1")
  if each(false, true) {
    player.tab.click("5")
    other.tab.click("Start over")
    other.tab.click("Wipe it")
  }

  new = open_panel(1)
  new.tab.click(new.leaf(1))
  expect player.notice() == new.notice()
  expect player.tab.texts(css(".leaf.settled")) == new.tab.texts(css(".leaf.settled"))
}
