import test_tabs { css }
import ./steps { Player, finish_by_hints, open_panel }

with test_tabs

fn Player.seams(self) -> List<Text> { @tab.texts(css(".seams-list .sum")) }

test "a leaf's four seams are written out, and the one that gives it is marked on the sketch" {
  player = open_panel(1)
  expect player.tab.count(css(".bars rect")) == 0
  player.tab.click(player.leaf(1))
  expect player.seams() == ["? + 7 = ? + ?", "7 + ? = 8", "? + 8 = ?", "? = ? + ?"]
  expect player.notice().ends_with("you need 7 + ? = 8.")
  expect player.tab.count(css(".bars .before")) == 2 and player.tab.count(css(".bars .after")) == 1
  player.tab.click(css(".seams-list .line", showing: "Left"))
  expect player.tab.count(css(".bars .before")) == 1 and player.tab.count(css(".bars .after")) == 2
}

test "an edge of the panel is set against the opposite edge" {
  player = open_panel(1)
  player.write(15, "15")
  expect player.tab.texts(css(".seams-list .line small"))
    == ["Top edge", "Right edge", "Bottom", "Left"]
  expect player.seams()[1] == "15 + 8 + ? = ? + ?"
}

test "a letter is named, carried to an equation and solved" {
  player = open_panel(1)
  player.write(9, "x")
  player.write(10, "2x - 8")
  expect player.reading(9) == "x" and player.reading(10) == "2x − 8, in pencil"
  expect player.lines() == []
  player.write(1, "x - 8")
  expect player.notice() == "That closes a seam, which gives you an equation: x − 1 = 8."
  expect player.lines() == ["x = 9"] and player.reading(10) == "2x − 8"

  player.write(9, "7")
  expect player.notice() == "That doesn't agree with the seams. Check your working."
  player.tab.click(player.leaf(18))
  player.tab.click("Solve for x")
  expect player.notice() == "Solve x − 1 = 8, and write the value of x on this leaf."
  player.tab.click("9")
  player.tab.click("Write")
  expect [9, 10, 1].map(side => player.reading(side)) == ["9", "10", "1"]
  expect player.lines() == []
}

test "one equation in two letters isn't enough, but it can get rid of one" {
  player = open_panel(1)
  for (side, entry) in [(18, "x"), (4, "y"), (15, "15")] { player.write(side, entry) }
  expect player.lines() == ["x + y = 22"] and not player.tab.is_visible("Solve for x")
  player.write(4, "4")
  expect player.notice().starts_with("The seams don't show that yet.")
  player.tab.type("Side of the leaf", "22 - x")
  player.tab.click("Write")
  expect player.reading(4) == "22 − x" and player.lines() == []
}

test "a refused entry stays in the field until Escape drops it, and each refusal has its reason" {
  player = open_panel(1)
  for (side, entry) in [(18, "x"), (4, "y"), (15, "15")] { player.write(side, entry) }
  expect player.lines() == ["x + y = 22"]
  expect player.tab.is_visible("That isn't yet enough to fix a letter. Carry on to find another.")
  for (side, entry, reason) in [
    (14, "3-3", "A side is a whole number, and at least 1."),
    (4, "y", "That's true, but no simpler. Write a letter's value on the leaf that it names."),
  ] {
    player.write(side, entry)
    expect player.notice() == reason and player.tab.value("Side of the leaf") == entry
    player.tab.press("escape")
    expect player.tab.value("Side of the leaf") == ""
  }

  player.write(4, "22-x")
  expect player.notice() == "So y = 22 − x, wherever it was written."
}

test "where a letter is needed, the notice says what to do on each kind of leaf" {
  player = open_panel(6)
  expect player.notice()
    == "No seam has just one blank. Pick a leaf that might unlock one, and name its side with a letter."
  expect player.notice_on(33)
    == "No seam has just one blank, so it's time to name a side. Write x here, or on a likelier leaf."
  expect player.notice_on(9) == "This leaf is 9 on every side, whatever the sketch suggests."
  for (side, entry) in [(7, "x"), (2, "9-x")] { player.write(side, entry) }
  expect player.notice_on(7)
    == "Carry x along the seams, until they give enough equations to fix it."
  expect player.notice_on(2) == "This leaf will settle once its letters are known."
}

test "a letter isn't suggested while a seam still gives a leaf" {
  player = open_panel(1)
  player.tab.click(player.leaf(14))
  expect player.notice() == "No seam gives this leaf yet. Look for a seam that has just one blank."
}

test "the page doesn't call two sides unequal when it can't know" {
  player = open_panel(1)
  player.write(18, "x")
  player.write(14, "14")
  player.write(4, "4")
  expect player.notice() == "The seam's two sides don't read the same: x against 14 + 4."
  expect player.seams()[0] == "x against 14 + 4"
}

test "going back to a wrong mark asks the question again" {
  player = open_panel(1)
  player.write(15, "16")
  player.tab.click(player.leaf(7))
  player.tab.click(player.leaf(15))
  expect player.notice().ends_with("you need ? = 7 + 8.") and player.seams()[2] == "16 ≠ 7 + 8"
}

test "right guesses beside a letter aren't marked as wrong" {
  player = open_panel(1)
  for (side, entry) in [(18, "x"), (14, "14"), (4, "4")] { player.write(side, entry) }
  expect player.tab.texts(css(".clashing")) == []
  expect player.reading(14) == "14, in doubt" and player.reading(4) == "4, in doubt"
  player.write(15, "16")
  expect player.tab.texts(css(".clashing")) == ["16"]
}

test "a mark that the equations rule out is said not to balance, though its seam has a letter" {
  player = open_panel(1)
  for (side, entry) in [(9, "x"), (1, "x-8"), (10, "11")] { player.write(side, entry) }
  expect player.notice() == "That doesn't balance: 11 ≠ (x − 8) + x."
  expect player.reading(10) == "11, which doesn't balance"
}

test "a true entry that gets rid of a letter, but can't be taken, is told the real reason" {
  player = open_panel(1)
  for (side, entry) in [(9, "x"), (1, "x-8"), (10, "2x-8"), (15, "y")] { player.write(side, entry) }
  player.write(9, "500y - 7491")
  expect player.notice().starts_with("That's true, but it would make an amount too large to write.")
  player.write(9, "1000y - 14991")
  expect player.notice()
    == "That's too large to write. An amount can have up to 999 of a letter, and a number up to 99,999."
  player.write(10, "y - 5")
  expect player.notice().starts_with("That's true, but it would take fractions")
}

test "Solve for x says why it couldn't hand in what was typed" {
  player = open_panel(1)
  for (side, entry) in [(9, "x"), (1, "x-8")] { player.write(side, entry) }
  player.tab.click(player.leaf(10))
  player.tab.type("Side of the leaf", "2y-8")
  player.tab.click("Solve for x")
  expect player.notice().starts_with("No leaf is called y.")
}

test "however the player moves on, they're told of their entry just as Write would tell them" {
  set_time_limit(120s)
  entry = each("2x-", "0", "11", "2x-8")
  player = open_panel(1)
  writer = open_panel(1, browser: "another")
  for (side, earlier) in [(9, "x"), (1, "x-8")] {
    player.write(side, earlier)
    writer.write(side, earlier)
  }

  writer.write(10, entry)
  player.tab.click(player.leaf(10))
  player.type_keys(entry)
  if each(none, some(player.leaf(18)), some("Solve for x")) is some(target) {
    player.tab.click(target)
  } else {
    player.tab.press("left")
  }

  expect player.notice() == writer.notice() and player.reading(10) == writer.reading(10)
}

test "Hint does just what moving on and then asking would, and keeps the reason for a refusal" {
  set_time_limit(240s)
  (entry, is_refused) = each(
    ("", false),
    ("10", false),
    ("11", false),
    ("2x-8", false),
    ("y", false),
    ("2x-", true),
    ("0", true),
    ("2y", true),
    ("100000", true),
  )
  player = open_panel(1)
  mover = open_panel(1, browser: "another")
  for one in [player, mover] {
    for (side, earlier) in [(9, "x"), (1, "x-8")] { one.write(side, earlier) }
    one.tab.click(one.leaf(10))
    one.type_keys(entry)
  }

  mover.tab.click(mover.leaf(18))
  reason = if is_refused { "{mover.notice()} " } else { "" }
  mover.tab.click("Hint")
  if each(false, true) { player.tab.press("h") } else { player.tab.click("Hint") }
  expect player.saved() == mover.saved()
  expect player.notice() == reason + mover.notice() and player.tab.is_visible("Show me")
}

test "a side that the equations fix is gilded, even where it can't get rid of a letter" {
  set_time_limit(120s)
  player = open_panel(20)
  player.follow_hints(20)
  player.write(27, "28")
  expect player.notice() == "That doesn't agree with the seams. Check your working."
  player.write(27, "27")
  expect player.notice()
    == "The equations fix this side at 27. The other leaves keep their letters."
  if each(false, true) { player.tab.reload() }
  expect player.tab.name_of(player.leaf(27)) == "Leaf 3: 27" and player.tally() == "2 of 21 gilded"
  expect player.tab.name_of(player.leaf(50)) == "Leaf 1: 2z + 90 − 4y"
  expect player.tab.texts(css(".equations header button"))
    == ["Solve for x", "Solve for y", "Solve for z"]
  finish_by_hints(player.tab)
  expect player.tally() == "21 of 21 gilded"
}
