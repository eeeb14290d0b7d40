import test_tabs { css }
import ./steps { open_panel }

with test_tabs

test "the first panel shows nine leaves, with its two givens in gold" {
  player = open_panel(1)
  expect player.tab.texts(css(".leaf")) == ["", "", "7", "8", "", "", "", "", ""]
  expect player.tab.count(css(".gold")) == 2 and player.tally() == "2 of 9 gilded"
}

test "a side that a seam forces is gilded, and is still there after a reload" {
  player = open_panel(1)
  player.write(15, "7 + 8")
  expect player.notice() == "The seam balances: 15 = 7 + 8."
  player.tab.reload()
  expect player.reading(15) == "15" and player.tally() == "3 of 9 gilded"
  expect player.tab.count(css(".gold")) == 3
}

test "a wrong side is pointed out, and can be rubbed out" {
  player = open_panel(1)
  player.write(15, "16")
  expect player.notice() == "That doesn't balance: 16 ≠ 7 + 8."
  expect player.reading(15) == "16, which doesn't balance" and player.tally() == "2 of 9 gilded"
  player.tab.click("Backspace")
  expect player.reading(15) == "blank"
}

test "a guess stays in pencil, right or wrong, until a seam reaches it" {
  player = open_panel(1)
  player.write(9, "9")
  player.write(18, "50")
  expect player.reading(9) == "9, in pencil" and player.reading(18) == "50, in pencil"
  player.write(1, "1")
  expect player.reading(9) == "9" and player.tally() == "4 of 9 gilded"
}

test "an entry that can't be read stays in the field" {
  player = open_panel(1)
  player.write(15, "7+")
  expect player.notice().starts_with("That can't be read.")
  expect player.tab.value("Side of the leaf") == "7+" and player.reading(15) == "blank"
}

test "a sum as long as the last panel's top edge is read to its end" {
  player = open_panel(20)
  for (side, entry) in [(6, "x"), (18, "y"), (16, "z")] { player.write(side, entry) }
  player.write(
    27,
    "(2x + 6y + 9 − 6z) + (x + 3y + 9 − 2z) + (x + 2y) − (2z + 90 − 4y) − (x + 135 − 5y − z)",
  )
  expect player.reading(27) == "3x + 20y − 9z − 207, in pencil"
}

test "an entry of any length is either read whole, or refused and left whole in the field" {
  set_time_limit(120s)
  ones = each(30, 31, 150, 151, 300)
  entry = "1" + "+1".repeat(ones - 1)
  player = open_panel(1)
  player.write(18, entry)
  if entry.size <= 300 {
    expect player.reading(18) == "{ones}, in pencil"
  } else {
    expect player.notice() == "That's too long. An entry can have up to 300 characters."
    expect player.reading(18) == "blank" and player.tab.value("Side of the leaf") == entry
  }
}

test "the keypad writes on the leaf that's picked, and moving on hands the entry in" {
  player = open_panel(1)
  player.tab.click("1")
  expect player.notice() == "Pick a leaf to write on first."
  player.tab.click(player.leaf(15))
  for key in ["1", "−", "Backspace", "5"] { player.tab.click(key) }
  expect player.tab.texts(player.leaf(15)) == ["15"] and player.reading(15) == "blank"
  player.tab.click(player.leaf(1))
  expect player.reading(15) == "15" and player.tab.value("Side of the leaf") == ""
}

test "an entry may multiply and divide" {
  player = open_panel(1)
  player.write(15, each("1+2*7", "3×(7+8)/3", "60/2/2", "60/2(2)"))
  expect player.tab.name_of(player.leaf(15)) == "Leaf 2: 15" and player.tally() == "3 of 9 gilded"
}

test "a product or a quotient that can't be written is refused, and the notice says why" {
  player = open_panel(1)
  for (entry, reason) in [
    ("31/2", "That division isn't exact. Every part has to come out whole."),
    ("15/0", "You can't divide by zero."),
    ("63/x", "You can't divide by a letter, only by a number."),
    ("x*x", "A letter can't be multiplied by a letter, only by a number."),
  ] {
    player.write(15, entry)
    expect player.notice() == reason and player.reading(15) == "blank"
  }
}

test "a letter's value can be written from another leaf, and a slip there changes nothing" {
  player = open_panel(6)
  player.follow_hints(8)
  saved = player.saved()
  for (entry, reason) in [
    ("x*x", "A letter can't be multiplied"),
    ("63/x", "You can't divide by a letter"),
    ("(2x+1)/2", "That division isn't exact."),
    ("x =", "That can't be read."),
    ("x = 8", "That doesn't agree with the seams."),
  ] {
    player.write(33, entry)
    expect player.notice().starts_with(reason) and player.saved() == saved
  }

  expect player.tab.name_of(player.leaf(33)) == "Leaf 1: 54 − 3x"
  player.write(33, "x = 63/9")
  expect player.tally() == "9 of 9 gilded"
}

test "a letter can't be given a value before a leaf is called by it" {
  player = open_panel(1)
  player.write(15, "x = 15")
  expect player.notice().starts_with("No leaf is called x.") and player.reading(15) == "blank"
}

test "the keypad can divide" {
  player = open_panel(1)
  player.tab.click(player.leaf(15))
  for key in ["3", "0", "÷", "Backspace", "÷", "2", "Write"] { player.tab.click(key) }
  expect player.reading(15) == "15"
}

test "a given can't be written over" {
  player = open_panel(1)
  player.tab.click(player.leaf(7))
  player.tab.click("1")
  expect player.notice() == "This leaf is already settled. Pick another."
  expect player.tab.is_disabled("Side of the leaf") and player.reading(7) == "7"
}

test "two tabs can work on the same panel at once" {
  (one, other) = (open_panel(1), open_panel(1))
  other.tab.click(other.leaf(15))
  other.tab.type("Side of the leaf", "16")
  one.write(15, "15")
  other.write(1, "1")
  expect one.tally() == "4 of 9 gilded" and other.tally() == "4 of 9 gilded"
  expect other.reading(15) == "15"
}

test "a leaf that another tab gilds shows its side, and not what was half typed on it" {
  (one, other) = (open_panel(1), open_panel(1))
  other.tab.click(other.leaf(15))
  other.tab.type("Side of the leaf", "16")
  one.write(15, "15")
  expect other.tab.texts(other.leaf(15)) == ["15"]
}

test "a saved game that's been damaged doesn't stop the page" {
  player = open_panel(1)
  player.reload_with(each("?", `{"records":{"panel/1":{"moves":[{"leaf":99,"entry":"1"}]}}}`))
  player.write(15, "15")
  expect player.tally() == "3 of 9 gilded"
}

test "a saved move that makes no sense is kept as it was written, until Undo takes it back" {
  move = each(`{"leaf":99,"entry":"1"}`, `{"leaf":-1,"entry":""}`)
  player = open_panel(1)
  player.reload_with(`{"records":{"panel/1":{"moves":[` + move + "]}}}")
  player.write(15, "15")
  expect (player.saved() else "").contains(move + `,{"leaf":1,"entry":"15"}]`)
  player.tab.click("Undo")
  expect player.picked_leaf() == "Leaf 2: blank"
  player.tab.click("Undo")
  expect player.tab.count(css(".leaf[aria-current]")) == 0 and player.tab.is_disabled("Undo")
}

test "play goes on when the browser has no room to save it" {
  player = open_panel(1)
  player.tab.set_storage_full(true)
  player.write(15, "15")
  player.write(1, "1")
  expect player.tally() == "4 of 9 gilded" and player.notice() == "The seam balances: 7 + 1 = 8."
}

test "no run of clicks, keys and reloads makes the page panic" {
  set_time_limit(300s)
  open_panel(each(1, 6, 13)).tab.run_random_steps(120)
}
