import test_tabs { css }
import ./steps { Player, open_panel }

with test_tabs

fn Player.press_all(self, keys: [Str]) {
  for key in keys { @tab.press(key) }
}

test "a panel can be played by the keyboard alone" {
  player = open_panel(1)
  player.press_all(["right", "right", "7", "space", "+", "space", "8", "enter"])
  expect player.reading(15) == "15" and player.tab.is_focused(player.leaf(15))
  player.press_all(["down", "right", "down", "x", "up", "9", "backspace", "x", "-", "8", "enter"])
  expect player.reading(9) == "x" and player.reading(1) == "x − 8"
}

test "Escape drops an entry, and Delete rubs a mark out" {
  player = open_panel(1)
  player.tab.click(player.leaf(18))
  player.press_all(["5", "escape", "6", "enter"])
  expect player.reading(18) == "6, in pencil"
  player.tab.press("delete")
  expect player.reading(18) == "blank"
  player.tab.press("ctrl+z")
  expect player.reading(18) == "6, in pencil" and player.tab.value("Side of the leaf") == ""
}

test "Enter hands in the entry, and doesn't press the last button again" {
  player = open_panel(1)
  player.tab.click("Hint")
  player.press_all(["2", "enter"])
  expect player.reading(1) == "2, which doesn't balance"
  player.tab.click("1")
  player.tab.press("enter")
  expect player.reading(1) == "1"
}

test "keys that are pressed while the help is open don't reach the sketch" {
  player = open_panel(1)
  player.tab.click(player.leaf(15))
  player.tab.click("How to play")
  expect player.tab.is_visible("Letters")
  player.press_all(["5", "h", "escape"])
  expect not player.tab.is_visible("Letters") and not player.tab.is_visible("Show me")
  player.press_all(["1", "5", "enter"])
  expect player.reading(15) == "15"
}

test "the arrow keys work after How to play is closed with no leaf picked" {
  player = open_panel(1)
  player.tab.click("How to play")
  if each(false, true) { player.tab.press("escape") } else { player.tab.click("Close") }
  expect player.tab.count(css(".leaf[aria-current]")) == 0
  player.tab.press("right")
  expect player.tab.attribute(player.leaf(18), "aria-current") == "true"
}

test "holding the hint key gives just one hint" {
  player = open_panel(1)
  player.tab.key_down("h")
  for _ in 0..5 { player.tab.key_repeat("h") }
  expect player.tab.is_visible("Show me") and player.tally() == "2 of 9 gilded"
}

test "1.5 typed onto a leaf isn't taken for 15" {
  player = open_panel(1)
  player.tab.click(player.leaf(15))
  player.press_all(["1", ".", "5", "enter"])
  expect player.reading(15) == "blank" and player.notice().starts_with("That can't be read.")
}

test "every character but the hint's key goes into the entry, however long that gets" {
  set_time_limit(120s)
  player = open_panel(1)
  player.tab.click(player.leaf(15))
  var typed = ""
  for character in `0123456789+-()xyzw.,*/=^%!?:;<>[]{}_|~@#$&'"\abcdefgijklmnopqrstuv−×÷½é`.chars {
    player.tab.press("{character}")
    typed.push_char(character)
    expect player.tab.value("Side of the leaf") == typed
  }
}
