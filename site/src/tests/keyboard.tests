import test_tabs { css }
import ./steps { Player, open_panel }

with test_tabs

test "a panel can be played by the keyboard alone" {
  player = open_panel(1)
  player.press_all(["right", "right", "7", "space", "+", "space", "8", "enter"])
  expect player.reading(15) == "15" and player.tab.is_focused(player.leaf(15))
  player.press_all(["down", "right", "down", "x", "up", "9", "backspace", "x", "-", "8", "enter"])
  expect player.reading(9) == "x" and player.reading(1) == "x − 8"
}

test "Escape drops an entry, and Delete rubs a mark out" {
  player = open_panel(1)
  player.tab.click(player.leaf(18))
  player.press_all(["5", "escape", "6", "enter"])
  expect player.reading(18) == "6, in pencil"
  player.tab.press("delete")
  expect player.reading(18) == "blank"
  player.tab.press("ctrl+z")
  expect player.reading(18) == "6, in pencil" and player.tab.value("Side of the leaf") == ""
}

test "Enter hands in the entry, and doesn't press the last button again" {
  player = open_panel(1)
  player.tab.click("Hint")
  player.press_all(["2", "enter"])
  expect player.reading(1) == "2, which doesn't balance"
  player.tab.click("1")
  player.tab.press("enter")
  expect player.reading(1) == "1"
}

test "keys that are pressed while the help is open don't reach the sketch" {
  player = open_panel(1)
  player.tab.click(player.leaf(15))
  player.tab.click("How to play")
  expect player.tab.is_visible("Letters") and player.tab.is_visible("Combining equations")
  player.press_all(["5", "h", "escape"])
  expect not player.tab.is_visible("Letters") and not player.tab.is_visible("Show me")
  player.press_all(["1", "5", "enter"])
  expect player.reading(15) == "15"
}

test "the arrow keys work after How to play is closed with no leaf picked" {
  player = open_panel(1)
  player.tab.click("How to play")
  if each(false, true) { player.tab.press("escape") } else { player.tab.click("Close") }
  expect player.tab.count(css(".leaf[aria-current]")) == 0
  player.tab.press("right")
  expect player.tab.attribute(player.leaf(18), "aria-current") == "true"
}

type Doing = nothing | typing_on_leaf | typing_in_field
type Closing = button | escape | click_outside

fn player_who_is(doing: Doing, browser: Str) -> Player {
  player = open_panel(1, browser: browser)
  if doing != :nothing { player.press_all(["right", "right", "1"]) }
  if doing == :typing_in_field { player.tab.focus("Side of the leaf") }
  player
}

fn Player.close_help(self, closing: Closing) {
  match closing {
    :button => @tab.click("Close")
    :escape => @tab.press("escape")
    :click_outside => {
      @tab.point_at(css("dialog.help"), -10.0, 10.0)
      @tab.pointer_down()
      @tab.pointer_up()
    }
  }

  expect not @tab.is_visible("Letters")
}

// Both players press the same keys, and have to see the same after each.
fn check_same_keys(one: Player, other: Player) {
  for key in ["5", "left", "down", "enter", "h", "h", "ctrl+z"] {
    for player in [one, other] { player.tab.press(key) }
    expect one.tab.texts(css("main")) == other.tab.texts(css("main"))
  }
}

test "however How to play is closed, the keys work as if it had never been opened" {
  set_time_limit(240s)
  doing = each(Doing.all)
  (reader, other) = (player_who_is(doing, "one"), player_who_is(doing, "another"))
  reader.tab.click("How to play")
  reader.close_help(each(Closing.all))
  check_same_keys(reader, other)
}

test "the keys reach the sketch again if How to play was opened from the keyboard" {
  set_time_limit(120s)
  doing = each(Doing.nothing, Doing.typing_on_leaf)
  (reader, other) = (player_who_is(doing, "one"), player_who_is(doing, "another"))
  reader.tab.press_in("How to play", "enter")
  reader.close_help(:escape)
  check_same_keys(reader, other)
}

test "the keys reach the sketch however the question about starting over is answered" {
  player = open_panel(1)
  player.write(15, "15")
  player.tab.click("Start over")
  if each(none, some("Cancel"), some("Wipe it")) is some(answer) {
    player.tab.click(answer)
  } else {
    player.tab.press("escape")
  }

  player.tab.press("h")
  expect player.tab.is_visible("Show me")
}

test "holding the hint key gives just one hint" {
  player = open_panel(1)
  player.tab.key_down("h")
  for _ in 0..5 { player.tab.key_repeat("h") }
  expect player.tab.is_visible("Show me") and player.tally() == "2 of 9 gilded"
}

test "1.5 typed onto a leaf isn't taken for 15" {
  player = open_panel(1)
  player.tab.click(player.leaf(15))
  player.press_all(["1", ".", "5", "enter"])
  expect player.reading(15) == "blank" and player.notice().starts_with("That can't be read.")
}

test "every character but the hint's key goes into the entry, however long that gets" {
  set_time_limit(120s)
  player = open_panel(1)
  player.tab.click(player.leaf(15))
  var typed = ""
  for character in `0123456789+-()xyzw.,*/=^%!?:;<>[]{}_|~@#$&'"\abcdefgijklmnopqrstuv−×÷½é`.chars {
    player.tab.press("{character}")
    typed.push_char(character)
    expect player.tab.value("Side of the leaf") == typed
  }
}

test "a sign that's typed with Option or AltGr goes into the entry" {
  player = open_panel(1)
  player.tab.click(player.leaf(15))
  player.press_all(["4", "5", "alt+÷", "3", "enter"])
  expect player.reading(15) == "15" and player.tally() == "3 of 9 gilded"
  player.press_all(["ctrl+z", "3", "ctrl+alt+×", "5"])
  expect player.tab.value("Side of the leaf") == "3×5" and player.tally() == "2 of 9 gilded"
  player.tab.press("enter")
  expect player.reading(15) == "15" and player.tally() == "3 of 9 gilded"
}

test "a shortcut types nothing" {
  player = open_panel(1)
  player.tab.click(player.leaf(1))
  player.press_all(["ctrl+c", "alt+d", "meta+c", "ctrl+z", "ctrl+alt+d", "alt+1", "ctrl+-"])
  expect player.tab.value("Side of the leaf") == ""
}
