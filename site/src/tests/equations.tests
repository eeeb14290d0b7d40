import test_tabs { css }
import ./steps { Player, finish_by_hints, open_panel }

with test_tabs

fn after_hints(panel: Int, moves: Int) -> Player {
  player = open_panel(panel)
  player.follow_hints(moves)
  player
}

fn Player.ungathered(self) -> List<Text> { @tab.texts(css(".ungathered")) }

test "picking a seam's line marks the seam, and shows its equation ungathered" {
  player = after_hints(6, 8)
  player.tab.click(player.leaf(9))
  expect player.lines() == ["9x = 63"]
  expect player.ungathered() == [] and player.tab.count(css(".bars rect")) == 0
  player.tab.click("9x = 63")
  expect player.ungathered() == ["6x + 27 = 90 − 3x"]
  expect player.tab.count(css(".bars .before")) == 3 and player.tab.count(css(".bars .after")) == 2
}

const masterpiece: List<Text> = ["2x + 6y − 3z = 72", "5x + y − 3z = 0", "11x − 9y − 12z = −288"]

test "the last panel's three equations are gathered, and in lowest terms" {
  expect after_hints(20, 20).lines() == masterpiece
}

fn Player.own_lines(self) -> List<Text> { @tab.texts(css(".own-line .sum")) }

fn Player.picked(self) -> List<Text> { @tab.texts(css(".equations [aria-pressed=true]")) }

fn Player.cancel(self, letter: Str, first: Str, second: Str) {
  for line in @picked() { @tab.click(line) }
  for target in [first, second, "Cancel {letter}"] { @tab.click(target) }
}

// What's written on each leaf, and where it's drawn.
fn Player.sketch(self) -> List<Text> {
  @sides.map(side => "{@reading(side)} {@tab.attribute(@leaf(side), "style") else ""}")
}

const worked: List<Text> = ["3x − 5y = −72", "9x + 13y = 288", "28y = 504"]

fn Player.work_the_masterpiece(self) {
  @cancel("z", masterpiece[0], masterpiece[1])
  @cancel("z", masterpiece[1], masterpiece[2])
  @cancel("x", worked[0], worked[1])
}

test "combining lines adds them after the seams', and changes nothing else, even after a reload" {
  set_time_limit(120s)
  player = after_hints(20, 20)
  sketch = player.sketch()
  player.work_the_masterpiece()
  expect player.notice()
    == "1 × (9x + 13y = 288) minus 3 × (3x − 5y = −72) cancels x, and leaves 28y = 504."
  for _ in 0..2 {
    expect player.lines() == masterpiece + worked and player.own_lines() == worked
    expect player.tally() == "1 of 21 gilded" and player.sketch() == sketch
    player.tab.reload()
  }

  for (side, entry) in [(18, "18"), (6, "6"), (16, "16")] { player.write(side, entry) }
  expect player.tab.has_text(css(".summary"), "You used three letters and 20 hints.")
}

test "the notice says so when a new line has been put in lowest terms" {
  set_time_limit(120s)
  player = after_hints(20, 20)
  player.cancel("x", masterpiece[0], masterpiece[2])
  expect player.notice()
    == "11 × (2x + 6y − 3z = 72) minus 2 × (11x − 9y − 12z = −288) cancels x, and leaves 28y − 3z = 456 in lowest terms."
}

test "a line can't be made twice, and Undo takes back making one or rubbing one out" {
  set_time_limit(120s)
  player = after_hints(20, 20)
  player.work_the_masterpiece()
  for (first, second) in [(0, 1), (1, 0)] {
    player.cancel("z", masterpiece[first], masterpiece[second])
    expect player.notice() == "That gives 3x − 5y = −72, which is already there."
    expect player.own_lines() == worked
  }

  player.tab.click("Undo")
  expect player.own_lines() == worked[..2]
  player.cancel("x", worked[0], worked[1])
  player.tab.click("Rub out 9x + 13y = 288")
  expect player.own_lines() == [worked[0], worked[2]]
  player.tab.click("Undo")
  expect player.own_lines() == worked
}

test "solving a letter rewrites the player's lines" {
  set_time_limit(120s)
  player = after_hints(20, 20)
  player.work_the_masterpiece()
  player.write(50, "y = 504 ÷ 28")
  expect player.tab.name_of(player.leaf(18)) == "Leaf 16: 18" and player.tally() == "2 of 21 gilded"
  expect player.tab.name_of(player.leaf(50)) == "Leaf 1: 2z + 18"
  expect player.lines() == ["2x − 3z = −36", "5x − 3z = −18", "3x = 18", "9x = 54"]
  expect player.own_lines() == ["3x = 18", "9x = 54"]
  player.cancel("x", "3x = 18", "9x = 54")
  expect player.notice().starts_with("That would leave no letters")
  player.tab.click("Undo")
  expect player.lines() == masterpiece + worked
}

test "a line goes when it no longer follows, though it hasn't the letter that was rubbed out" {
  set_time_limit(120s)
  player = after_hints(16, 12)
  seams: List<Text> = ["x + y − 2z = −32", "2x − y = −24", "2y = 104"]
  expect player.lines() == seams
  player.cancel("y", seams[1], seams[2])
  expect player.notice() == "2 × (2x − y = −24) plus 1 × (2y = 104) cancels y, and leaves 4x = 56."
  player.tab.click("Leaf 13: z")
  player.tab.click("Rub out")
  expect player.lines() == ["2x − y = −24"]
  player.tab.click("Undo")
  expect player.lines() == seams + ["4x = 56"]
}

test "the last two lines to be picked are kept, and offer just the letters that they share" {
  set_time_limit(120s)
  player = after_hints(16, 12)
  for line in ["2y = 104", "x + y − 2z = −32", "2x − y = −24"] { player.tab.click(line) }
  expect player.picked() == ["x + y − 2z = −32", "2x − y = −24"]
  expect player.tab.texts(css(".canceling button")) == ["Cancel x", "Cancel y"]
  player.cancel("y", "2x − y = −24", "2y = 104")
  for line in ["2y = 104", "4x = 56"] { player.tab.click(line) }
  expect player.tab.texts(css(".canceling")) == ["Those two lines share no letter."]
}

const carriage_door: List<Text> = ["x − 6y = −48", "x − 2y = 4"]

test "making or rubbing out a line leaves a half-typed entry alone, by pointer or by keys" {
  set_time_limit(120s)
  player = after_hints(12, 11)
  player.tab.click(player.leaf(43))
  player.type_keys("4+")
  key = each(none, some("space"), some("enter"))
  for target in carriage_door + ["Cancel x", "Rub out 4y = 52"] {
    if key is some(pressed) {
      player.tab.press_in(target, pressed)
    } else {
      player.tab.click(target)
    }

    expect player.tab.value("Side of the leaf") == "4+"
  }

  expect player.notice() == "Rubbed out 4y = 52." and player.lines() == carriage_door
}

test "Delete on one of the player's lines rubs out that line, and not the leaf that's picked" {
  player = after_hints(12, 11)
  player.tab.click("Leaf 2: x")
  player.cancel("y", carriage_door[0], carriage_door[1])
  player.tab.press("delete")
  expect player.notice() == "Rubbed out 2x = 60." and player.lines() == carriage_door
}

fn Player.readings(self) -> List<Text> { @sides.map(side => @reading(side)) }

test "a second Delete, or one on a seam's line, doesn't reach the sketch" {
  set_time_limit(120s)
  player = after_hints(20, 22)
  player.tab.click("Solve for x")
  readings = player.readings()
  player.tab.click("3x − 5y = −72")
  player.press_times("delete", 2)
  expect player.own_lines() == ["x − 11y = −192"] and player.readings() == readings
  player.tab.click(masterpiece[0])
  player.tab.press("delete")
  expect player.lines() == masterpiece + ["x − 11y = −192"] and player.readings() == readings
  player.tab.click("Undo")
  expect player.own_lines() == ["3x − 5y = −72", "x − 11y = −192"]
  player.tab.click("Leaf 13: x")
  player.tab.press("delete")
  expect player.notice() == "Rubbed out x, and everything that was written with it."
}

// The leaf called x is picked, so a Delete that strays will show.
fn player_with_two_lines() -> Player {
  player = after_hints(12, 11)
  player.tab.click("Leaf 2: x")
  for letter in ["x", "y"] { player.cancel(letter, carriage_door[0], carriage_door[1]) }
  player
}

fn Player.hold_delete(self) {
  @tab.key_down("delete")
  for _ in 0..3 { @tab.key_repeat("delete") }
  @tab.key_up("delete")
}

test "wherever the focus is in the box, Delete takes no more than the player's line that has it" {
  set_time_limit(120s)
  player = player_with_two_lines()
  readings = player.readings()
  target = each("Solve for x", "x − 2y = 4", "Cancel x", "4y = 52", "Rub out 2x = 60")
  staying = player.own_lines().filter(line => not target.ends_with(line))
  for line in carriage_door { player.tab.click(line) }
  player.tab.focus(target)
  player.hold_delete()
  player.tab.press("delete")
  expect player.lines() == carriage_door + staying and player.readings() == readings
}

type Aside = nothing | undo_by_key | undo_by_button | pick_a_seam | tab_onward

test "once a line is rubbed out, Delete does nothing until the player goes to a leaf" {
  set_time_limit(120s)
  player = player_with_two_lines()
  (tab, readings, aside) = (player.tab, player.readings(), each(Aside.all))
  if each(false, true) { tab.press("delete") } else { tab.click("Rub out 2x = 60") }
  match aside {
    :nothing => {}
    :undo_by_key => tab.press("ctrl+z")
    :undo_by_button => tab.click("Undo")
    :pick_a_seam => tab.click(css(".seams-list .line", showing: "Left"))
    :tab_onward => player.tab_to(css(".seams-list .line", showing: "Left"))
  }

  lines = player.lines()
  player.hold_delete()
  expect player.lines() == lines and player.readings() == readings
  if each(false, true) { tab.click("Leaf 2: x") } else { tab.focus("Leaf 2: x") }
  tab.press("delete")
  expect player.reading(30) == "blank"
}

test "Delete does nothing after a click on the box itself" {
  player = player_with_two_lines()
  player.tab.click(css(".equations h2"))
  player.tab.press("delete")
  expect player.reading(30) == "x" and player.own_lines().size == 2
}

test "Delete rubs out one line after another, if the player goes to each" {
  player = player_with_two_lines()
  for line in ["2x = 60", "4y = 52"] { player.tab.press_in(line, "delete") }
  expect player.lines() == carriage_door
}

test "lines can be combined by the keyboard alone, and that's still flawless" {
  set_time_limit(120s)
  player = open_panel(12)
  entries = [
    (30, "x"), (13, "y"), (43, "x+y"), (17, "x-y"), (47, "2x-y"), (4, "2y+8-x"), (48, "x+2y-8"),
    (12, "2y+16-x"), (28, "2x-32"), (44, "4y-8"), (16, "4y+24-2x"),
  ]
  for (side, entry) in entries { player.write(side, entry) }
  expect player.lines() == carriage_door
  for target in carriage_door + ["Cancel x"] {
    player.tab_to(target)
    player.tab.press("enter")
  }

  expect player.tab.is_focused("4y = 52")
  player.type_keys("y=52/4")
  player.tab.press("enter")
  player.write(30, "30")
  expect player.tab.texts(css(".result h2")) == ["Flawlessly gilded"]
}

test "two tabs share their lines, and a pick lapses when the other tab takes its line away" {
  set_time_limit(120s)
  (one, other) = (after_hints(12, 11), open_panel(12))
  one.cancel("x", carriage_door[0], carriage_door[1])
  for line in [carriage_door[0], "4y = 52"] { other.tab.click(line) }
  one.cancel("y", carriage_door[0], carriage_door[1])
  expect other.own_lines() == ["4y = 52", "2x = 60"] and other.tab.is_visible("Cancel y")
  one.tab.click("Rub out 4y = 52")
  expect other.picked() == [carriage_door[0]] and not other.tab.is_visible("Cancel y")
}

test "a game that was saved before there were lines opens as it was left, and takes them" {
  player = open_panel(1)
  moves = `{"leaf":7,"entry":"x"},{"leaf":8,"entry":"y"},{"leaf":6,"entry":"x+y"}`
  player.reload_with(`{"records":{"panel/1":{"moves":[` + moves + "]}}}")
  expect player.reading(10) == "x + y" and player.lines() == ["x = 1", "x − y = −8"]
  player.cancel("x", "x = 1", "x − y = −8")
  player.tab.reload()
  expect player.reading(10) == "x + y" and player.own_lines() == ["y = 9"]
}

fn player_with_one_line() -> Player {
  player = open_panel(1)
  for (side, entry) in [(1, "x"), (9, "y"), (10, "x+y")] { player.write(side, entry) }
  player.cancel("x", "x = 1", "x − y = −8")
  player
}

const saved_work = `{"records":{"panel/1":{"moves":[{"leaf":7,"entry":"x"},{"leaf":8,"entry":"y"},{"leaf":6,"entry":"x+y"},{"leaf":-1,"entry":"","work":{"combine":{"first":{"number":-1,"x":1,"y":0,"z":0,"w":0},"second":{"number":8,"x":1,"y":-1,"z":0,"w":0},"letter":"x"}}},{"leaf":-1,"entry":"","work":{"rub_out":{"number":-9,"x":0,"y":1,"z":0,"w":0}}}],"hints":0,"is_gilded":false}}}`

test "making a line and rubbing it out are saved as they always were, and open from that text" {
  player = player_with_one_line()
  player.tab.click("Rub out y = 9")
  expect player.saved() == saved_work

  other = open_panel(1, browser: "another")
  other.reload_with(saved_work)
  expect other.lines() == ["x = 1", "x − y = −8"]
  other.tab.click("Undo")
  expect other.lines() == ["x = 1", "x − y = −8", "y = 9"]
}

test "Undo stays on the picked leaf for a line, and goes to its own leaf for an entry" {
  player = player_with_one_line()
  player.tab.click(player.leaf(18))
  player.type_keys("4+")
  expect player.own_lines() == ["y = 9"] and player.tab.value("Side of the leaf") == "4+"
  player.tab.click("Undo")
  expect player.own_lines() == [] and player.picked_leaf() == "Leaf 1: blank"
  expect player.tab.value("Side of the leaf") == ""
  expect player.notice() == "Took back your last move."
  player.tab.click("Undo")
  expect player.picked_leaf() == "Leaf 7: blank"
}

test "Hint quotes the first line that has one letter, and picks that letter's leaf" {
  set_time_limit(120s)
  player = after_hints(16, 12)
  player.cancel("y", "2x − y = −24", "2y = 104")
  player.tab.click("Hint")
  expect player.notice()
    == "The line 2y = 104 has just one letter. Write the value of y on this leaf."
  expect player.picked_leaf() == "Leaf 12: y"
  player.tab.click("Show me")
  expect player.picked_leaf() == "Leaf 12: 52"
}

test "otherwise Hint marks two lines, Show me combines them, and each such hint is counted" {
  set_time_limit(120s)
  player = after_hints(12, 11)
  player.tab.click("Hint")
  expect player.notice() == "Cancel y from the lines x − 6y = −48 and x − 2y = 4."
  expect player.picked() == carriage_door and player.lines() == carriage_door
  player.tab.type("Side of the leaf", "4+")
  player.tab.click("Show me")
  expect player.own_lines() == ["2x = 60"] and player.tally() == "1 of 12 gilded"
  expect player.tab.value("Side of the leaf") == "4+"
  finish_by_hints(player.tab)
  expect player.tab.has_text(css(".summary"), "You used two letters and 14 hints.")
}

test "Hint builds on the lines that the player has made" {
  set_time_limit(120s)
  player = after_hints(20, 20)
  player.cancel("z", masterpiece[0], masterpiece[1])
  player.cancel("z", masterpiece[1], masterpiece[2])
  player.tab.click("Hint")
  expect player.picked() == worked[..2]
}
