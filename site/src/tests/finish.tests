import test_tabs { css, wait }
import ./steps { Player, finish_by_hints, open_panel }

with test_tabs

fn Player.result(self) -> List<Text> { @tab.texts(css(".result :is(h2, .measure, .summary)")) }

test "a finished panel is framed and measured, and leads on to the next" {
  player = open_panel(1)
  for side in [15, 1, 9, 10, 4, 14] { player.write(side, "{side}") }
  wait(2s)
  expect player.result() == [] and player.tab.count(css(".framing")) == 0
  player.write(18, "18")
  wait(2s)
  expect player.result()
    == ["Flawlessly gilded", "33 × 32", "You used no letters and no hints. No letter was needed."]
  expect player.tab.count(css(".framing")) == 1 and player.tab.count(css(".bars")) == 0
  player.tab.click("Next panel")
  expect player.tab.texts(css("h1")) == ["The Inkstand"]
}

test "the example in README.md works just as it's shown" {
  player = open_panel(1)
  for (side, entry) in [
    (15, "7+8"), (1, "8-7"), (9, "1+8"), (10, "1+9"), (4, "10+1-7"), (14, "4+10"), (18, "14+4"),
  ] {
    player.tab.click(player.leaf(side))
    player.type_keys(entry)
    player.tab.press("enter")
    expect player.reading(side) == "{side}"
    if side == 15 { expect player.notice() == "The seam balances: 15 = 7 + 8." }
  }

  expect player.result()[..2] == ["Flawlessly gilded", "33 × 32"]
}

test "a panel's story is told only once it's finished" {
  player = open_panel(1)
  player.follow_hints(6)
  expect not player.tab.screen().contains("Moroń")
  player.follow_hints(1)
  expect player.tab.texts(css(".result .story")) == [
    "Zbigniew Moroń published this rectangle in 1925. None can be cut into fewer unequal squares.",
  ]
}

// The Icon has 9 given, and these carry x round from the leaf whose side is 7.
const icon_moves: List<(Int, Text)> = [
  (7, "x"), (2, "9-x"), (16, "x+9"), (25, "x+18"), (36, "36"), (5, "2x-9"), (28, "4x"),
  (33, "54-3x"),
]

test "solving the letter lays the rest of the gold one leaf at a time" {
  player = open_panel(6)
  for (side, entry) in icon_moves { player.write(side, entry) }
  expect player.lines() == ["9x = 63"]
  player.write(7, "7")
  expect player.tab.count(css(".gold")) == 3
  wait(3s)
  expect player.tab.count(css(".gold")) == 9
  expect player.result() == [
    "Flawlessly gilded",
    "69 × 61",
    "You used one letter and no hints. Seam by seam, it can't be done with fewer letters.",
  ]
}

test "a letter that wasn't needed is counted, even once it's rubbed out" {
  player = open_panel(1)
  player.write(18, "x")
  player.tab.click("Rub out")
  for side in [15, 1, 9, 10, 4, 14, 18] { player.write(side, "{side}") }
  expect player.result()
    == ["Gilded", "33 × 32", "You used one letter and no hints. It can be done with no letters."]
}

test "an answer that was worked out elsewhere is accepted once it's all penciled in" {
  player = open_panel(6)
  for (side, _) in icon_moves { player.write(side, "{side}") }
  expect player.result()[2]
    == "You used no letters and no hints. Seam by seam it takes one letter, but your pencil found a shorter way."
}

test "the last panel is a square, and starting it over forgets the hints" {
  set_time_limit(120s)
  player = open_panel(20)
  finish_by_hints(player.tab)
  expect player.result()[..2] == ["Gilded", "112 × 112"]
  expect player.result()[2].starts_with("You used three letters and 26 hints.")
  expect player.tab.attribute("Next panel", "href") == "/fresh/master/1"
  player.tab.click("Start over")
  player.tab.click("Wipe it")
  expect player.tally() == "1 of 21 gilded" and player.tab.is_disabled("Start over")
}
