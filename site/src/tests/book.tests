import test_tabs { BrowserTab, css, open_tab }
import ../puzzles/book { patterns }
import ../puzzles/fresh { fresh_puzzle }
import ../puzzles/grade { Grade }
import ./steps { finish_by_hints, open_commission, open_panel }

with test_tabs

test "the book lists its panels by grade, and says how far each has got" {
  open_panel(2).write(6, "6")
  player = open_panel(1)
  finish_by_hints(player.tab)
  tab = player.tab
  tab.click("Pattern book")
  expect tab.texts(css("h2")) == [
    "Apprentice no letters",
    "Journeyman one letter",
    "Gilder two letters",
    "Master three letters",
  ]
  expect tab.texts(css("section:first-of-type .pattern small"))[..3]
    == ["Gilded", "3 of 10 gilded", "10 leaves"]
  expect tab.count(css("section:first-of-type li:nth-child(2) .gold")) == 3
  tab.click(css(".pattern", showing: "The Icon"))
  expect tab.address() == "/panel/6" and tab.is_visible("Journeyman · takes one letter")
}

test "the front page has the first panel that's unfinished, and keeps it when it's done" {
  tab = open_tab("/")
  finish_by_hints(tab)
  expect tab.texts(css("h1")) == ["The Snuffbox"]
  tab.reload()
  expect tab.texts(css("h1")) == ["The Inkstand"]
}

test "a commission is waiting where it was left, and another follows it" {
  player = open_commission(:journeyman, 1)
  player.follow_hints(1)
  tab = player.tab
  tab.click("Pattern book")
  tab.click(css(".fresh", showing: "Under way"))
  expect tab.texts(css(".lettered")) == ["x"]
  finish_by_hints(tab)
  tab.click("Pattern book")
  tab.click(css("section:nth-of-type(2) .fresh"))
  expect tab.address() == "/fresh/journeyman/2"
}

// The generator works in floats, so this pins it in the page's own JavaScript too.
test "a commission's address opens the same panel as ever, and its saved game plays on" {
  player = open_commission(:apprentice, 2)
  player.reload_with(`{"records":{"fresh/apprentice/2":{"moves":[{"leaf":5,"entry":"25"}]}}}`)
  tab = player.tab
  expect tab.texts(css(".leaf")) == ["", "", "", "", "6", "25", "", "19", "", "", ""]
  expect tab.texts(css(".tally")) == ["3 of 11 gilded"]

  tab.visit("/fresh/master/1")
  finish_by_hints(tab)
  expect tab.texts(css(".leaf")).join(" ") == "115 50 49 81 17 32 34 16 18 15 128 52 94 21 73"
}

test "a half-typed entry doesn't follow the player to another panel" {
  player = open_panel(1)
  player.tab.click(player.leaf(15))
  player.tab.click("1")
  player.tab.click("Pattern book")
  player.tab.click(css(".pattern", showing: "The Inkstand"))
  expect player.tab.value("Side of the leaf") == "" and player.tally() == "2 of 10 gilded"
}

test "an address that names no panel says so" {
  tab = open_tab(
    each(
      "/panel/0",
      "/panel/21",
      "/panel/x",
      "/fresh/master/0",
      "/fresh/apprentice/1000000",
      "/fresh/king/1",
      "/nowhere",
    )
  )
  expect tab.texts(css("h1")) == ["There's no such panel"]
}

// Saves the browser's progress as having just these panels finished.
fn mark_finished(tab: BrowserTab, keys: [Text]) {
  records = keys.map(key => "\"{key}\":\{\"is_gilded\":true}").join(",")
  tab.store(:local, "gold-leaf", "\{\"records\":\{{records}}}")
}

fn card_address(tab: BrowserTab, grade: Grade) -> Text? {
  tab.attribute(css("section:nth-of-type({Int(grade) + 1}) .fresh"), "href")
}

test "Next panel passes over a commission that repeats a lower one, up to No. 200" {
  set_time_limit(120s)
  (finished, next) = each((7, 11), (16, 22), (199, 201), (201, 202))
  tab = open_tab("/fresh/master/{finished}")
  finish_by_hints(tab)
  expect tab.attribute("Next panel", "href") == "/fresh/master/{next}"
}

test "after the last commission, Next panel starts again from the first that isn't a repeat" {
  set_time_limit(120s)
  (grade, next) = each((Grade.journeyman, 1), (Grade.apprentice, 2))
  tab = open_commission(grade, 999_999).tab
  finish_by_hints(tab)
  tab.click("Next panel")
  expect tab.address() == "/fresh/{grade.name}/{next}"
}

test "the card passes over a commission that repeats the book, unless it's under way" {
  tab = open_tab("/book")
  expect card_address(tab, :apprentice) == "/fresh/apprentice/2"
  tab.visit("/fresh/apprentice/1")
  expect tab.texts(css(".leaf")) == ["", "", "", "", "14", "5", "", "", "", "", "", "", ""]

  // A hint alone isn't a move.
  tab.click("Hint")
  expect card_address(open_tab("/book"), :apprentice) == "/fresh/apprentice/2"
  tab.click("Show me")
  tab.click("Pattern book")
  expect card_address(tab, :apprentice) == "/fresh/apprentice/1"
  tab.click(css(".fresh", showing: "Under way"))
  finish_by_hints(tab)
  tab.click("Pattern book")
  expect card_address(tab, :apprentice) == "/fresh/apprentice/2"
}

test "once the book is finished, the front page passes over repeats too" {
  tab = open_tab("/")
  book = List.filled_by(20, at => "panel/{at + 1}")
  mark_finished(tab, book + List.filled_by(7, at => "fresh/master/{at + 1}"))
  tab.reload()
  expect tab.texts(css("h1")) == ["Commission No. 11"]
}

test "a player who follows the card meets each new set of sides once, and every panel after 200" {
  set_time_limit(240s)
  grade = Grade.all[each(0..4)]
  tab = open_tab("/book")
  var met = patterns.map(it => it.puzzle.panel.answer().sorted()), finished = List<Text>()
  for number in 1..=210 {
    sides = fresh_puzzle(grade, number).panel.answer().sorted()
    if number <= 200 and met.has(sides) { continue }
    expect card_address(tab, grade) == "/fresh/{grade.name}/{number}"
    met.push(sides)
    finished.push("fresh/{grade.name}/{number}")
    mark_finished(tab, finished)
  }
}
