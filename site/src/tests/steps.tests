// Steps that the page tests share. They name a leaf by its true side, since no two are alike.
import test_tabs { BrowserTab, css, open_tab }
import ../puzzles/book { patterns }

pub data Player { tab: BrowserTab, sides: List<Int> }

pub fn open_panel(number: Int) -> Player {
  Player { tab: open_tab("/panel/{number}"), sides: patterns[number - 1].puzzle.panel.answer() }
}

pub fn Player.leaf(self, side: Int) -> Text {
  css("#leaf-{@sides.find(side) else panic("no leaf has that side")}")
}

pub fn Player.write(self, side: Int, entry: Str) {
  @tab.click(@leaf(side))
  @tab.type("Side of the leaf", entry)
  @tab.click("Write")
}

// What a screen reader says is on the leaf.
pub fn Player.reading(self, side: Int) -> Text {
  (@tab.name_of(@leaf(side)).cut(':').1 else "").trim()
}

pub fn Player.notice(self) -> Text { @tab.texts(css(".notice")).join("") }

pub fn Player.tally(self) -> Text { @tab.texts(css(".tally")).join("") }

pub fn Player.seam_path(self) -> Text? { @tab.attribute(css(".seams:not(.faint)"), "d") }

pub fn Player.follow_hints(self, moves: Int) {
  for _ in 0..moves {
    @tab.click("Hint")
    @tab.click("Show me")
  }
}

// Has the hints play the panel to its end.
pub fn finish_by_hints(tab: BrowserTab) {
  while tab.count(css(".leaf:not(.settled)")) > 0 {
    tab.click("Hint")
    tab.click("Show me")
  }
}
