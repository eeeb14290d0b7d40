// Steps that the page tests share. They name a leaf by its true side, since no two are alike.
import test_tabs { BrowserTab, css, open_blank_tab }
import ../play/job { FreshNumber, Job, Source }
import ../puzzles/grade { Grade }

pub data Player { tab: BrowserTab, sides: List<Int> }

pub data Screen { width: Int, height: Int, is_touch: Bool = true }

// Tabs of one browser share their saved games. On a given screen the sketch doesn't glide, so that
// it can be measured at once.
pub fn open_job(source: Source, browser: Str = "tab", screen: Screen? = none) -> Player {
  tab = open_blank_tab(browser: browser)
  if screen is some(Screen { width, height, is_touch }) {
    if is_touch { tab.add_touch_screen() }
    tab.resize(width, height)
    tab.set_reduced_motion(true)
  }

  tab.visit("/{source.key()}")
  Player { tab, sides: Job.of(source).puzzle.panel.answer() }
}

pub fn open_panel(number: Int, browser: Str = "tab") -> Player {
  open_job(:book(number), browser: browser)
}

pub fn open_commission(grade: Grade, number: FreshNumber) -> Player {
  open_job(:fresh(grade, number))
}

pub fn Player.leaf(self, side: Int) -> Text {
  css("#leaf-{@sides.find(side) else panic("no leaf has that side")}")
}

pub fn Player.write(self, side: Int, entry: Str) {
  @tab.click(@leaf(side))
  @tab.type("Side of the leaf", entry)
  @tab.click("Write")
}

// What a screen reader says is on the leaf.
pub fn Player.reading(self, side: Int) -> Text {
  (@tab.name_of(@leaf(side)).cut(':').1 else "").trim()
}

pub fn Player.notice(self) -> Text { @tab.texts(css(".notice")).join("") }

pub fn Player.tally(self) -> Text { @tab.texts(css(".tally")).join("") }

pub fn Player.seam_path(self) -> Text? { @tab.attribute(css(".seams:not(.faint)"), "d") }

pub fn Player.follow_hints(self, moves: Int) {
  for _ in 0..moves { follow_hint(@tab) }
}

// Has the hints play the panel to its end.
pub fn finish_by_hints(tab: BrowserTab) {
  while tab.count(css(".leaf:not(.settled)")) > 0 { follow_hint(tab) }
}

fn follow_hint(tab: BrowserTab) {
  tab.click("Hint")
  tab.click("Show me")
}
