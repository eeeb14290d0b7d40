// Steps that the page tests share. They name a leaf by its true side, since no two are alike.
import test_tabs { BrowserTab, css, open_blank_tab, wait }
import ../play/job { FreshNumber, Job, Source }
import ../puzzles/grade { Grade }
import ../sketch/canvas { Rect }

pub data Player { tab: BrowserTab, sides: List<Int> }

pub data Screen { width: Int, height: Int, is_touch: Bool = true }

// Tabs of one browser share their saved games. On a given screen the sketch doesn't glide, so that
// it can be measured at once.
pub fn open_job(source: Source, browser: Str = "tab", screen: Screen? = none) -> Player {
  tab = open_blank_tab(browser: browser)
  if screen is some(Screen { width, height, is_touch }) {
    if is_touch { tab.add_touch_screen() }
    tab.resize(width, height)
    tab.set_reduced_motion(true)
  }

  tab.visit("/{source.key()}")
  Player { tab, sides: Job.of(source).puzzle.panel.answer() }
}

pub fn open_panel(number: Int, browser: Str = "tab") -> Player {
  open_job(:book(number), browser: browser)
}

pub fn open_commission(grade: Grade, number: FreshNumber) -> Player {
  open_job(:fresh(grade, number))
}

pub fn Player.leaf(self, side: Int) -> Text {
  css("#leaf-{@sides.find(side) else panic("no leaf has that side")}")
}

pub fn Player.write(self, side: Int, entry: Str) {
  @tab.click(@leaf(side))
  @tab.type("Side of the leaf", entry)
  @tab.click("Write")
}

pub fn Player.press_all(self, keys: [Str]) {
  for key in keys { @tab.press(key) }
}

pub fn Player.press_times(self, key: Str, times: Int) {
  for _ in 0..times { @tab.press(key) }
}

// Presses the key for each character, wherever the focus is.
pub fn Player.type_keys(self, text: Str) {
  for key in text.chars { @tab.press("{key}") }
}

pub fn Player.tab_to(self, target: Str, within: Int = 40) {
  for _ in 0..within {
    if @tab.is_focused(target) { return }
    @tab.press("tab")
  }

  panic("the Tab key never got there")
}

// What a screen reader says is on the leaf.
pub fn Player.reading(self, side: Int) -> Text {
  (@tab.name_of(@leaf(side)).cut(':').1 else "").trim()
}

pub fn Player.picked_leaf(self) -> Text { @tab.name_of(css(".leaf[aria-current]")) }

// Picks a leaf, and gives what the page then says.
pub fn Player.notice_on(self, side: Int) -> Text {
  @tab.click(@leaf(side))
  @notice()
}

pub fn Player.notice(self) -> Text { @tab.texts(css(".notice")).join("") }

pub fn Player.tally(self) -> Text { @tab.texts(css(".tally")).join("") }

// All the lines in the Equations box.
pub fn Player.lines(self) -> List<Text> { @tab.texts(css(".equations .sum")) }

pub fn Player.saved(self) -> Text? { @tab.stored(:local, "gold-leaf") }

// Opens the page again, in a browser that has saved just this text.
pub fn Player.reload_with(self, saved: Str) {
  @tab.store(:local, "gold-leaf", saved)
  @tab.reload()
}

pub fn Player.seam_path(self) -> Text? { @tab.attribute(css(".seams:not(.faint)"), "d") }

// The seams on this panel's card in the pattern book. The player comes back by that card.
pub fn Player.pictured(self) -> Text? {
  card = ".pattern[href=\"{@tab.address()}\"]"
  @tab.click("Pattern book")
  path = @tab.attribute(css("{card} .seams:not(.faint)"), "d")
  @tab.click(css(card))
  path
}

// The leaves in gold, in the order in which they were laid, once the glide has ended. The sheet is
// 1000 by 840.
pub fn Player.gold(self) -> List<Rect> {
  wait(2s)
  List.filled_by(@tab.count(css(".gold")), at => {
    metal = css(".gold:nth-of-type({at + 1}) .metal")
    measures = ["x", "y", "width", "height"].map(name => {
      @tab.attribute(metal, name)?.to_float() else panic("the gold has no such measure")
    })

    Rect { x: measures[0], y: measures[1], width: measures[2], height: measures[3] }
  })
}

pub fn Player.follow_hints(self, moves: Int) {
  for _ in 0..moves { follow_hint(@tab) }
}

// Has the hints play the panel to its end.
pub fn finish_by_hints(tab: BrowserTab) {
  while tab.count(css(".leaf:not(.settled)")) > 0 { follow_hint(tab) }
}

fn follow_hint(tab: BrowserTab) {
  tab.click("Hint")
  tab.click("Show me")
}
