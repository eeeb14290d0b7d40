import test_tabs { css }
import ./steps { Player, open_panel }

with test_tabs

fn after_hints(panel: Int, moves: Int) -> Player {
  player = open_panel(panel)
  player.follow_hints(moves)
  player
}

fn Player.lines(self) -> List<Text> { @tab.texts(css(".equations .sum")) }

fn Player.ungathered(self) -> List<Text> { @tab.texts(css(".ungathered")) }

test "picking a seam's line marks the seam, and shows its equation ungathered" {
  player = after_hints(6, 8)
  player.tab.click(player.leaf(9))
  expect player.lines() == ["9x = 63"]
  expect player.ungathered() == [] and player.tab.count(css(".bars rect")) == 0
  player.tab.click("9x = 63")
  expect player.ungathered() == ["6x + 27 = 90 − 3x"]
  expect player.tab.count(css(".bars .before")) == 3 and player.tab.count(css(".bars .after")) == 2
}

const masterpiece: List<Text> = ["2x + 6y − 3z = 72", "5x + y − 3z = 0", "11x − 9y − 12z = −288"]

test "the last panel's three equations are gathered, and in lowest terms" {
  expect after_hints(20, 20).lines() == masterpiece
}
