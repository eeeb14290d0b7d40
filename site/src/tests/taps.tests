// Which leaf a finger or the mouse picks, on screens so small that the leaves' buttons overlap.
import test_tabs { open_blank_tab }
import ../puzzles/book { patterns }
import ./steps { Player }

with test_tabs

data Screen { width: Int, height: Int, is_touch: Bool = true }

fn open_on(screen: Screen, number: Int) -> Player {
  tab = open_blank_tab()
  if screen.is_touch { tab.add_touch_screen() }
  tab.resize(screen.width, screen.height)
  tab.set_reduced_motion(true)
  tab.visit("/panel/{number}")
  Player { tab, sides: patterns[number - 1].puzzle.panel.answer() }
}

// A leaf's button has the same middle as the leaf.
fn Player.pick(self, side: Int, screen: Screen) {
  box = @tab.bounding_box(@leaf(side))
  if screen.is_touch {
    @tab.finger_down(@leaf(side), box.width / 2.0, box.height / 2.0)
    @tab.finger_up()
  } else {
    @tab.point_at(@leaf(side), box.width / 2.0, box.height / 2.0)
    @tab.click(@leaf(side))
  }

  expect @tab.attribute(@leaf(side), "aria-current") == "true"
}

test "on a phone that's held sideways, an entry goes on the sliver that was tapped" {
  set_time_limit(120s)
  screen = each(
    Screen { width: 667, height: 375 },
    Screen { width: 640, height: 360 },
    Screen { width: 640, height: 400, is_touch: false },
  )
  player = open_on(screen, 3)
  for side in [15, 11, 4, 7, 3] {
    expect player.reading(3) == "blank"
    player.pick(side, screen)
    player.tab.type("Side of the leaf", "{side}")
    player.tab.click("Write")
    expect player.reading(side) == "{side}"
    if side == 11 { player.tab.click("Square up") }
  }
}

test "two small leaves side by side can each be tapped" {
  set_time_limit(240s)
  screen = each(Screen { width: 640, height: 360 }, Screen { width: 320, height: 568 })
  player = open_on(screen, 20)
  player.follow_hints(25)
  expect player.tab.is_visible("Leaf 15: z − 9")
  for _ in 0..2 {
    for leaf in [14, 11] { player.pick(player.sides[leaf], screen) }
    player.tab.click("Square up")
  }
}
