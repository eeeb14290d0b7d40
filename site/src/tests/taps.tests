// Which leaf a finger or the mouse picks, on screens so small that the leaves' buttons overlap.
import test_tabs
import ../play/hints { next_hint }
import ../play/job { Job, Source }
import ../rules/game { Game }
import ./steps { Player, Screen, open_job }

with test_tabs

// A leaf's button has the same middle as the leaf.
fn Player.pick(self, side: Int, screen: Screen) {
  box = @tab.bounding_box(@leaf(side))
  if screen.is_touch {
    @tab.finger_down(@leaf(side), box.width / 2.0, box.height / 2.0)
    @tab.finger_up()
  } else {
    @tab.point_at(@leaf(side), box.width / 2.0, box.height / 2.0)
    @tab.click(@leaf(side))
  }

  expect @tab.attribute(@leaf(side), "aria-current") == "true"
}

test "on a phone that's held sideways, an entry goes on the sliver that was tapped" {
  set_time_limit(120s)
  screen = each(
    Screen { width: 667, height: 375 },
    Screen { width: 640, height: 360 },
    Screen { width: 640, height: 400, is_touch: false },
  )
  player = open_job(:book(3), screen: screen)
  for side in [15, 11, 4, 7, 3] {
    expect player.reading(3) == "blank"
    player.pick(side, screen)
    player.tab.type("Side of the leaf", "{side}")
    player.tab.click("Write")
    expect player.reading(side) == "{side}"
    if side == 11 { player.tab.click("Square up") }
  }
}

test "two small leaves side by side can each be tapped" {
  set_time_limit(240s)
  screen = each(Screen { width: 640, height: 360 }, Screen { width: 320, height: 568 })
  player = open_job(:book(20), screen: screen)
  player.follow_hints(25)
  expect player.tab.is_visible("Leaf 15: z − 9")
  for _ in 0..2 {
    for leaf in [14, 11] { player.pick(player.sides[leaf], screen) }
    player.tab.click("Square up")
  }
}

// The sheet is at its narrowest in the first, where the desk only just fits beside it.
const screens: List<Screen> = [
  Screen { width: 609, height: 360 },
  Screen { width: 320, height: 568 },
  Screen { width: 609, height: 400, is_touch: false },
  Screen { width: 667, height: 375 },
]

const sources: List<Source> = [
  :book(3), :book(5), :book(13), :book(20), :fresh(:gilder, 39), :fresh(:journeyman, 63), :book(17),
  :fresh(:apprentice, 7),
]

test "the middle of each unsolved leaf picks it, whenever the hints have moved the sketch" {
  set_time_limit(300s)
  at = each(0..sources.size)
  (source, screen) = (sources[at], screens[at % screens.size])
  player = open_job(source, screen: screen)
  var game = Game(Job.of(source).puzzle), settled = 0
  while next_hint(game) is some(hint) {
    if game.settled.size > settled {
      settled = game.settled.size
      for _ in 0..2 {
        for leaf, side in player.sides {
          if game.board.settled(leaf) is none { player.pick(side, screen) }
        }

        player.tab.click("Square up")
      }
    }

    _ = game.play(hint.move())
    player.press_times("h", 2)
  }
}
