import test_tabs { css, wait }
import ./steps { Player, open_panel }

with test_tabs

fn Player.gold(self, position: Int, attribute: Str) -> F64 {
  text = @tab.attribute(css(".gold:nth-of-type({position}) .metal"), attribute) else ""
  text.to_float() else panic("that leaf isn't in gold")
}

fn Player.seam_path(self) -> Text? { @tab.attribute(css(".seams:not(.faint)"), "d") }

test "the finished drawing has every square at its true size and place" {
  player = open_panel(1)
  for side in [15, 1, 9, 10, 4, 14, 18] { player.write(side, "{side}") }
  wait(2s)

  // The panel is 33 by 32, and is centered in a sheet of 1000 by 840 with margins of 46.
  unit = 748.0 / 32.0
  squares = [
    (7, 18, 15), (8, 25, 15), (15, 18, 0), (1, 24, 22), (9, 24, 23), (10, 14, 22), (4, 14, 18),
    (14, 0, 18), (18, 0, 0),
  ]
  for at, (side, left, top) in squares {
    expect (player.gold(at + 1, "width") - F64(side) * unit).abs() < 0.1
    expect (player.gold(at + 1, "height") - F64(side) * unit).abs() < 0.1
    expect (player.gold(at + 1, "x") - 500.0 - (F64(left) - 16.5) * unit).abs() < 0.1
    expect (player.gold(at + 1, "y") - 46.0 - F64(top) * unit).abs() < 0.1
  }
}

test "only a settled side moves the sketch, and not a letter or a guess that happens to be right" {
  player = open_panel(1)
  rough = player.seam_path()
  player.write(18, "18")
  player.write(14, "x")
  wait(2s)
  expect player.seam_path() == rough
  player.write(15, "15")
  wait(2s)
  expect player.seam_path() != rough
}

test "the sketch glides, unless the player has asked for less motion" {
  is_still = each(false, true)
  player = open_panel(1)
  player.tab.set_reduced_motion(is_still)
  player.write(15, "15")
  wait(200ms)
  early = player.seam_path()
  wait(2s)
  expect (player.seam_path() == early) == is_still
}
