import ./lines { equation }
import ./notation { written_line }

// The line that the next step makes.
fn next_line(seams: [Str], own: [Str]) -> Text? {
  pair = try next_combination(seams.map(it => equation(it)), own.map(it => equation(it)))
  written_line(pair.line())
}

test "a letter that's fixed is found, though the others aren't" {
  expect next_line(["x + y + z = 10", "y + z = 4"], []) == "x = 6"
}

test "where canceling one letter would pass the limits, another is canceled" {
  expect next_line(["x + 40y = 16001", "x - 40y = -15999"], []) == "2x = 2"
  expect next_line(["x + 30y = 9001", "30x + y = 330"], []) == "899x = 899"
}

test "there's no step where every way passes the limits, unless the player's lines give one" {
  seams = ["500x + 499y = 1498", "499x - 500y = -501"]
  expect next_line(seams, []) is none
  expect next_line(seams, ["x + y = 3"]) == "x = 1"
}
