// Games whose amounts are all within the limits, but whose equations take huge numbers to work.
import test_tabs { css }
import ./steps { Player, finish_by_hints, open_panel }

with test_tabs

const entries: List<(Int, Text)> = [
  (7, "x"), (15, "y"), (11, "z"), (4, "w"),
  (3, "366x-646y+110z+471w+4037"), (57, "635y+841z+913w-800x-16771"),
  (44, "834w+20711-209x-872y-860z"), (54, "431x+696w+14791-993y-513z"),
]

fn Player.check_plays_on(self) {
  expect @tab.texts(css(".lettered")).size == 8
    and @reading(54) == "431x + 696w + 14791 − 993y − 513z"
  expect @lines().size == 4 and not @notice().is_empty()
  expect [css(".keypad"), "Undo", "Start over", "Solve for w"].all(name => @tab.is_visible(name))
  finish_by_hints(@tab)
  expect @tab.texts(css(".leaf")) == ["44", "26", "41", "11", "15", "7", "4", "3", "57", "54"]
}

test "eight large amounts are inked, and the game goes on, with or without a reload" {
  set_time_limit(120s)
  player = open_panel(3)
  for (side, entry) in entries { player.write(side, entry) }
  if each(false, true) { player.tab.reload() }
  player.check_plays_on()
}

const saved = """
  \{"records":\{"panel/3":\{"moves":[
  \{"leaf":5,"entry":"x"},\{"leaf":4,"entry":"y"},\{"leaf":3,"entry":"z"},\{"leaf":6,"entry":"w"},
  \{"leaf":7,"entry":"366x-646y+110z+471w+4037"},\{"leaf":8,"entry":"635y+841z+913w-800x-16771"},
  \{"leaf":0,"entry":"834w+20711-209x-872y-860z"},\{"leaf":9,"entry":"431x+696w+14791-993y-513z"}
  ],"hints":0,"is_gilded":false}}}
  """

test "a game that was saved with those eight amounts opens, and can be played on" {
  set_time_limit(120s)
  player = open_panel(3)
  player.reload_with(saved)
  player.check_plays_on()
}
