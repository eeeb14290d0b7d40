import ../rules/game { Game, Puzzle }
import ../rules/samples { leaf_of, nine }

test "saved moves that make no sense are passed over" {
  (panel, seven) = (nine(), leaf_of(nine(), 7))
  entries = [(-1, "3"), (9, "3"), (seven, "?"), (seven, "x")]
  moves = moves_in(entries.map(((leaf, entry)) => SavedMove { leaf, entry }), panel.plan)
  game = Game.after(Puzzle { panel, givens: [leaf_of(panel, 1)] }, moves)
  expect game.board.home_of(:x) == seven
}

test "a blank entry rubs its leaf out, and work is on no leaf, whichever was saved with it" {
  line = Amount { y: 1, number: -9 }
  saved = [
    SavedMove { leaf: 4, entry: each("", "  ") },
    SavedMove { leaf: each(-1, 4, 99), entry: "14", work: :rub_out(line) },
  ]
  expect moves_in(saved, nine().plan) == [Move.rub_out(4), :rub_out_line(line)]
}
