// A player who writes the largest amounts that the limits allow, right and wrong, in all four
// letters.
import random { Rng }
import ../puzzles/book { patterns }
import ../rules/amount { Amount, Letter }
import ../rules/game { Game }
import ../rules/lines { Combination }
import ../rules/move { Move }
import ../rules/notation { written }
import ../rules/plan { indexes }
import ./guidance { guidance, telling_seam }
import ./hints { next_hint }
import ./wording { seam_sum, tell }

// Any counts of the letters that are in use, and the number that makes them come to this side.
fn outlandish(edit rng: Rng, game: Game, sides: [Int], side: Int) -> Amount {
  var amount = Amount { number: side }
  for letter in Letter.all {
    home = game.board.home_of(letter) else continue
    nothing = Amount.of(letter).minus(Amount { number: sides[home] })
    amount = amount.plus(nothing.times(rng.between(-999, 999)))
  }

  amount
}

// It's mostly one that a seam gives, since a letter there is fixed at once, and then any true
// amount is inked.
fn any_leaf(edit rng: Rng, game: Game) -> Int {
  leaves = indexes(game.board.marks.size)
  given = leaves.filter(leaf => telling_seam(game.board, leaf) is not none)
  if given.is_empty() or rng.below(4) == 0 {
    rng.below(leaves.size)
  } else {
    given[rng.below(given.size)]
  }
}

fn any_move(edit rng: Rng, game: Game, sides: [Int]) -> Move {
  (leaf, lines, letter) = (any_leaf(edit rng, game), game.lines(), Letter.all[rng.below(4)])
  if game.board.free_letters().first() is some(free) { return :write(leaf, free.name) }
  amount = outlandish(edit rng, game, sides, sides[leaf])
  match rng.below(20) {
    0 => :rub_out(leaf)
    1 => :write(leaf, "{sides[leaf]}")
    2 | 3 => :write(leaf, written(Amount { ..amount, number: rng.between(-99_999, 99_999) }))
    4 => :write(leaf, written(amount.replacing(letter, Amount { number: 1 })))
    5 | 6 if not lines.is_empty() => {
      (first, second) = (lines[rng.below(lines.size)], lines[rng.below(lines.size)])
      :combine(Combination { first, second, letter })
    }
    else => :write(leaf, written(amount))
  }
}

// Asks all that the page asks in order to show a game.
fn check_shown(game: Game, sides: [Int]) {
  board = game.board
  expect indexes(sides.size).all(leaf => not guidance(board, leaf).is_empty())
  expect indexes(board.plan.seams.size).all(seam => not seam_sum(board, seam).is_empty())
  expect (next_hint(game) is none) == board.is_finished()
  for letter in Letter.all {
    value = board.value_of(letter) else continue
    expect board.home_of(letter).map(home => sides[home]) == value
  }
}

test "whatever is written within the limits, a game can be shown, opened again and finished" {
  set_time_limit(240s)
  for pattern in patterns {
    sides = pattern.puzzle.panel.answer()
    for seed in 0..6 {
      var rng = random.new(seed), game = Game(pattern.puzzle), moves = List<Move>()
      for _ in 0..60 {
        (before, move) = (copy game, any_move(edit rng, game, sides))
        outcome = game.play(move) catch _ { continue }
        expect not tell(outcome, before, game).text.is_empty()
        moves.push(move)
        check_shown(game, sides)
      }

      var opened = Game.after(pattern.puzzle, moves)
      expect opened.board.marks == game.board.marks and opened.lines() == game.lines()
      for _ in 0..100 { _ = opened.play((next_hint(opened) else break).move()) }
      expect opened.board.is_finished()
    }
  }
}
