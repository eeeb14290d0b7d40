import ./lines { Combination, equations }
import ./notation { parse, written }
import ./samples { leaf_of, nine, settled_sides, twenty_one }
import ./solver { solved }

// Moroń's rectangle, with these sides given.
fn given(sides: [Int]) -> Puzzle {
  Puzzle { panel: nine(), givens: sides.map(side => leaf_of(nine(), side)) }
}

fn from_one() -> Puzzle { given([1]) }

fn from_seven_and_eight() -> Puzzle { given([7, 8]) }

fn on(side: Int, entry: Str) -> Move { :write(leaf_of(nine(), side), entry) }

fn off(side: Int) -> Move { :rub_out(leaf_of(nine(), side)) }

fn carried() -> Game {
  Game.after(from_one(), [
    on(7, "x"), on(8, "x+1"), on(9, "x+2"), on(10, "x+3"),
    on(15, "2x+1"), on(4, "4"), on(14, "x+7"), on(18, "x+11"),
  ])
}

test "a closed seam gives an equation, and its repeats are left out" {
  found = equations(carried().board)
  expect found.map(it => "{written(it.before)} = {written(it.after)}") == ["4x + 4 = 2x + 18"]
}

test "a letter is solved on its own leaf, or on any that has only that letter" {
  var game = carried()
  expect game.play(each(on(7, "7"), on(15, "15"))) == :replaced(:x, parse("7"))
  expect game.board.is_finished() and game.letters_named == 1
}

test "x = 7 on any unsolved leaf does just what 7 on the leaf called x does" {
  moves = [
    on(7, "x"), on(8, "x+1"), on(9, "y"), on(10, "y+1"), on(18, "5"),
    on(15, "2x+1"), on(4, "y+2-x"), on(18, "2x+y+3-x"), on(14, "2y+3-x"),
  ]

  // At first the 8 is in ink, the 18 is in pencil and the 14 is blank.
  played = each(5..=9)
  (letter, home) = each(("x", 7), ("y", 9))
  for side in [7, 8, 9, 14, 18] {
    for amount in ["7", "8", "9", "0", "x", "x+2", "y-2", "z", "14/2", "x*y", "?"] {
      var there = Game.after(from_one(), moves[..played]), here = copy there
      expect said(edit here, on(side, "{letter} = {amount}")) == said(edit there, on(home, amount))
      expect here.board.marks == there.board.marks and here.settled == there.settled
    }
  }
}

fn said(edit game: Game, move: Move) -> (Outcome?, Refusal?) {
  (game.play(move) catch refusal { return (none, refusal) }, none)
}

test "x = 7 is refused on a settled leaf, or if no leaf is called x, and x = rubs nothing out" {
  var game = carried()
  expect game.play(on(4, "x = 7")) fails Refusal.already_settled
  expect game.play(on(8, "y = 7")) fails Refusal.unknown_letter(:y)
  expect game.play(on(each(7, 8), "x = ")) fails Refusal.slip(:unreadable)
}

test "the sides are listed in the order in which they were settled" {
  var game = carried()
  expect game.settled.map(it => it.side) == [1, 4]
  _ = game.play(on(7, "7"))
  expect game.settled.map(it => it.side) == [1, 4, 18, 15, 7, 8, 14, 10, 9]
}

test "each kind of mistake gets its own refusal" {
  var game = Game.after(from_one(), [on(7, "x"), on(8, "x+1")])
  expect game.play(on(1, "1")) fails Refusal.already_settled
  expect game.play(off(1)) fails Refusal.already_settled
  expect game.play(on(9, " ")) fails Refusal.slip(:unreadable)
  expect game.play(on(9, "x+")) fails Refusal.slip(:unreadable)
  expect game.play(on(9, "3-3")) fails Refusal.not_positive
  expect game.play(on(9, "y+1")) fails Refusal.unknown_letter(:y)
  expect game.play(off(8)) fails Refusal.in_ink
  expect game.play(on(7, "7")) fails Refusal.not_yet_shown
  expect game.play(on(8, "x+2")) fails Refusal.contradicted
  expect game.play(on(8, "x+1")) fails Refusal.no_simpler
  game = carried()
  expect game.play(on(7, "6")) fails Refusal.contradicted
}

test "an entry that the equations rule out is contradicted, even if they fix none of its letters" {
  var game = Game.after(from_seven_and_eight(), [on(18, "x"), on(4, "y"), on(15, "15")])

  // The seams say that x + y = 22, and no more.
  expect game.play(on(4, "23-x")) fails Refusal.contradicted
  expect game.play(on(4, "5")) fails Refusal.not_yet_shown
  expect game.play(on(4, "22-x")) == :replaced(:y, parse("22-x"))
}

test "taking a letter back rubs out every mark that has it, and no other" {
  var game = carried()
  expect game.play(off(7)) == :took_back(:x)
  expect game.board.marks.count(mark => mark != :blank) == 2
  expect game.board.settled(leaf_of(nine(), 4)) == 4 and game.letters_named == 1
}

test "one letter can be written in terms of another" {
  var game = Game.after(from_one(), [on(7, "x"), on(8, "y"), on(15, "x+y")])
  expect game.play(on(8, "x+1")) == :replaced(:y, parse("x+1"))
  expect game.board.marks[leaf_of(nine(), 15)] == :ink(parse("2x+1"))
  expect game.board.is_free(:y) and game.letters_named == 2
}

test "a true substitution is refused just if it would make an amount too large to write" {
  var game = Game.after(from_seven_and_eight(), [on(1, "x"), on(9, "y"), on(10, "x+y")])
  expect game.play(on(9, "999x-990")) fails Refusal.grows_too_large
  expect game.play(on(9, "998x-989")) == :replaced(:y, parse("998x-989"))
}

test "a true side settles its leaf alone, where getting rid of a letter would make too much" {
  moves = [on(1, "x"), on(9, "y"), on(10, "x+y")]
  var game = Game.after(from_seven_and_eight(), moves)
  expect game.play(on(10, "10")) == :replaced(:x, parse("10-y"))
  game = Game.after(from_seven_and_eight(), moves + [on(15, "999x-999y+8007")])
  expect game.play(on(10, "10")) == :settled_alone(10)
  expect game.settled.map(it => it.side) == [7, 8, 10]
  expect game.board.marks[leaf_of(nine(), 15)] == :ink(parse("999x-999y+8007"))
  expect game.board.value_of(:x) == 1 and game.board.value_of(:y) == 9
}

test "the whole answer in pencil finishes the panel, and a near miss doesn't" {
  moves = [7, 8, 9, 10, 15, 4, 14].map(side => on(side, "{side}"))
  var game = Game.after(from_one(), moves)
  expect game.play(on(18, "19")) is :clashed(_)
  expect not game.board.is_finished()
  expect game.play(on(18, "18")) == :balanced_throughout
  expect game.board.is_finished()
}

test "whatever the player has done, the solver can finish from there" (picks: List<(u8, u8)>) {
  entries = ["x", "y", "z", "w", "", "x+2", "x+y", "999x-999y+99999", "z-w", "7", "9", "99999"]
  panel = twenty_one()
  moves = picks.map(((leaf, entry)) => {
    (at, text) = (Int(leaf) % 21, entries[Int(entry) % entries.size])
    if text.is_empty() { Move.rub_out(at) } else { :write(at, text) }
  })

  game = Game.after(Puzzle { panel, givens: [leaf_of(panel, 2)] }, moves)
  expect settled_sides(solved(game.board)) == panel.answer().map(side => some(side))
}

test "saved work on lines that aren't there is passed over, however large they are" {
  moves = [on(1, "x"), on(9, "y"), on(10, "x+y"), on(4, "z")]
  (first, second) = (parse("2x + y - z - 7"), parse("x - y + 8"))
  made_up = each(parse("x + y - 10"), Amount { x: Int.max_value(), y: Int.min_value() })
  for work in [
    Move.combine(Combination { first, second: made_up, letter: :y }),
    :combine(Combination { first: made_up, second, letter: :y }),
    :combine(Combination { first, second, letter: :w }),
    :combine(Combination { first, second: first, letter: :y }),
    :rub_out_line(first),
  ] {
    expect Game.after(from_seven_and_eight(), moves + [work]).lines()
      == [parse("x - 1"), first, second]
  }
}
