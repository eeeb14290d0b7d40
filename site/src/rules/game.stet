// A game is a board, with what has been settled on it and the player's own lines.
import ./amount { Amount }
import ./board { Board }
import ./entry { enter, meaning_of }
import ./lines { seam_lines }
import ./marks { Mark, is_settled, keeps_numbers, keeps_others }
import ./move { Move, Outcome, Refusal }
import ./panel { Panel }
import ./work { allow_combining, allow_rubbing_out, lines_after }
import ./writing { erase, is_fixed_at, names_a_side, touches_no_other }

pub data Puzzle { panel: Panel, givens: List<Int> }

pub data Settled { leaf: Int, side: Int }

// `settled` is in the order in which the sides were found, beginning with the givens.
// `own_lines` are those that the player has made, which come after the seams' lines.
pub type Game {
  pub readonly board: Board,
  pub readonly settled: List<Settled>,
  pub readonly letters_named: Int = 0,
  pub readonly own_lines: List<Amount> = [],
  start: Board,
}
  claim @board.sides == @start.sides
  claim are_true(@settled, @board.sides)
  // The list has each leaf that's settled on the board, just once, and no other.
  claim @settled.all_distinct(it => it.leaf)
  claim every it in @settled { is_settled(@board.marks[it.leaf]) }
  claim every leaf, mark in @board.marks {
    if is_settled(mark) { lists(@settled, leaf) }
  }
  claim every line in @own_lines { @board.implies(line) }

// The sketch is made true, and framed, when the list is as long as there are leaves.
pub proof fn a_full_list_means_finished(game: Game) {
  claim game.settled.size <= game.board.plan.leaves.size
  claim (game.settled.size == game.board.plan.leaves.size)
    == every mark in game.board.marks { is_settled(mark) }

  pigeonhole_in_range(game.settled, it => it.leaf, 0, game.board.marks.size)
  if every mark in game.board.marks { is_settled(mark) } {
    pigeonhole(range_list(0, game.board.marks.size), leaf => leaf, game.settled.map(it => it.leaf))
  }
}

spec fn lists(settled: [Settled], leaf: Int) -> Bool {
  any it in settled { it.leaf == leaf }
}

spec fn are_true(settled: [Settled], sides: [Int]) -> Bool {
  every it in settled { 0 <= it.leaf < sides.size and it.side == sides[it.leaf] }
}

pub fn Game.new(puzzle: Puzzle) -> Game {
  claim result.board.sides == puzzle.panel.answer()
  claim every leaf, mark in result.board.marks {
    if puzzle.givens.has(leaf) { is_settled(mark) } else { mark == :blank }
  }

  start = Board(puzzle.panel, puzzle.givens)
  Game { board: start, settled: newly_settled(start, []), start }
}

// Saved moves may have been edited by hand, so those that are refused are passed over.
pub fn Game.after(puzzle: Puzzle, moves: [Move]) -> Game {
  // Whatever was played, each side that's settled is the panel's own.
  claim result.board.sides == puzzle.panel.answer()
  claim are_true(result.settled, puzzle.panel.answer())

  var game = Game(puzzle)
  for move in moves {
    _ = game.play(move) catch _ { continue }
  }

  game
}

pub fn Game.play(edit self, move: Move) -> Outcome {
  claim @board.sides == old @board.sides
  claim if fails { identical(self, old self) }

  // No move takes gold off a leaf, or changes the order in which it was laid.
  claim @settled.size >= old @settled.size
  claim every at, it in old @settled { @settled[at] == it }

  // No move solves a leaf for the player, and only rubbing out a letter takes away other work.
  claim if succeeds and move is :write(leaf, _) | :rub_out(leaf) {
    touches_no_other(old @board.marks, @board.marks, leaf, result)
  }

  // Work in the Equations box changes the player's lines, and nothing else.
  claim if move is :combine(_) | :rub_out_line(_) {
    identical(self, Game { ..old self, own_lines: @own_lines })
  }

  // An answer that's all penciled in is the one that gets settled.
  claim if succeeds and result == :balanced_throughout {
    (every mark in @board.marks { is_settled(mark) })
      and move is :write(leaf, _)
      and keeps_numbers(old @board.marks, @board.marks, leaf)
  }

  spec meant = meaning_of(move, old @board)
  claim if meant is some((leaf, entered)) and succeeds and old @board.marks[leaf] is not :ink(_) {
    @board.marks[leaf].amount() == entered
  }

  // Where a seam has one leaf left, the right number settles it, whatever was penciled there.
  claim if meant is some((leaf, entered))
      and (old @board).is_due(leaf, entered)
      and old @board.marks[leaf] is not :ink(_) {
    succeeds and @board.marks[leaf] == :ink(entered)
  }

  // A number that the equations fix as the side of a leaf in letters always settles that leaf.
  claim if meant is some((leaf, entered)) and is_fixed_at(old @board, leaf, entered) {
    succeeds and @board.marks[leaf] == :ink(entered)
  }

  // Where it gets rid of no letter, the other leaves keep their amounts.
  claim if succeeds and result is :settled_alone(_) {
    move is :write(leaf, _) and keeps_others(old @board.marks, @board.marks, leaf)
  }

  // A letter that's free can name any leaf that isn't in ink.
  claim if meant is some((leaf, entered)) and names_a_side(old @board, leaf, entered) {
    succeeds and @board.marks[leaf] == :ink(entered) and @letters_named == old @letters_named + 1
  }

  // A right entry is never called wrong.
  claim if fails Refusal.contradicted {
    meant is some((leaf, entered)) and @board.worth_of(entered) != @board.sides[leaf]
  }

  outcome = match move {
    :write(leaf, entry) => enter(edit @board, leaf, entry, @start)
    :rub_out(leaf) => erase(edit @board, leaf)
    :combine(pair) => allow_combining(pair, @lines())
    :rub_out_line(line) => allow_rubbing_out(line, @own_lines)
  }

  if outcome is :named(_) { @letters_named += 1 }
  @settled += newly_settled(@board, @settled)
  @own_lines = lines_after(outcome, @board, @own_lines)
  outcome
}

// Whatever lines the player has made, a move on a leaf is accepted or refused alike, and leaves the
// same marks.
pub proof fn lines_decide_no_entry(game: Game, move: Move) {
  require move is :write(_, _) | :rub_out(_)
  claim if marks_after(game, move) returns marks
      and marks_after(Game { ..game, own_lines: [] }, move) returns without_lines {
    marks == without_lines
  }
}

spec fn marks_after(game: Game, move: Move) -> List<Mark>? {
  var after = game
  _ = after.play(move) catch _ { return none }
  after.board.marks
}

// All the lines in the Equations box, in order.
pub fn Game.lines(self) -> List<Amount> {
  claim every line in result { @board.implies(line) }

  // So no line can lead the player to a wrong side.
  claim every line in result { @board.worth_of(line) == 0 }

  seam_lines(@board) + @own_lines
}

fn newly_settled(board: Board, earlier: [Settled]) -> List<Settled> {
  claim are_true(result, board.sides) and result.all_distinct(it => it.leaf)
  claim every it in result {
    is_settled(board.marks[it.leaf]) and not lists(earlier, it.leaf)
  }

  claim every leaf, mark in board.marks {
    if is_settled(mark) { lists(earlier, leaf) or lists(result, leaf) }
  }

  var found = List<Settled>()
  for leaf in 0..board.marks.size {
    side = board.settled(leaf) else continue
    if not earlier.any(it => it.leaf == leaf) { found.push(Settled { leaf, side }) }
  }

  found
}
