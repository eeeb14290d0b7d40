// A game takes what the player writes on a leaf, and decides what it means.
import ./amount { Amount, Letter }
import ./board { Board }
import ./lines { Combination, flaw_in, gathered, kept, seam_lines }
import ./marks {
  Mark, has_same_blanks, is_settled, keeps_numbers, keeps_others, keeps_settled, stays_in_reach,
}
import ./move { Move, Outcome, Refusal }
import ./notation { parse_entry }
import ./panel { Panel }
import ./plan { indexes }
import ./solver { solved }

pub data Puzzle { panel: Panel, givens: List<Int> }

pub data Settled { leaf: Int, side: Int }

// `settled` is in the order in which the sides were found, beginning with the givens.
// `own_lines` are those that the player has made, which come after the seams' lines.
pub type Game {
  pub readonly board: Board,
  pub readonly settled: List<Settled>,
  pub readonly letters_named: Int = 0,
  pub readonly own_lines: List<Amount> = [],
  start: Board,
}
  claim @board.sides == @start.sides
  claim are_true(@settled, @board.sides)
  // The list has each leaf that's settled on the board, just once, and no other.
  claim @settled.all_distinct(it => it.leaf)
  claim every it in @settled { is_settled(@board.marks[it.leaf]) }
  claim every leaf, mark in @board.marks {
    if is_settled(mark) { lists(@settled, leaf) }
  }
  claim every line in @own_lines { @board.implies(line) }

// The sketch is made true, and framed, when the list is as long as there are leaves.
pub proof fn a_full_list_means_finished(game: Game) {
  claim game.settled.size <= game.board.plan.leaves.size
  claim (game.settled.size == game.board.plan.leaves.size)
    == every mark in game.board.marks { is_settled(mark) }

  pigeonhole_in_range(game.settled, it => it.leaf, 0, game.board.marks.size)
  if every mark in game.board.marks { is_settled(mark) } {
    pigeonhole(range_list(0, game.board.marks.size), leaf => leaf, game.settled.map(it => it.leaf))
  }
}

spec fn lists(settled: [Settled], leaf: Int) -> Bool {
  any it in settled { it.leaf == leaf }
}

spec fn are_true(settled: [Settled], sides: [Int]) -> Bool {
  every it in settled { 0 <= it.leaf < sides.size and it.side == sides[it.leaf] }
}

pub fn Game.new(puzzle: Puzzle) -> Game {
  claim result.board.sides == puzzle.panel.answer()
  claim every leaf, mark in result.board.marks {
    if puzzle.givens.has(leaf) { is_settled(mark) } else { mark == :blank }
  }

  start = Board(puzzle.panel, puzzle.givens)
  Game { board: start, settled: newly_settled(start, []), start }
}

// Saved moves may have been edited by hand, so those that are refused are passed over.
pub fn Game.after(puzzle: Puzzle, moves: [Move]) -> Game {
  // Whatever was played, each side that's settled is the panel's own.
  claim result.board.sides == puzzle.panel.answer()
  claim are_true(result.settled, puzzle.panel.answer())

  var game = Game(puzzle)
  for move in moves {
    _ = game.play(move) catch _ { continue }
  }

  game
}

pub fn Game.play(edit self, move: Move) -> Outcome {
  claim @board.sides == old @board.sides
  claim if fails { identical(self, old self) }

  // No move takes gold off a leaf, or changes the order in which it was laid.
  claim @settled.size >= old @settled.size
  claim every at, it in old @settled { @settled[at] == it }

  // No move solves a leaf for the player, and only rubbing out a letter takes away other work.
  claim if succeeds and move.leaf() is some(leaf) {
    touches_no_other(old @board.marks, @board.marks, leaf, result)
  }

  // Work in the Equations box changes the player's lines, and nothing else.
  claim if move.leaf() is none { identical(self, Game { ..old self, own_lines: @own_lines }) }

  // An answer that's all penciled in is the one that gets settled.
  claim if succeeds and result == :balanced_throughout {
    (every mark in @board.marks { is_settled(mark) })
      and move is :write(leaf, _)
      and keeps_numbers(old @board.marks, @board.marks, leaf)
  }

  spec meant = meaning_of(move, old @board)
  claim if meant is some((leaf, entered)) and succeeds and old @board.marks[leaf] is not :ink(_) {
    @board.marks[leaf].amount() == entered
  }

  // Where a seam has one leaf left, the right number settles it, whatever was penciled there.
  claim if meant is some((leaf, entered))
      and (old @board).is_due(leaf, entered)
      and old @board.marks[leaf] is not :ink(_) {
    succeeds and @board.marks[leaf] == :ink(entered)
  }

  // A number that the equations fix as the side of a leaf in letters always settles that leaf.
  claim if meant is some((leaf, entered)) and is_fixed_at(old @board, leaf, entered) {
    succeeds and @board.marks[leaf] == :ink(entered)
  }

  // Where it gets rid of no letter, the other leaves keep their amounts.
  claim if succeeds and result is :settled_alone(_) {
    move is :write(leaf, _) and keeps_others(old @board.marks, @board.marks, leaf)
  }

  // A letter that's free can name any leaf that isn't in ink.
  claim if meant is some((leaf, entered)) and names_a_side(old @board, leaf, entered) {
    succeeds and @board.marks[leaf] == :ink(entered) and @letters_named == old @letters_named + 1
  }

  // A right entry is never called wrong.
  claim if fails Refusal.contradicted {
    meant is some((leaf, entered)) and @board.worth_of(entered) != @board.sides[leaf]
  }

  outcome = match move {
    :write(leaf, entry) => enter(edit @board, leaf, entry, @start)
    :rub_out(leaf) => erase(edit @board, leaf)
    :combine(pair) => allow_combining(pair, @lines())
    :rub_out_line(line) => allow_rubbing_out(line, @own_lines)
  }

  if outcome is :named(_) { @letters_named += 1 }
  @settled += newly_settled(@board, @settled)
  @own_lines = lines_after(outcome, @board, @own_lines)
  outcome
}

// The leaf that a move's entry is meant for, and its amount, if it's written on an unsolved leaf
// and can be read.
spec fn meaning_of(move: Move, board: Board) -> (Int, Amount)? {
  :write(leaf, entry) = move else return none
  if is_settled(board.marks[leaf]) { return none }
  read(board, leaf, entry) catch _ { return none }
}

// Whatever lines the player has made, a move on a leaf is accepted or refused alike, and leaves the
// same marks.
pub proof fn lines_decide_no_entry(game: Game, move: Move) {
  require move.leaf() is not none
  claim if marks_after(game, move) returns marks
      and marks_after(Game { ..game, own_lines: [] }, move) returns without_lines {
    marks == without_lines
  }
}

spec fn marks_after(game: Game, move: Move) -> List<Mark>? {
  var after = game
  _ = after.play(move) catch _ { return none }
  after.board.marks
}

// All the lines in the Equations box, in order.
pub fn Game.lines(self) -> List<Amount> {
  claim every line in result { @board.implies(line) }

  // So no line can lead the player to a wrong side.
  claim every line in result { @board.worth_of(line) == 0 }

  seam_lines(@board) + @own_lines
}

fn allow_combining(pair: Combination, lines: [Amount]) -> Outcome {
  if not (lines.has(pair.first) and lines.has(pair.second) and pair.is_possible()) {
    fail Refusal.no_such_lines
  }

  if flaw_in(pair.line(), lines) is some(flaw) { fail Refusal.flawed(flaw) }
  :combined(pair)
}

fn allow_rubbing_out(line: Amount, own_lines: [Amount]) -> Outcome {
  if not own_lines.has(line) { fail Refusal.no_such_lines }
  :rubbed_out_line(line)
}

// The player's lines after any move, given the board that it left.
fn lines_after(outcome: Outcome, board: Board, own_lines: [Amount]) -> List<Amount> {
  match outcome {
    :combined(pair) => own_lines + [pair.line()]
    :rubbed_out_line(line) => own_lines.filter(other => other != line)
    :replaced(letter, by) =>
      kept(board, own_lines.map(line => gathered(line.replacing(letter, by))))
    else => kept(board, own_lines)
  }
}

// Writes an entry, and inks all that follows from it. `start` is the board with just its givens.
fn enter(edit board: Board, leaf: Int, entry: Str, start: Board) -> Outcome {
  if board.settled(leaf) is not none { fail Refusal.already_settled }
  (target, amount) = read(board, leaf, entry)
  outcome = write(edit board, target, amount)
  board.ink_in()
  proof stays_in_reach(board.plan.seams, old board.marks, board.marks, target)
  if not is_right_in_pencil(board) { return outcome }
  board = confirmed(board, start)
  :balanced_throughout
}

// The leaf that an entry is meant for, and its amount. "x = 6" is meant for the leaf called x.
fn read(board: Board, leaf: Int, entry: Str) -> (Int, Amount) {
  claim if parse_entry(entry) returns (none, amount) { succeeds and result == (leaf, amount) }

  claim if parse_entry(entry) returns (some(letter), amount) {
    succeeds == board.marks.has(:ink(Amount.of(letter)))
      and if succeeds {
        board.marks[result.0] == :ink(Amount.of(letter)) and result.1 == amount
      }
  }

  (subject, amount) = parse_entry(entry) catch slip { fail Refusal.slip(slip) }
  letter = subject else return (leaf, amount)
  (board.home_of(letter) else fail Refusal.unknown_letter(letter), amount)
}

spec fn touches_no_other(earlier: [Mark], later: [Mark], changed: Int, outcome: Outcome) -> Bool {
  :took_back(letter) = outcome else return has_same_blanks(earlier, later, changed)
  earlier.size == later.size and every leaf, mark in earlier {
    later[leaf] == if mark.mentions(letter) { Mark.blank } else { mark }
  }
}

// The amount is the side of a leaf in letters, as a plain number, and the equations show it.
spec fn is_fixed_at(board: Board, leaf: Int, amount: Amount) -> Bool {
  amount.is_number()
    and board.sides.get(leaf) == amount.number
    and board.marks.get(leaf) is some(:ink(inked))
    and not inked.is_number()
    and board.is_known(inked.minus(amount))
}

spec fn names_a_side(board: Board, leaf: Int, amount: Amount) -> Bool {
  board.marks.get(leaf) is some(:blank | :pencil(_))
    and any letter: Letter { amount == Amount.of(letter) and board.is_free(letter) }
}

fn newly_settled(board: Board, earlier: [Settled]) -> List<Settled> {
  claim are_true(result, board.sides) and result.all_distinct(it => it.leaf)
  claim every it in result {
    is_settled(board.marks[it.leaf]) and not lists(earlier, it.leaf)
  }

  claim every leaf, mark in board.marks {
    if is_settled(mark) { lists(earlier, leaf) or lists(result, leaf) }
  }

  var found = List<Settled>()
  for leaf in 0..board.marks.size {
    side = board.settled(leaf) else continue
    if not earlier.any(it => it.leaf == leaf) { found.push(Settled { leaf, side }) }
  }

  found
}

fn erase(edit board: Board, leaf: Int) -> Outcome {
  claim board.sides == old board.sides and keeps_settled(old board.marks, board.marks)
  claim keeps_settled(board.marks, old board.marks)
  claim if succeeds { touches_no_other(old board.marks, board.marks, leaf, result) }
  claim if fails { identical(board, old board) }

  if board.settled(leaf) is not none { fail Refusal.already_settled }
  if board.marks[leaf] is :ink(amount) {
    letter = amount.as_letter() else fail Refusal.in_ink
    board.take_back(letter)
    return :took_back(letter)
  }

  board.rub_out(leaf)
  :rubbed_out
}

fn write(edit board: Board, leaf: Int, amount: Amount) -> Outcome {
  claim board.sides == old board.sides and board.plan == old board.plan
  claim keeps_settled(old board.marks, board.marks)
  claim keeps_numbers(old board.marks, board.marks, leaf)
  claim has_same_blanks(old board.marks, board.marks, leaf)
  claim if succeeds {
    result != :balanced_throughout and result is not :took_back(_)
  }

  claim if succeeds and old board.marks[leaf] is not :ink(_) {
    board.marks[leaf].amount() == amount
  }

  claim if fails { identical(board, old board) }
  claim if fails Refusal.contradicted { board.worth_of(amount) != board.sides[leaf] }
  claim if (old board).is_due(leaf, amount) and old board.marks[leaf] is not :ink(_) {
    succeeds and board.marks[leaf] == :pencil(amount)
  }

  claim if is_fixed_at(old board, leaf, amount) { succeeds and board.marks[leaf] == :ink(amount) }
  claim if succeeds and result is :settled_alone(_) {
    keeps_others(old board.marks, board.marks, leaf)
      and every letter: Letter { old board.marks[leaf] != :ink(Amount.of(letter)) }
  }

  claim if names_a_side(old board, leaf, amount) {
    succeeds
      and result is :named(_)
      and board.marks[leaf] == :ink(amount)
      and not amount.is_number()
  }

  is_inked = board.marks[leaf] is :ink(_)
  if not is_inked and amount.as_letter() is some(letter) and board.is_free(letter) {
    board.name(leaf, letter)
    return :named(letter)
  }

  if amount.is_number() and amount.number < 1 { fail Refusal.not_positive }
  if amount.letters().first_where(letter => board.is_free(letter)) is some(letter) {
    fail Refusal.unknown_letter(letter)
  }

  if board.marks[leaf] is :ink(inked) { return rewrite(edit board, leaf, copy inked, amount) }
  board.pencil_in(leaf, amount)
  if board.witness(leaf, amount) is some(seam) { return :inked(seam) }
  clash = board.plan.seams_around(leaf).first_where(seam => board.is_clashing(seam))
  if clash is some(seam) { :clashed(seam) } else { :penciled }
}

// Writing over ink says that the two amounts are equal, which is how a letter is solved. Writing 8
// over x + 3 makes x 5, and writing 13 − 2x over y gets rid of y. A number that can get rid of no
// letter still settles its own leaf.
fn rewrite(edit board: Board, leaf: Int, inked: Amount, amount: Amount) -> Outcome {
  proved require board.marks.get(leaf) == Mark.ink(inked)
  claim board.sides == old board.sides and board.plan == old board.plan
  claim keeps_settled(old board.marks, board.marks)
  claim keeps_numbers(old board.marks, board.marks, leaf)
  claim has_same_blanks(old board.marks, board.marks, leaf)
  claim if fails { identical(board, old board) }
  claim if fails Refusal.contradicted { board.worth_of(amount) != board.sides[leaf] }
  claim if is_fixed_at(old board, leaf, amount) { succeeds }
  claim if succeeds {
    board.marks[leaf] == :ink(amount)
      and (result is :replaced(_, _)
        or (result is :settled_alone(_) and keeps_others(old board.marks, board.marks, leaf)))
  }

  // A number on a letter's own leaf always gets rid of that letter.
  claim if succeeds and result is :settled_alone(_) {
    every letter: Letter { inked != Amount.of(letter) }
  }

  // An entry that gets rid of a letter is never called no simpler.
  claim if fails Refusal.no_simpler {
    every letter: Letter { inked.count(letter) == 0 or amount.count(letter) != 0 }
  }

  statement = inked.minus(amount)
  if not board.is_known(statement) {
    fail if board.is_ruled_out(statement) { Refusal.contradicted } else { Refusal.not_yet_shown }
  }

  dropped = inked.letters().filter(letter => amount.count(letter) == 0)
  if dropped.is_empty() { fail Refusal.no_simpler }
  var refusal = Refusal.needs_fractions
  for letter in dropped {
    by = inked.letter_when(letter, amount) else continue
    if stays_modest(board, letter, by) {
      if not board.substitute(letter, by) { panic("a share of what's known is known too") }
      return :replaced(letter, by)
    }

    refusal = :grows_too_large
  }

  if not amount.is_number() { fail refusal }
  board.settle(leaf, amount.number)
  :settled_alone(amount.number)
}

// A true but outlandish substitution could make the amounts too large to read or to work with.
fn stays_modest(board: Board, letter: Letter, by: Amount) -> Bool {
  by.is_number()
    or board.marks.all(mark => (mark.amount() else Amount {}).replacing(letter, by).is_modest())
}

// Only the answer balances every seam, so a player who has penciled it in has solved the panel,
// even if no seam can confirm any one mark.
fn is_right_in_pencil(board: Board) -> Bool {
  not board.is_finished()
    and board.marks.all(mark => mark.amount() is some(amount) and amount.is_number())
    and not indexes(board.plan.seams.size).any(seam => board.is_clashing(seam))
}

// The same numbers in ink. The solver finds them afresh from the givens, so that they needn't be
// taken on trust.
fn confirmed(penciled: Board, start: Board) -> Board {
  proved require penciled.sides == start.sides
  claim result.sides == start.sides
  claim every leaf, mark in result.marks {
    is_settled(mark) and mark.amount() == penciled.marks[leaf].amount()
  }

  answer = solved(start)
  for leaf, mark in answer.marks {
    if answer.settled(leaf) is none or mark.amount() != penciled.marks[leaf].amount() {
      panic("the solver didn't reach the answer that was penciled in")
    }
  }

  answer
}
