// A player who goes their own way: they name any leaves, carry along any seams, write one letter in
// terms of others, combine lines, and make mistakes. They keep their own notes and do their own
// algebra, and the game has to agree with them after every move.
import random { Rng }
import ../play/hints { next_hint }
import ../puzzles/assortment { book_and_fresh }
import ../puzzles/book { patterns }
import ./amount { Amount, Letter }
import ./game { Game, Puzzle }
import ./lines { Combination }
import ./marks { Mark }
import ./move { Move, Outcome, Refusal }
import ./notation { written }
import ./plan { Seam, indexes }

type ModelPlayer {
  game: Game,
  sides: List<Int>,
  notes: List<Amount?>,
  own_lines: List<Amount> = [],
  rng: Rng,
}

fn ModelPlayer.new(puzzle: Puzzle, seed: Int) -> ModelPlayer {
  sides = puzzle.panel.answer()
  var notes: List<Amount?> = List.filled(sides.size, none)
  for leaf in puzzle.givens { notes[leaf] = Amount { number: sides[leaf] } }
  ModelPlayer { game: Game(puzzle), sides, notes, rng: random.new(seed) }
}

fn ModelPlayer.enter(edit self, leaf: Int, amount: Amount) -> Outcome {
  @game.play(:write(leaf, written(amount)))
}

// One side's total less the other's, leaving out the blanks.
fn ModelPlayer.excess(self, seam: Seam) -> Amount {
  var total = Amount {}
  for leaf in seam.before { total = total.plus(@notes[leaf] else continue) }
  for leaf in seam.after { total = total.minus(@notes[leaf] else continue) }
  total
}

fn ModelPlayer.blanks(self, seam: Seam) -> List<Int> {
  (seam.before + seam.after).filter(leaf => @notes[leaf] is none)
}

fn ModelPlayer.equations(self) -> List<Amount> {
  @game.board.plan.seams.filter(seam => @blanks(seam).is_empty()).map(seam => @excess(seam))
}

const prime = 1_000_000_007

// How many of the rows are independent, going by their letters alone. Working modulo a large prime
// keeps the numbers small.
fn rank(amounts: [Amount]) -> Int {
  var rows = amounts.map(it => [it.x, it.y, it.z, it.w]), found = 0
  for column in 0..4 {
    pivot = copy rows[rows.find_where(row => row[column] != 0) else continue]
    found += 1
    for edit row in rows {
      factor = row[column]
      for at in 0..4 {
        row[at] = (row[at] * pivot[column] - pivot[at] * factor) % prime
      }
    }
  }

  found
}

fn ModelPlayer.is_fixed(self, amount: Amount) -> Bool {
  rank(@equations() + [amount]) == rank(@equations())
}

fn ModelPlayer.home(self, letter: Letter) -> Int? { try @notes.find(Amount.of(letter)) }

fn ModelPlayer.name(edit self, letter: Letter) {
  leaf = @rng.below(@notes.size)
  if @notes[leaf] is not none or @home(letter) is not none { return }
  expect @enter(leaf, Amount.of(letter)) == :named(letter)
  @notes[leaf] = Amount.of(letter)
}

// Draws a seam. If it has just one blank, this is that leaf and what the seam gives for it.
fn ModelPlayer.draw_blank(edit self) -> (Int, Amount)? {
  seam = copy @game.board.plan.seams[@rng.below(@game.board.plan.seams.size)]
  [leaf] = @blanks(seam) else return none
  (leaf, @excess(seam).times(if seam.before.has(leaf) { -1 } else { 1 }))
}

fn ModelPlayer.ink(edit self, leaf: Int, amount: Amount) {
  expect @enter(leaf, amount) is :inked(_)
  @notes[leaf] = amount
}

fn ModelPlayer.carry(edit self) {
  (leaf, amount) = @draw_blank() else return
  expect @enter(leaf, amount.plus(Amount { number: 1 })) is :clashed(_)
  @ink(leaf, amount)
}

// Carries an amount that's true but outlandish, by adding multiples of the seams' lines to it.
fn ModelPlayer.carry_wildly(edit self) {
  (leaf, plain) = @draw_blank() else return
  var amount = plain
  for line in @seam_lines() { amount = amount.plus(line.times(@rng.below(41) - 20)) }
  if not is_too_large(amount) { @ink(leaf, amount) }
}

fn ModelPlayer.solve(edit self, letter: Letter) {
  leaf = @home(letter) else return
  (right, wrong) = (Amount { number: @sides[leaf] }, Amount { number: @sides[leaf] + 1 })
  expect (@game.board.value_of(letter) is not none) == @is_fixed(Amount.of(letter))
  if @is_fixed(Amount.of(letter)) {
    expect @enter(leaf, wrong) fails Refusal.contradicted
    @replace(letter, right)
  } else {
    // The refusal mustn't tell a right guess from a wrong one.
    expect @enter(leaf, wrong) fails Refusal.not_yet_shown
    expect @enter(leaf, right) fails Refusal.not_yet_shown
  }
}

// Writes the true side over any amount in letters. That gets rid of the first letter that it can,
// and otherwise settles just that leaf.
fn ModelPlayer.settle(edit self) {
  leaf = @rng.below(@notes.size)
  note = copy @notes[leaf] else return
  if note.is_number() { return }
  (right, wrong) = (Amount { number: @sides[leaf] }, Amount { number: @sides[leaf] + 1 })
  if not @is_fixed(note) {
    expect @enter(leaf, wrong) fails Refusal.not_yet_shown
    expect @enter(leaf, right) fails Refusal.not_yet_shown
    return
  }

  expect @enter(leaf, wrong) fails Refusal.contradicted
  expect @enter(leaf, right) succeeds
  for letter in note.letters() {
    by = Amount.of(letter).minus(note.minus(right).divided(note.count(letter)) else continue)
    @notes = @notes_with(letter, by) else continue
    return @rewrite_lines(letter, by)
  }

  @notes[leaf] = right
}

// Uses an equation to write the letter in terms of the others, if that takes no fractions.
fn ModelPlayer.eliminate(edit self, letter: Letter) {
  for equation in @equations() {
    by = Amount.of(letter).minus(equation.divided(equation.count(letter)) else continue)
    leaf = @home(letter) else panic("a letter that's in use names a leaf")
    expect @enter(leaf, by.plus(Amount { number: 1 })) fails Refusal.contradicted
    return @replace(letter, by)
  }
}

fn ModelPlayer.replace(edit self, letter: Letter, by: Amount) {
  leaf = @home(letter) else panic("a letter that's in use names a leaf")
  if @notes_with(letter, by) is some(notes) {
    expect @enter(leaf, by) == :replaced(letter, by)
    @notes = notes
    @rewrite_lines(letter, by)
  } else {
    expect @enter(leaf, by) fails Refusal.grows_too_large
  }
}

// The notes with this amount in place of the letter, unless that makes one too large.
fn ModelPlayer.notes_with(self, letter: Letter, by: Amount) -> List<Amount?>? {
  notes = @notes.map(note => note.map(it => it.replacing(letter, by)))
  if not by.is_number() and notes.any(note => note is some(amount) and is_too_large(amount)) {
    return none
  }

  notes
}

// The limit that README.md gives.
fn is_too_large(amount: Amount) -> Bool {
  amount.number.abs() > 99_999 or [amount.x, amount.y, amount.z, amount.w].any(it => it.abs() > 999)
}

fn ModelPlayer.take_back(edit self, letter: Letter) {
  leaf = @home(letter) else return
  expect @game.play(:rub_out(leaf)) == :took_back(letter)
  for edit note in @notes {
    if note is some(amount) and amount.count(letter) != 0 { note = none }
  }
}

// Tries every divisor, from the greatest that could do.
fn tidied(equation: Amount) -> Amount {
  counts = [equation.x, equation.y, equation.z, equation.w].filter(count => count != 0)
  positive = equation.times(if (counts.first() else 0) < 0 { -1 } else { 1 })
  if counts.size < 2 { return positive }
  for divisor in reverse 2..=counts[0].abs() {
    if counts[1] % divisor == 0 and positive.divided(divisor) is some(share) { return share }
  }

  positive
}

fn ModelPlayer.seam_lines(self) -> List<Amount> {
  var lines = List<Amount>()
  for equation in @equations() {
    if rank(lines + [equation]) > lines.size { lines.push(tidied(equation)) }
  }

  lines
}

fn ModelPlayer.lines(self) -> List<Amount> { @seam_lines() + @own_lines }

// Counts up to the least common multiple.
fn canceled(first: Amount, second: Amount, letter: Letter) -> Amount {
  var multiple = 1
  while multiple * first.count(letter) % second.count(letter) != 0 { multiple += 1 }
  other_multiple = multiple * first.count(letter) / second.count(letter)
  tidied(first.times(multiple).minus(second.times(other_multiple)))
}

fn ModelPlayer.combine(edit self, letter: Letter) {
  lines = @lines().filter(line => line.count(letter) != 0)
  if lines.size < 2 { return }
  (first, second) = (lines[@rng.below(lines.size)], lines[@rng.below(lines.size)])
  move = Move.combine(Combination { first, second, letter })
  line = canceled(first, second, letter)
  if line.is_number() {
    expect @game.play(move) fails Refusal.flawed(:no_letters)
  } else if @lines().has(line) {
    expect @game.play(move) fails Refusal.flawed(:repeated(line))
  } else if is_too_large(line) {
    expect @game.play(move) fails Refusal.flawed(:too_large)
  } else {
    expect @game.play(move) succeeds
    @own_lines.push(line)
  }
}

fn ModelPlayer.rub_out_line(edit self) {
  if @own_lines.is_empty() { return }
  line = @own_lines.remove(@rng.below(@own_lines.size))
  expect @game.play(:rub_out_line(line)) succeeds
}

fn ModelPlayer.rewrite_lines(edit self, letter: Letter, by: Amount) {
  @own_lines = @own_lines.map(line => tidied(line.replacing(letter, by)))
}

// Takes a turn on the leaves, and then up to this many in the Equations box.
fn ModelPlayer.take_turn_with_lines(edit self, most: Int) {
  @take_turn()
  for line in replace(edit @own_lines, []) {
    if line.is_number() or @lines().has(line) or is_too_large(line) { continue }
    if @is_fixed(line) { @own_lines.push(line) }
  }

  expect @game.lines() == @lines()
  for _ in 0..@rng.below(most + 1) {
    if @rng.below(10) == 0 { @rub_out_line() } else { @combine(Letter.all[@rng.below(4)]) }
  }

  expect @game.lines() == @lines()
}

// Many turns pass with no move, since what's drawn isn't possible.
fn ModelPlayer.take_turn(edit self) {
  letter = Letter.all[@rng.below(4)]
  match @rng.below(100) {
    0 => @take_back(letter)
    1..=8 => @name(letter)
    9..=12 => @solve(letter)
    13..=24 => @eliminate(letter)
    25..=36 => @settle()
    else => @carry()
  }

  expect @game.board.marks == @notes.map(note => note.map(it => Mark.ink(it)) else Mark.blank)
}

test "each right move is accepted, whichever letters the player chooses" {
  set_time_limit(120s)
  for puzzle in book_and_fresh(20) {
    for seed in 0..100 {
      var player = ModelPlayer(puzzle, seed)
      while not player.game.board.is_finished() { player.take_turn() }
    }
  }
}

test "lines are made, rewritten and dropped by the rules, and the same entries are accepted" {
  set_time_limit(240s)
  for puzzle in book_and_fresh(20) {
    for seed in 0..25 {
      var player = ModelPlayer(puzzle, seed)
      while not player.game.board.is_finished() { player.take_turn_with_lines(seed % 5 + 1) }
    }
  }
}

test "the hints are accepted, and finish the panel, from wherever the player has got to" {
  set_time_limit(120s)
  for puzzle in book_and_fresh(20) {
    for seed in 0..100 {
      var player = ModelPlayer(puzzle, seed)
      for _ in 0..player.rng.below(200) { player.take_turn_with_lines(seed % 2) }
      for _ in 0..100 {
        _ = player.game.play((next_hint(player.game) else break).move())
      }

      expect player.game.board.is_finished()
    }
  }
}

// Whether schoolbook elimination gets down to this letter without passing the limits.
fn ModelPlayer.can_isolate(self, wanted: Letter) -> Bool {
  var rows = @seam_lines()
  for letter in Letter.all.filter(it => it != wanted) {
    pivot = rows.remove(rows.find_where(row => row.count(letter) != 0) else continue)
    for edit row in rows {
      if row.count(letter) == 0 { continue }
      row = canceled(row, pivot, letter)
      if is_too_large(row) { return false }
    }
  }

  not rows.is_empty()
}

// Follows the hints for as long as they combine lines, and checks the one that comes next. Returns
// how many that took, or none if the limits were in the way.
fn ModelPlayer.combine_by_hints(edit self) -> Int? {
  var count = 0
  while next_hint(@game) is some(:combine(pair)) {
    expect @game.lines().all(line => line.letters().size > 1) and count < 6
    expect @game.play(:combine(pair)) succeeds
    count += 1
  }

  hint = next_hint(@game) else panic("combining lines finishes no panel")
  line = @game.lines().first_where(it => it.letters().size == 1) else {
    expect count == 0 and not Letter.all.any(letter => @can_isolate(letter))
    expect hint.advice(@game.board).ends_with("Work it out, and write its value on this leaf.")
    return none
  }

  leaf = @home(line.letters()[0]) else panic("a letter that's in use names a leaf")
  expect hint.lines() == [line] and hint.move() == :write(leaf, "{@sides[leaf]}")
  count
}

test "whatever lines the player has made, six hints reach one with one letter, limits allowing" {
  set_time_limit(240s)
  var counts = Set<Int?>()
  for pattern in patterns[10..] {
    for seed in 0..60 {
      var player = ModelPlayer(pattern.puzzle, seed)
      for _ in 0..300 {
        letter = Letter.all[player.rng.below(4)]
        player.name(letter)
        if seed % 2 == 0 { player.carry() } else { player.carry_wildly() }
      }

      for _ in 0..seed % 3 * player.rng.below(20) {
        player.combine(Letter.all[player.rng.below(4)])
      }

      if Letter.all.any(letter => player.is_fixed(Amount.of(letter))) {
        counts.add(player.combine_by_hints())
      }
    }
  }

  expect counts.has(none) and indexes(7).all(count => counts.has(count))
}
