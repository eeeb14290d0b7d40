// A sitting at one panel: which leaf and lines are picked, what's being typed, and what was last
// said.
import ../rules/amount { Amount, Letter }
import ../rules/game { Game }
import ../rules/lines { Combination, equations }
import ../rules/marks { Mark }
import ../rules/move { Move, Outcome, Refusal }
import ./guidance { guidance, telling_seam }
import ./hints { Hint, next_hint }
import ./job { Job }
import ./progress
import ./saved_move { SavedMove, moves_in }
import ./wording { Notice, after_refusal, explain, new_equation, tell }

pub helper session(job: Job) {
  pub live record = progress.record_of(job.source)
  pub live game = Game.after(job.puzzle, moves_in(@record.moves, job.puzzle.panel.plan))
  pub live is_finished = @game.board.is_finished()
  pub var selected: Int? = none
  var typed = ""
  var picked_seam: Int? = none
  pub live lines = @game.lines()

  // Whether Square up is on. That's only a way of looking at the panel, so it isn't saved.
  pub var is_squared = false

  // The last two lines to be picked, less any that another tab has done away with.
  var picks: List<Amount> = []
  pub live picked_lines = @picks.filter(line => @lines.has(line))

  // The line that the last move made or brought to light.
  pub var new_line: Amount? = none

  // This lasts until the player goes to a leaf or makes another move.
  pub var has_rubbed_out_line = false

  // A notice or a hint stands only for as long as nothing else is played, here or in another tab.
  var notice: (Notice, List<SavedMove>)? = none
  var hinted: (Hint, List<SavedMove>)? = none
  pub live is_hinting = @hinted is some((_, moves)) and moves == @record.moves

  pub live can_write = @selected is some(leaf) and @game.board.settled(leaf) is none
  pub live can_rub_out = @selected is some(leaf) and is_erasable(@game.board.marks[leaf])

  // Another tab may settle the leaf that's being typed on.
  pub live draft: Text = if @can_write { @typed } else { "" }

  pub live message: Notice = if @notice is some((said, moves)) and moves == @record.moves {
    said
  } else {
    Notice { text: guidance(@game.board, @selected) }
  }

  pub live shown_seam: Int? = if @picked_seam is some(seam) {
    seam
  } else if @selected is some(leaf) {
    telling_seam(@game.board, leaf)
  } else {
    none
  }

  pub fn show_seam(seam: Int) { @picked_seam = seam }

  pub fn flip_squaring() {
    // The moves and the count of hints are all in what's saved, so this can't change them.
    claim never uses Storage

    @is_squared = not @is_squared
  }

  // Picking a line again lets it go.
  pub fn pick_line(line: Amount) {
    others = @picked_lines.filter(other => other != line)
    mark_lines(
      if @picked_lines.has(line) { others } else { others[max(others.size - 1, 0)..] + [line] }
    )
  }

  // Returns whether that made a line.
  pub fn cancel_letter(letter: Letter) -> Bool {
    [first, second] = @picked_lines else return false
    play(:combine(Combination { first, second, letter })) is none
  }

  pub fn rub_out_line(line: Amount) { _ = play(:rub_out_line(line)) }

  pub fn go_to_letter(letter: Letter) {
    @notice = none
    select(@game.board.home_of(letter) else return)
  }

  // Moving on hands in whatever was typed, as it would in a spreadsheet.
  pub fn select(leaf: Int) {
    @has_rubbed_out_line = false
    if @selected == leaf { return }
    if @draft.is_blank() { @notice = none } else { submit() }
    turn_to(leaf)
  }

  pub fn set_draft(text: Str) {
    if @can_write {
      @typed = text
    } else if @selected is none {
      say(Notice { text: "Pick a leaf to write on first." })
    } else {
      say(explain(:already_settled))
    }
  }

  pub fn backspace() {
    if not @draft.is_empty() {
      @typed = @draft.first_bytes(@draft.size - 1)
    } else if @selected is some(leaf) and @game.board.marks[leaf] is :pencil(_) {
      rub_out()
    }
  }

  pub fn submit() { _ = hand_in() }

  pub fn rub_out() {
    @typed = ""
    if @can_rub_out and @selected is some(leaf) { _ = play(:rub_out(leaf)) }
  }

  // A hint moves on to its own leaf, so what was typed is handed in first.
  pub fn hint() {
    if @is_hinting and @hinted is some((given, _)) {
      _ = play(given.move())
      return
    }

    refusal = hand_in()
    next = next_hint(@game) else return
    turn_to(leaf_for(next.move()))
    mark_lines(next.lines())
    if next is :step(:carry(_, seam, _)) { @picked_seam = seam }
    say(after_refusal(refusal, next.advice(@game.board)))
    @hinted = (next, @record.moves)
    progress.count_hint(job.source)
  }

  pub fn undo() {
    last = @record.moves.last() else return
    turn_to(if last.move(@game.board.plan) is some(move) { leaf_for(move) } else { none })
    @new_line = none
    progress.undo_move(job)
    say(Notice { text: "Took back your last move." })
  }

  pub fn start_over() {
    turn_to(none)
    (@notice, @is_squared) = (none, false)
    progress.wipe(job.source)
  }

  fn say(take said: Notice) { @notice = (said, @record.moves) }

  // Work in the Equations box stays with the leaf that's picked.
  fn leaf_for(move: Move) -> Int? { move.leaf() else @selected }

  fn turn_to(leaf: Int?) {
    (@selected, @typed, @picked_seam, @hinted) = (leaf, "", none, none)
    @picks = []
  }

  // The sketch shows one seam at a time, so it's that of the later line, if both have one.
  fn mark_lines(take lines: List<Amount>) {
    found = equations(@game.board)
    @picked_seam = lines.filter_map(line => found.first_where(it => it.line() == line)?.seam).last()
    @picks = lines
  }

  fn hand_in() -> Refusal? {
    if @draft.is_blank() { none } else { play(:write(try @selected, @draft)) }
  }

  // An entry that's refused stays in the field, to be corrected, and the result says why.
  fn play(move: Move) -> Refusal? {
    var after = copy @game
    outcome = after.play(move) catch refusal {
      say(explain(refusal))
      return refusal
    }

    report = tell(outcome, @game, after)
    if move.leaf() is not none { @typed = "" }
    (@picks, @picked_seam) = ([], seam_behind(outcome, @game, after))
    @new_line = line_added(outcome, @game, after)
    @has_rubbed_out_line = outcome is :rubbed_out_line(_)
    progress.add_move(job, move)
    say(report)
    none
  }
}

// The seam that the notice about a move speaks of.
fn seam_behind(outcome: Outcome, before: Game, after: Game) -> Int? {
  if new_equation(before, after) is some(equation) { return equation.seam }
  if outcome is :inked(seam) | :clashed(seam) { seam } else { none }
}

fn line_added(outcome: Outcome, before: Game, after: Game) -> Amount? {
  if outcome is :combined(pair) { pair.line() } else { new_equation(before, after)?.line() }
}

fn is_erasable(mark: Mark) -> Bool {
  match mark {
    :blank => false
    :pencil(_) => true
    :ink(amount) => amount.as_letter() is not none
  }
}
