// What the player has done on each panel, which is saved in the browser. Only the moves are kept,
// and the board is played out from them, so a saved game can't hold anything that the rules forbid.
import json { Json }
import storage
import ../puzzles/repeats { is_repeat }
import ../rules/game { Game }
import ../rules/move { Move }
import ./job { Job, Source }
import ./saved_move { SavedMove, moves_in }

// `is_gilded` is noted so that a panel needn't be made afresh to learn whether it's finished.
pub data Record { moves: List<SavedMove> = [], hints: u16 = 0, is_gilded: Bool = false }

pub fn Record.is_untouched(self) -> Bool { @moves.is_empty() and @hints == 0 }

data Saved { records: Map<Text, Record> = Map() }
Saved is Json

live saved = storage.slot("gold-leaf", Saved {})

pub fn record_of(source: Source) -> Record { @saved.value.records.get(source.key()) else Record {} }

pub fn game_of(job: Job) -> Game { record_of(job.source).game(job) }

fn Record.game(self, job: Job) -> Game {
  Game.after(job.puzzle, moves_in(@moves, job.puzzle.panel.plan))
}

// The first panel that's worth offering, from this one on.
pub fn first_to_offer(from: Source) -> Source {
  var source = from
  while is_passed_over(source, record_of(source)) { source = source.next() }
  source
}

// A repeat that the player has begun is still theirs to finish.
fn is_passed_over(source: Source, record: Record) -> Bool {
  record.is_gilded
    or (record.moves.is_empty() and source is :fresh(grade, number) and is_repeat(grade, number))
}

pub fn add_move(job: Job, move: Move) {
  @saved.change(it => {
    edit record = it.record_for(job.source)
    record.moves.push(SavedMove.of(move))
    record.is_gilded = record.game(job).board.is_finished()
  })
}

pub fn undo_move(job: Job) {
  @saved.change(it => {
    edit record = it.record_for(job.source)
    _ = record.moves.pop()
    record.is_gilded = record.game(job).board.is_finished()
  })
}

pub fn count_hint(source: Source) {
  @saved.change(it => {
    edit record = it.record_for(source)
    record.hints = record.hints.checked_add(1) else record.hints
  })
}

pub fn wipe(source: Source) {
  @saved.change(it => { _ = it.records.swap_remove(source.key()) })
}

fn Saved.record_for(edit self, source: Source) -> edit Record {
  @records.get_or_insert(source.key(), Record {})
}
