// What the player has done on each panel, which is saved in the browser. Only the moves are kept,
// and the board is played out from them, so a saved game can't hold anything that the rules forbid.
import json { Json }
import storage
import ../rules/game { Move }

pub data Record { moves: List<Move> = [], hints: u16 = 0 }

pub fn Record.is_untouched(self) -> Bool { @moves.is_empty() and @hints == 0 }

data Saved { records: Map<Text, Record> = Map() }
Saved is Json

live saved = storage.slot("gold-leaf", Saved {})

pub fn record_of(key: Str) -> Record { @saved.value.records.get(key) else Record {} }

pub fn add_move(key: Str, move: Move) {
  @saved.change(it => it.records.get_or_insert(key, Record {}).moves.push(move))
}

pub fn undo_move(key: Str) {
  @saved.change(it => { _ = it.records.get_or_insert(key, Record {}).moves.pop() })
}

pub fn count_hint(key: Str) {
  @saved.change(it => {
    edit record = it.records.get_or_insert(key, Record {})
    record.hints = record.hints.checked_add(1) else record.hints
  })
}

pub fn wipe(key: Str) {
  @saved.change(it => { _ = it.records.swap_remove(key) })
}
