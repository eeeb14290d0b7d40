// The keyboard. Whatever is typed goes on the leaf that's picked, wherever the focus is, and the
// other keys are shortcuts.
import widgets/shortcuts { Command }
import ./neighbors { Direction, neighbor }
import ./session { session }

pub type Shortcut = go(Direction) | hint | undo | backspace | rub_out | cancel

const hint_key = "h"

pub const commands: List<Command<Shortcut>> = [
  Command { id: :go(:up), label: "Move up", keys: "up" },
  Command { id: :go(:down), label: "Move down", keys: "down" },
  Command { id: :go(:left), label: "Move left", keys: "left" },
  Command { id: :go(:right), label: "Move right", keys: "right" },
  Command { id: :backspace, label: "Correct an entry", keys: "backspace" },
  Command { id: :cancel, label: "Drop an entry", keys: "escape" },
  Command { id: :rub_out, label: "Rub out", keys: "delete" },
  Command { id: :hint, label: "Hint", keys: hint_key },
  Command { id: :undo, label: "Undo", keys: "mod+z" },
]

pub helper keyboard(sitting: session) {
  var listener = shortcuts.Listener()

  pub fn press(event: KeyEvent) {
    if sitting.is_finished { return }
    if is_typing(event, sitting.draft) {
      event.prevent_default()
      sitting.set_draft(sitting.draft + event.key.lower_ascii())
    } else {
      shortcut = @listener.press(event, commands) else return

      // A key that's held a moment too long mustn't give the whole panel away.
      if shortcut != :hint or not event.repeat { run(shortcut) }
    }

    // Enter should hand the entry in, and not press whichever button was used last.
    if not event.in_text_field and sitting.selected is some(leaf) { Window.focus("leaf-{leaf}") }
  }

  fn run(shortcut: Shortcut) {
    match shortcut {
      :go(direction) => go(direction)
      :hint => sitting.hint()
      :undo => sitting.undo()
      :backspace => sitting.backspace()
      :rub_out => sitting.rub_out()
      :cancel => if not sitting.draft.is_empty() { sitting.set_draft("") }
    }
  }

  fn go(direction: Direction) {
    from = sitting.selected else return sitting.select(0)
    sitting.select(neighbor(sitting.game.board.plan, from, direction) else return)
  }
}

// Even a character that no entry can have is typed, since without it 1.5 would be read as 15. A
// space is left to press a button with, unless an entry is under way.
fn is_typing(event: KeyEvent, draft: Str) -> Bool {
  if event.in_text_field or event.ctrl or event.meta or event.alt { return false }
  if event.key == " " { return not draft.is_empty() }
  event.key.char_count() == 1 and event.key.lower_ascii() != hint_key
}
