// The keyboard. Whatever is typed goes on the leaf that's picked, wherever the focus is, and the
// other keys are shortcuts.
import browser
import widgets/shortcuts { Command }
import ./neighbors { Direction, neighbor }
import ./session { session }

pub type Shortcut = go(Direction) | hint | undo | backspace | rub_out | cancel

const hint_key = "h"
const dead_key = "Dead"

pub const commands: List<Command<Shortcut>> = [
  Command { id: :go(:up), label: "Move up", keys: "up" },
  Command { id: :go(:down), label: "Move down", keys: "down" },
  Command { id: :go(:left), label: "Move left", keys: "left" },
  Command { id: :go(:right), label: "Move right", keys: "right" },
  Command { id: :backspace, label: "Correct an entry", keys: "backspace" },
  Command { id: :cancel, label: "Drop an entry", keys: "escape" },
  Command { id: :rub_out, label: "Rub out", keys: "delete" },
  Command { id: :hint, label: "Hint", keys: hint_key },
  Command { id: :undo, label: "Undo", keys: "mod+z" },
]

pub helper keyboard(sitting: session) {
  var listener = shortcuts.Listener()

  pub fn press(event: KeyEvent) {
    if sitting.is_finished { return }
    if is_typing(event, sitting.draft) {
      event.prevent_default()
      return add_to_entry(event)
    }

    shortcut = @listener.press(event, commands) else return

    // Once a line has gone, Delete waits for the player to go to a leaf. So Undo leaves the focus
    // where it is, since moving it to the leaf would count as that.
    if sitting.has_rubbed_out_line and shortcut is :rub_out | :undo {
      if shortcut == :undo { sitting.undo() }
      return
    }

    // A key that's held a moment too long mustn't give the whole panel away.
    if shortcut != :hint or not event.repeat { run(shortcut) }
    return_to_leaf(event)
  }

  // Only the browser knows whether a key with Option or AltGr makes a character. If it does, and
  // `press` has left it alone, there's a keypress. Like `press`, this hears those in the workbench,
  // and those that come when nothing has the focus.
  pub fn hear_characters(workbench: HTMLElement) {
    document.on_keypress(pressed => {
      focused = document.active_element else return
      if sitting.is_finished or not (workbench.contains(focused) or focused.matches("body")) {
        return
      }

      event = KeyEvent {
        key: pressed.key,
        ctrl: pressed.ctrl_key,
        alt: pressed.alt_key,
        meta: pressed.meta_key,
        in_text_field: pressed.in_text_field,
      }

      if not is_character(event, sitting.draft) { return }
      pressed.prevent_default()
      add_to_entry(event)
    })
  }

  fn add_to_entry(event: KeyEvent) {
    // Only a field is told which accent a dead key has. This is the likeliest in a sum.
    text = if event.key == dead_key { "^" } else { event.key.lower_ascii() }
    sitting.set_draft(sitting.draft + text)
    return_to_leaf(event)
  }

  // Enter should hand the entry in, and not press whichever button was used last.
  fn return_to_leaf(event: KeyEvent) {
    if not event.in_text_field and sitting.selected is some(leaf) { Window.focus("leaf-{leaf}") }
  }

  fn run(shortcut: Shortcut) {
    match shortcut {
      :go(direction) => go(direction)
      :hint => sitting.hint()
      :undo => sitting.undo()
      :backspace => sitting.backspace()
      :rub_out => sitting.rub_out()
      :cancel => if not sitting.draft.is_empty() { sitting.set_draft("") }
    }
  }

  fn go(direction: Direction) {
    from = sitting.selected else return sitting.select(0)
    sitting.select(neighbor(sitting.game.board.plan, from, direction) else return)
  }
}

// Whether a key that goes down is sure to be meant for the entry. With Alt, most could be
// shortcuts.
fn is_typing(event: KeyEvent, draft: Str) -> Bool {
  if is_for_others(event) { return false }
  if event.key is "×" | "÷" | "−" or event.key == dead_key { return true }
  if event.alt { return false }
  if event.key == " " { return not draft.is_empty() }
  event.key.char_count() == 1 and event.key.lower_ascii() != hint_key
}

// Even a character that no entry can have is typed, since without it 1.5 would be read as 15. A
// space is left to press a button with, unless Alt is held within an entry.
fn is_character(event: KeyEvent, draft: Str) -> Bool {
  if is_for_others(event) or event.key == "Enter" { return false }

  // Option makes no plain letter, so that's a shortcut even if a browser reports a keypress for it.
  if event.alt and not event.ctrl and event.key.lower_ascii().bytes is ['a'..='z'] { return false }
  event.key != " " or (event.alt and not draft.is_empty())
}

// A field does its own typing. Ctrl makes a shortcut, except with Alt, which is how Windows reports
// AltGr.
fn is_for_others(event: KeyEvent) -> Bool {
  event.in_text_field or event.meta or (event.ctrl and not event.alt)
}
