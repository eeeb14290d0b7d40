// The keyboard. Whatever is typed goes on the leaf that's picked, wherever the focus is, and the
// other keys are shortcuts.
import browser
import widgets/shortcuts { Command }
import ../rules/amount { Amount }
import ./neighbors { Direction, neighbor }
import ./session { session }

pub type Shortcut = go(Direction) | hint | undo | backspace | delete | drop_entry

// Where Delete is pressed.
pub type Focus = own_line(Amount) | rest_of_box | outside_box

const hint_key = "h"
const dead_key = "Dead"

pub const commands: List<Command<Shortcut>> = [
  Command { id: :go(:up), label: "Move up", keys: "up" },
  Command { id: :go(:down), label: "Move down", keys: "down" },
  Command { id: :go(:left), label: "Move left", keys: "left" },
  Command { id: :go(:right), label: "Move right", keys: "right" },
  Command { id: :backspace, label: "Correct an entry", keys: "backspace" },
  Command { id: :drop_entry, label: "Drop an entry", keys: "escape" },
  Command { id: :delete, label: "Rub out", keys: "delete" },
  Command { id: :hint, label: "Hint", keys: hint_key },
  Command { id: :undo, label: "Undo", keys: "mod+z" },
]

pub helper keyboard(sitting: session) {
  var listener = shortcuts.Listener()

  pub fn press(event: KeyEvent) {
    if sitting.is_finished { return }
    if is_typed_on_keydown(event, sitting.draft) {
      event.prevent_default()
      return add_to_entry(event)
    }

    shortcut = @listener.press(event, commands) else return

    // A key that's held a moment too long mustn't give the whole panel away.
    if shortcut != :hint or not event.repeat { run(shortcut) }
    if not leaves_focus_alone(shortcut) { return_to_leaf(event) }
  }

  // The Equations box keeps two keys from `press`. A space presses a button there, and isn't added
  // to an entry that's under way.
  pub fn press_in_box(event: KeyEvent, focus: Focus) {
    if event.key is " " | "Delete" { event.stop_propagation() }
    if event.key == "Delete" { delete(focus) }
  }

  // Only the browser knows whether a key with Option or AltGr makes a character. If it does, and
  // `press` has left it alone, there's a keypress. Like `press`, this hears those in the workbench,
  // and those that come when nothing has the focus.
  pub fn hear_characters(workbench: HTMLElement) {
    document.on_keypress(pressed => {
      focused = document.active_element else return
      if sitting.is_finished or not (workbench.contains(focused) or focused.matches("body")) {
        return
      }

      event = KeyEvent {
        key: pressed.key,
        ctrl: pressed.ctrl_key,
        alt: pressed.alt_key,
        meta: pressed.meta_key,
        in_text_field: pressed.in_text_field,
      }

      if not is_typed_on_keypress(event, sitting.draft) { return }
      pressed.prevent_default()
      add_to_entry(event)
    })
  }

  fn add_to_entry(event: KeyEvent) {
    // Only a field is told which accent a dead key has. This is the likeliest in a sum.
    text = if event.key == dead_key { "^" } else { event.key.lower_ascii() }
    sitting.set_draft(sitting.draft + text)
    return_to_leaf(event)
  }

  // Enter should hand the entry in, and not press whichever button was used last.
  fn return_to_leaf(event: KeyEvent) {
    if not event.in_text_field and sitting.selected is some(leaf) { Window.focus("leaf-{leaf}") }
  }

  fn run(shortcut: Shortcut) {
    match shortcut {
      :go(direction) => go(direction)
      :hint => sitting.hint()
      :undo => sitting.undo()
      :backspace => sitting.backspace()
      :delete => delete(:outside_box)
      :drop_entry => if not sitting.draft.is_empty() { sitting.set_draft("") }
    }
  }

  // Delete takes only what the player has gone to. So once a line has gone, and the focus with it,
  // a second press doesn't fall on the leaf that happens to be picked.
  fn delete(focus: Focus) {
    match focus {
      :own_line(line) => sitting.rub_out_line(line)
      :rest_of_box => {}
      :outside_box => if not sitting.has_rubbed_out_line { sitting.rub_out() }
    }
  }

  // Focusing a leaf counts as going to it, so these two would let that second press through.
  fn leaves_focus_alone(shortcut: Shortcut) -> Bool {
    sitting.has_rubbed_out_line and shortcut is :delete | :undo
  }

  fn go(direction: Direction) {
    from = sitting.selected else return sitting.select(0)
    sitting.select(neighbor(sitting.game.board.plan, from, direction) else return)
  }
}

// A key sends a keydown, and then a keypress if it makes a character and the keydown was left
// alone. What's sure is typed at the first, and what's in doubt waits for the second.
fn is_typed_on_keydown(event: KeyEvent, draft: Str) -> Bool {
  match kind_of(event) {
    :character => true
    :space => not draft.is_empty()
    :in_doubt | :alt_space | :not_typed => false
  }
}

// A character can come with no keydown of its own, as Alt+0247 does. A plain space gets this far
// only if it was left to press a button.
fn is_typed_on_keypress(event: KeyEvent, draft: Str) -> Bool {
  match kind_of(event) {
    :character | :in_doubt => true
    :alt_space => not draft.is_empty()
    :space | :not_typed => false
  }
}

// A key that's in doubt may make a character, or may be a shortcut.
type KeyKind = character | in_doubt | space | alt_space | not_typed

fn kind_of(event: KeyEvent) -> KeyKind {
  // A field does its own typing. Ctrl makes a shortcut, except with Alt, which is how Windows
  // reports AltGr.
  if event.in_text_field or event.meta or (event.ctrl and not event.alt) { return :not_typed }
  if event.key == "Enter" { return :not_typed }
  if event.key == " " {
    return if event.alt { :alt_space } else { :space }
  }

  // These are the signs of a sum that most keyboards make with Option or AltGr. No shortcut has
  // them, so they needn't wait for a keypress, and a dead key never sends one.
  if event.key is "×" | "÷" | "−" or event.key == dead_key { return :character }

  // Option makes no plain letter, so that's a shortcut even if a browser reports a keypress for it.
  key = event.key.lower_ascii()
  if event.alt and not event.ctrl and key.bytes is ['a'..='z'] { return :not_typed }

  // Even a character that no entry can have is typed, since without it 1.5 would be read as 15.
  if event.alt or key == hint_key or key.char_count() != 1 { :in_doubt } else { :character }
}
