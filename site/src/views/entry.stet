// The field in which a side is written, and a keypad for those who have no keyboard.
import icons { Icon }
import ../play/session { session }

const keys: List<Text> = [
  "1", "2", "3", "4", "5", "+", "×", "6", "7", "8", "9", "0", "−", "÷", "x", "y", "z", "w", "(",
  ")", "=",
]

pub view Entry(sitting: session) {
  <form on.submit={sitting.submit()}>
    <div class="line">
      <input
        aria-label="Side of the leaf"
        placeholder={if sitting.can_write { "Its side…" } else { "Pick a leaf" }}
        inputmode="none"
        autocomplete="off"
        spellcheck="false"
        disabled={not sitting.can_write}
        value={sitting.draft}
        on.input={sitting.set_draft(value)}
      />
      <button type="button" class="icon" aria-label="Backspace" on.click={sitting.backspace()}>
        <Icon name={icons.delete}/>
      </button>
      <button class="primary" disabled={sitting.draft.is_blank()}>"Write"</button>
    </div>
    <div class="keypad" role="group" aria-label="Keypad">
      for key in keys {
        <button
          type="button"
          tabindex="-1"
          class.letter={key[0] is 'w'..='z'}
          on.click={sitting.set_draft(sitting.draft + key)}
          on.keydown.enter.prevent={sitting.submit()}
        >
          {key}
        </button>
      }
    </div>
  </form>
}
