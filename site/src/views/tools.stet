// The buttons for hints and for taking things back, and the switch that squares up the sketch.
import icons { Icon }
import widgets/dialog
import ../play/session { session }

pub view Tools(sitting: session) {
  <div class="tools">
    <button class="ghost small" class.offering={sitting.is_hinting} on.click={sitting.hint()}>
      <Icon name={icons.lightbulb}/>
      if sitting.is_hinting { "Show me" } else { "Hint" }
    </button>
    <button class="ghost small" disabled={not sitting.can_rub_out} on.click={sitting.rub_out()}>
      <Icon name={icons.eraser}/>
      "Rub out"
    </button>
    <button
      class="ghost small"
      disabled={sitting.record.moves.is_empty()}
      on.click={sitting.undo()}
    >
      <Icon name={icons.undo_2}/>
      "Undo"
    </button>
    <StartOver sitting={sitting}/>
  </div>
}

pub view SquareUp(sitting: session) {
  // A click leaves the focus where the player was typing.
  <label class="square-up" on.mousedown={event.prevent_default()}>
    // A space flips the switch, and isn't added to an entry that's under way.
    <input
      type="checkbox"
      role="switch"
      checked={sitting.is_squared}
      on.change={sitting.flip_squaring()}
      on.keydown.enter={sitting.flip_squaring()}
      on.keydown.space={event.stop_propagation()}
    />
    "Square up"
  </label>
}

pub view StartOver(sitting: session) {
  action ask() {
    skip if running

    detail = "This wipes everything that you've written on this panel."
    if await dialog.confirm(
      "Start this panel over?",
      detail: detail,
      accept: "Wipe it",
      is_destructive: true,
    ) {
      sitting.start_over()
    }
  }

  <button class="ghost small" disabled={sitting.record.is_untouched()} on.click={ask()}>
    <Icon name={icons.rotate_ccw}/>
    "Start over"
  </button>
}
