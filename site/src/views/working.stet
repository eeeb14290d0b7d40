// The player's working: the sums along a leaf's seams, and the equations that have turned up.
import icons { Icon }
import ../play/guidance { solvable_letters }
import ../play/keys { keyboard }
import ../play/session { session }
import ../play/wording { relation, term_of }
import ../rules/amount { Amount, Letter }
import ../rules/board { Board }
import ../rules/equation { Equation }
import ../rules/lines { equations }
import ../rules/notation { phrases, written, written_line }

const edges: List<Text> = ["Top", "Right", "Bottom", "Left"]

pub view Seams(sitting: session, leaf: Int) {
  live board = sitting.game.board

  <section class="seams-list">
    <h2>"This leaf's seams"</h2>
    for edge, number in @board.plan.seams_around(leaf) key edge {
      seam = @board.plan.seams[number]
      <button
        class="plain line"
        aria-pressed={sitting.shown_seam == number}
        on.click={sitting.show_seam(number)}
      >
        <small>
          {edges[edge]} if seam.is_rim { " edge" }
        </small>
        <span class="sum">
          <span class="before"><Terms board={@board} leaves={seam.before} own={leaf}/></span>
          " {relation(@board, number).sign} "
          <span class="after"><Terms board={@board} leaves={seam.after} own={leaf}/></span>
        </span>
      </button>
    }
  </section>
}

view Terms(board: Board, leaves: [Int], own: Int) {
  for at, leaf in leaves key at {
    if at > 0 { " + " }
    <span class="phrase" class.own={leaf == own}>
      <Unbroken text={term_of(board, leaf, leaves.size == 1)}/>
    </span>
  }
}

// Text that keeps a sum on one row if it fits, and otherwise breaks it only before a sign.
pub view Unbroken(text: Str) {
  for at, phrase in phrases(text) key at {
    if at > 0 { " " }
    <span class="phrase">
      for place, term in phrase key place {
        if place > 0 { " " }
        <span class="term">{term}</span>
      }
    </span>
  }
}

pub view Equations(sitting: session, keys: keyboard) {
  live found = equations(sitting.game.board)
  live solvable = solvable_letters(sitting.game.board)

  task show_new_line {
    restart on sitting.new_line

    line = sitting.new_line else return
    Window.scroll_into_view("line-{sitting.lines.find(line) else return}")
  }

  if @found.is_empty() { return }

  <section class="equations" tabindex="-1" on.keydown={keys.press_in_box(event, :rest_of_box)}>
    <header>
      <h2>
        if sitting.lines.size == 1 { "Equation" } else { "Equations" }
      </h2>
      <div class="solving">
        for letter in @solvable {
          <button class="small" on.click={sitting.go_to_letter(letter)}>
            "Solve for {letter.name}"
          </button>
        }
      </div>
    </header>
    <div class="lines" tabindex="-1">
      for at, equation in @found key equation.seam {
        <SeamLine sitting={sitting} equation={equation} at={at}/>
      }
      if not sitting.game.own_lines.is_empty() {
        <div role="group" aria-labelledby="own-lines">
          <h3 id="own-lines">"Your lines"</h3>
          for at, line in sitting.game.own_lines key written_line(line) {
            <OwnLine sitting={sitting} keys={keys} line={line} at={@found.size + at}/>
          }
        </div>
      }
    </div>
    if sitting.lines.size > 1 { <Canceling sitting={sitting}/> }
    if @solvable.is_empty() {
      <small>"That isn't yet enough to fix a letter. Carry on to find another."</small>
    }
  </section>
}

view SeamLine(sitting: session, equation: Equation, at: Int) {
  <div class="seam-line" class.marked={sitting.shown_seam == equation.seam}>
    <Line sitting={sitting} line={equation.line()} at={at}/>
    if sitting.picked_lines.has(equation.line()) {
      <p class="ungathered">
        <span class="before"><Unbroken text={written(equation.before)}/></span>
        " "
        <span class="after"><Unbroken text="= {written(equation.after)}"/></span>
      </p>
    }
  </div>
}

view OwnLine(sitting: session, keys: keyboard, line: Amount, at: Int) {
  <div class="own-line" on.keydown={keys.press_in_box(event, :own_line(line))}>
    <Line sitting={sitting} line={line} at={at}/>
    <button
      class="ghost small icon"
      aria-label="Rub out {written_line(line)}"
      on.click={sitting.rub_out_line(line)}
    >
      <Icon name={icons.eraser}/>
    </button>
  </div>
}

view Line(sitting: session, line: Amount, at: Int) {
  <button
    id="line-{at}"
    class="plain line"
    aria-pressed={sitting.picked_lines.has(line)}
    on.click={sitting.pick_line(line)}
  >
    <span class="sum"><Unbroken text={written_line(line)}/></span>
  </button>
}

// A button for each letter that the two picked lines share.
view Canceling(sitting: session) {
  live picked = sitting.picked_lines
  live shared = Letter.all.filter(letter => @picked.count(line => line.count(letter) != 0) == 2)

  task show_buttons {
    restart on @picked

    if @picked.size == 2 { Window.scroll_into_view("canceling") }
  }

  <div id="canceling" class="canceling">
    for letter in @shared {
      <button
        class="small primary"
        on.click={
          if sitting.cancel_letter(letter) { Window.focus("line-{sitting.lines.size - 1}") }
        }
      >
        "Cancel {letter.name}"
      </button>
    }
    if @shared.is_empty() { <small>{prompt(@picked.size)}</small> }
  </div>
}

table prompt(lines_picked: Int) -> Str {
  0    => "Pick two lines to cancel a letter."
  1    => "Pick a second line to cancel a letter."
  else => "Those two lines share no letter."
}
