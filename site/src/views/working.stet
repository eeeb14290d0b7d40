// The player's working: the sums along a leaf's seams, and the equations that have turned up.
import ../play/guidance { solvable_letters }
import ../play/session { session }
import ../play/wording { relation, term_of }
import ../rules/board { Board }
import ../rules/lines { equations }
import ../rules/notation { written, written_line }

const edges: List<Text> = ["Top", "Right", "Bottom", "Left"]

pub view Seams(sitting: session, leaf: Int) {
  live board = sitting.game.board

  <section class="seams-list">
    <h2>"This leaf's seams"</h2>
    for edge, number in @board.plan.seams_around(leaf) key edge {
      seam = @board.plan.seams[number]
      <button
        class="plain line"
        aria-pressed={sitting.shown_seam == number}
        on.click={sitting.show_seam(number)}
      >
        <small>
          {edges[edge]} if seam.is_rim { " edge" }
        </small>
        <span class="sum">
          <span class="before"><Terms board={@board} leaves={seam.before} own={leaf}/></span>
          " {relation(@board, number).sign} "
          <span class="after"><Terms board={@board} leaves={seam.after} own={leaf}/></span>
        </span>
      </button>
    }
  </section>
}

view Terms(board: Board, leaves: [Int], own: Int) {
  for at, leaf in leaves key at {
    if at > 0 { " + " }
    <span class="term" class.own={leaf == own}>{term_of(board, leaf, leaves.size == 1)}</span>
  }
}

pub view Equations(sitting: session) {
  live found = equations(sitting.game.board)
  live solvable = solvable_letters(sitting.game.board)

  if @found.is_empty() { return }
  <section class="equations">
    <header>
      <h2>
        if @found.size == 1 { "Equation" } else { "Equations" }
      </h2>
      for letter in @solvable {
        <button class="small" on.click={sitting.go_to_letter(letter)}>
          "Solve for {letter.name}"
        </button>
      }
    </header>
    for equation in @found key equation.seam {
      <button
        class="plain line"
        aria-pressed={sitting.shown_seam == equation.seam}
        on.click={sitting.show_seam(equation.seam)}
      >
        <span class="sum">{written_line(equation.line())}</span>
      </button>
      if sitting.shown_seam == equation.seam {
        <p class="ungathered">
          <span class="before">{written(equation.before)}</span>
          " = "
          <span class="after">{written(equation.after)}</span>
        </p>
      }
    }
    if @solvable.is_empty() {
      <small>"That isn't yet enough to fix a letter. Carry on to find another."</small>
    }
  </section>
}
