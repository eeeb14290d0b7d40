// The rules: in brief beside the sketch, and in full in a dialog.
import icons { Icon }
import widgets/dialog
import widgets/shortcuts
import ../play/keys { commands }

pub view Primer() {
  <figure class="primer">
    <svg viewBox="0 0 150 112" role="img" aria-label="A leaf of 9 lies on leaves of 5 and 4">
      <path class="paper" d="M0 0h150v112H0z"/>
      <path class="line" d="M12 12h126v88H12zM12 52h126M58 52v48"/>
      <path class="before" d="M17 47.5h116"/>
      <path class="after" d="M17 56.5h36M63 56.5h70"/>
      <text x="75" y="37">"9"</text>
      <text x="35" y="86">"5"</text>
      <text x="98" y="86">"4"</text>
    </svg>
    <figcaption>
      <strong>"9 = 5 + 4"</strong>
      "The sketch shows which leaves meet, but don't trust its shapes. Each side that you settle pulls it straighter."
    </figcaption>
  </figure>
}

pub view Help(on.close) {
  <dialog.Dialog class="help" aria-label="How to play" on.close={on.close()}>
    <header>
      <h2>"How to play"</h2>
      <button class="ghost icon" aria-label="Close" on.click={on.close()}>
        <Icon name={icons.x}/>
      </button>
    </header>
    <p>
      "A gilder has covered a panel with square leaves, no two alike and each a whole number wide. "
      "Find the side of every one."
    </p>
    <Primer/>
    <h3>"Seams"</h3>
    <p>
      "The leaves on either side of a seam have equal totals, and so do those along opposite edges of the panel. "
      "Pick a leaf and write its side. You can leave the sums to the page, as in 18 − 4 or 3 × 15 ÷ 5. "
      "What a seam bears out is settled, and anything else waits in pencil."
    </p>
    <h3>"Letters"</h3>
    <p>
      "When no seam has just one blank, write "
      <i>"x"</i>
      " on a leaf and carry on, with "
      <i>"x + 3"</i>
      " or " <i>"2x − 1"</i> " on its neighbors. In time a seam closes and gives an equation. "
      "Solve that, and write the value over "
      <i>"x"</i>
      ". With two letters, you can also write one in terms of the other. "
      "Naming a leaf in the middle, near the gold, usually keeps the sums light."
    </p>
    <h3>"Combining equations"</h3>
    <p>
      "The Equations box shows each equation as a line, with its letters gathered on the left. "
      "Pick two lines, and then a letter that they share. The page takes the multiples of the two that cancel that letter, and adds the result as a line of your own. "
      "Go on until a line has just one letter, as in "
      <i>"4y = 52"</i>
      ", and write "
      <i>"y = 52 ÷ 4"</i>
      " on any unsolved leaf. "
      "Making a line or rubbing one out can be undone, and counts as neither a hint nor a letter."
    </p>
    <h3>"Square up"</h3>
    <p>
      "Switch on Square up to see how your numbers fit together. "
      "Every gilded leaf is drawn as a square, all to one scale, as nearly as leaves room to write on the others. "
      "A number in pencil waits until it's settled. "
      "The switch changes only the drawing, and counts as neither a move nor a hint."
    </p>
    <h3>"Grades"</h3>
    <p>
      "A panel's grade is the fewest letters that it takes. Use no more than that, and no hints, and your work is flawless."
    </p>
    <h3>"Keys"</h3>
    <p>
      "Type straight onto the leaf that's picked, and press Enter. Tab leads on to the Equations box, where Enter picks a line."
    </p>
    <shortcuts.Sheet commands={commands}/>
  </dialog.Dialog>
}
