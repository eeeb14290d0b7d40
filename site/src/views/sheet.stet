// The sheet of paper with the sketch on it, which eases into each new shape.
import ../rules/game { Game }
import ../rules/marks { Mark }
import ../rules/notation { terms }
import ../sketch/canvas { Rect, rect_of, sheet_height, sheet_width }
import ../sketch/label { fitted }
import ../sketch/rough { rough_layout }
import ../sketch/straighten { straightened }
import ./drawing { Drawing }

pub view Sheet(game: Game, given: Size) {
  live plan = game.board.plan
  live layout = straightened(@plan, rough_layout(@plan), game.settled, given)

  <div class="sheet">
    <svg viewBox="0 0 {sheet_width} {sheet_height}" aria-hidden="true">
      <Drawing plan={@plan} layout={@layout} gilded={game.settled} looseness={1.0}/>
    </svg>
    for leaf, mark in game.board.marks key leaf {
      <Leaf mark={mark} rect={rect_of(@layout, @plan.leaves[leaf])}/>
    }
  </div>
}

view Leaf(mark: Mark, rect: Rect) {
  <button
    class="plain leaf"
    style.left="{(rect.x + rect.width / 2.0) / sheet_width * 100.0}%"
    style.top="{(rect.y + rect.height / 2.0) / sheet_height * 100.0}%"
    style.width="{rect.width / sheet_width * 100.0}%"
    style.height="{rect.height / sheet_height * 100.0}%"
  >
    if mark.amount() is some(amount) {
      label = fitted(terms(amount), rect)
      <span class="label" style.font-size="max(0.625rem, {label.size / sheet_width * 100.0}cqw)">
        for at, line in label.lines key at { <span>{line}</span> }
      </span>
    }
  </button>
}
