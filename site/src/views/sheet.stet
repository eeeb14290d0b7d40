// The sheet of paper with the sketch on it. A button lies over each leaf, with what's written
// there.
import ../play/session { session }
import ../rules/board { Board }
import ../rules/notation { terms, written }
import ../rules/plan { Plan, Seam }
import ../sketch/canvas { Rect, bars, panel_rect, rect_of, sheet_height, sheet_width }
import ../sketch/label { Label, fitted }
import ../sketch/layout { Layout }
import ../sketch/reach { Reach, reach_of }
import ./drawing { Block, Drawing }
import ./easing { easing }
import ./framing { Framing }

type Look = blank | pencil | doubtful | clashing | lettered | settled

pub view Sheet(sitting: session, given: Size) {
  live plan = sitting.game.board.plan
  live eased = easing(@plan, sitting.game.settled, given, sitting.is_squared)
  live layout = @eased.shape.layout
  live rects = @plan.leaves.map(lines => rect_of(@layout, lines))
  live is_framed = @eased.gilded.size == @plan.leaves.size

  <div class="sheet" class.finished={@is_framed} role="group" aria-label="The sketch">
    <svg viewBox="0 0 {sheet_width} {sheet_height}" aria-hidden="true">
      <Drawing
        plan={@plan}
        layout={@layout}
        gilded={@eased.gilded}
        looseness={@eased.shape.looseness}
      />
      if @is_framed { <Framing panel={panel_rect(@layout)}/> }
    </svg>
    for leaf, rect in @rects key leaf {
      reach = reach_of(leaf, @rects, sitting.game.settled)
      <Leaf sitting={sitting} leaf={leaf} rect={rect} reach={reach}/>
    }
    if not sitting.is_finished and sitting.shown_seam is some(seam) {
      <SeamBars plan={@plan} layout={@layout} seam={@plan.seams[seam]}/>
    }
  </div>
}

view SeamBars(plan: Plan, layout: Layout, seam: Seam) {
  <svg class="bars" viewBox="0 0 {sheet_width} {sheet_height}" aria-hidden="true">
    for at, bar in bars(plan, layout, seam, true) key at {
      <Block class="before" rect={bar} rx="4"/>
    }
    for at, bar in bars(plan, layout, seam, false) key at {
      <Block class="after" rect={bar} rx="4"/>
    }
  </svg>
}

view Leaf(sitting: session, leaf: Int, rect: Rect, reach: Reach) {
  live is_selected = sitting.selected == leaf and not sitting.is_finished
  live is_drafting = @is_selected and not sitting.draft.is_blank()
  live look = look_of(sitting.game.board, leaf)
  live amount = sitting.game.board.marks[leaf].amount()
  live writing: List<Text> = if @is_drafting {
    [sitting.draft]
  } else {
    @amount.map(it => terms(it)) else []
  }

  live label = fitted(@writing, rect)

  (x, y) = rect.middle()

  // Two leaves can be so close that a tap on each would otherwise be taken for a double press.
  <button
    id="leaf-{leaf}"
    class="plain leaf {@look.name}"
    class.drafting={@is_drafting}
    aria-label="Leaf {leaf + 1}: {@amount.map(it => written(it)) else "blank"}{remark(@look)}"
    aria-current={if @is_selected { "true" }}
    data-allow-double-press=""
    disabled={sitting.is_finished}
    tabindex={if (sitting.selected else 0) == leaf { 0 } else { -1 }}
    style.left="{percent_across(x)}%"
    style.top="{percent_down(y)}%"
    style.width="{percent_across(rect.width)}%"
    style.height="{percent_down(rect.height)}%"
    style.z-index={reach.layer}
    on.click={sitting.select(leaf)}
    on.focus={sitting.select(leaf)}
    on.keydown.enter={sitting.submit()}
  >
    <Writing label={@label}/>
    <Pressable reach={reach}/>
  </button>
}

view Writing(label: Label) {
  <span class="label" style.font-size="max(0.625rem, {percent_across(label.size)}cqw)">
    for at, line in label.lines key at { <span>{line}</span> }
  </span>
}

// The part of a leaf's button that's within its reach.
view Pressable(reach: Reach) {
  <span
    class="reach"
    style.top="max(0px, 50% - {percent_across(reach.up)}cqw)"
    style.right="max(0px, 50% - {percent_across(reach.right)}cqw)"
    style.bottom="max(0px, 50% - {percent_across(reach.down)}cqw)"
    style.left="max(0px, 50% - {percent_across(reach.left)}cqw)"
  ></span>
}

// A length in the sheet's units, as a percentage of its width. That's also its length in cqw,
// whichever way it runs.
fn percent_across(length: F64) -> F64 { length / sheet_width * 100.0 }

fn percent_down(length: F64) -> F64 { length / sheet_height * 100.0 }

fn look_of(board: Board, leaf: Int) -> Look {
  around = board.plan.seams_around(leaf)
  match board.marks[leaf] {
    :blank => :blank
    :ink(amount) => if amount.is_number() { :settled } else { :lettered }
    :pencil(_) if around.any(seam => board.is_unbalanced(seam)) => :clashing
    :pencil(_) if around.any(seam => board.is_clashing(seam)) => :doubtful
    :pencil(_) => :pencil
  }
}

table remark(look: Look) -> Str {
  :pencil   => ", in pencil"
  :doubtful => ", in doubt"
  :clashing => ", which doesn't balance"
  else      => ""
}
