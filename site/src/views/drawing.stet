// The picture of a panel: gold for the leaves that are settled, and pencil for the seams.
import ../rules/game { Settled }
import ../rules/plan { Plan }
import ../sketch/canvas { Rect, pencil_path, rect_of }
import ../sketch/layout { Layout }

// No two sheets of gold catch the light in quite the same way.
const tones = 6

// This goes inside an <svg> that's the size of the sheet.
pub view Drawing(plan: Plan, layout: Layout, gilded: [Settled], looseness: F64) {
  for it in gilded key it.leaf {
    <GoldLeaf leaf={it.leaf} rect={rect_of(layout, plan.leaves[it.leaf])}/>
  }
  <path class="seams faint" d={pencil_path(plan, layout, looseness, 1)}/>
  <path class="seams" d={pencil_path(plan, layout, looseness, 0)}/>
}

view GoldLeaf(leaf: Int, rect: Rect) {
  <g class="gold">
    <Block rect={rect} class="metal" fill="url(#gold-{leaf % tones})"/>
    <Block rect={rect} class="creases" fill="url(#creases)"/>
  </g>
}

pub view Block(rect: Rect, ...rect) {
  <rect x={rect.x} y={rect.y} width={rect.width} height={rect.height} .../>
}

// The paints that every drawing on the page shares.
pub view Paints() {
  <svg class="paints" aria-hidden="true">
    <defs>
      for tone in 0..tones {
        hue = 40 + tone * 5 % 7
        <linearGradient id="gold-{tone}" gradientTransform="rotate({20 + tone * 67} 0.5 0.5)">
          <stop offset="0" stop-color="hsl({hue - 3} 68% {44 + tone % 3 * 3}%)"/>
          <stop offset="0.42" stop-color="hsl({hue + 2} 82% {62 + tone % 2 * 4}%)"/>
          <stop offset="0.62" stop-color="hsl({hue + 5} 90% {72 + tone % 3 * 2}%)"/>
          <stop offset="1" stop-color="hsl({hue} 72% 53%)"/>
        </linearGradient>
      }
      <pattern id="creases" width="500" height="500" patternUnits="userSpaceOnUse">
        <image href="/creases.svg" width="500" height="500"/>
      </pattern>
    </defs>
  </svg>
}
