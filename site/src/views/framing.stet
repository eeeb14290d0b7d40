// The frame that closes round a finished panel, and the light that passes over it.
import ../sketch/canvas { Rect }
import ./drawing { Block }

pub view Framing(panel: Rect) {
  <g class="framing">
    <Block class="molding" rect={grown(panel, 14.0)}/>
    <Block class="bead" rect={grown(panel, 21.0)}/>
    <svg
      x={panel.x}
      y={panel.y}
      width={panel.width}
      height={panel.height}
      viewBox="0 0 1 1"
      preserveAspectRatio="none"
    >
      <linearGradient id="gleam">
        <stop offset="0" stop-color="white" stop-opacity="0"/>
        <stop offset="0.5" stop-color="#fffbe6" stop-opacity="0.6"/>
        <stop offset="1" stop-color="white" stop-opacity="0"/>
      </linearGradient>
      <rect class="gleam" x="-0.5" width="0.45" height="1" fill="url(#gleam)"/>
    </svg>
  </g>
}

fn grown(rect: Rect, by: F64) -> Rect {
  Rect {
    x: rect.x - by,
    y: rect.y - by,
    width: rect.width + 2.0 * by,
    height: rect.height + 2.0 * by,
  }
}
