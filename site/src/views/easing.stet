// Lays the gold one leaf at a time, and eases the sketch into each new shape.
import ../rules/game { Settled }
import ../rules/plan { Plan }
import ../sketch/layout { Layout }
import ../sketch/rough { rough_layout }
import ../sketch/square_up { squared_up }
import ../sketch/straighten { straightened }

const glide_ms = 700.0

// The pencil lines are freehand at a looseness of 1, and ruled at 0.
pub data Shape { layout: Layout, looseness: F64 }

pub fn shape_of(plan: Plan, rough: Layout, settled: [Settled], given: Size) -> Shape {
  looseness = F64(plan.leaves.size - settled.size) / F64(plan.leaves.size - given)
  Shape { layout: straightened(plan, rough, settled, given), looseness }
}

pub helper easing(plan: Plan, settled: [Settled], given: Size, is_squared: Bool) {
  var laid: Size = settled.size
  pub live gilded: List<Settled> = settled[..min(@laid, settled.size)]
  live rough = rough_layout(plan)
  live sketch = shape_of(plan, @rough, @gilded, given)

  live target = if is_squared {
    Shape { ..@sketch, layout: squared_up(plan, @sketch.layout, @gilded) }
  } else {
    @sketch
  }

  pub var shape = @target

  // Solving a letter can settle a dozen leaves at once, which is better seen one by one.
  task lay_gold {
    restart on settled.size

    while @laid + 1 < settled.size and not prefers_stillness() {
      @laid += 1
      await sleep(110ms)
    }

    @laid = settled.size
  }

  task glide {
    restart on @target

    from = copy @shape
    if from != @target and not prefers_stillness() {
      start = await Window.next_frame()
      loop {
        elapsed = (await Window.next_frame() - start) / glide_ms
        if elapsed >= 1.0 { break }
        @shape = between(from, @target, 1.0 - (1.0 - elapsed).pow(3.0))
      }
    }

    @shape = @target
  }
}

fn between(from: Shape, to: Shape, share: F64) -> Shape {
  Shape {
    layout: from.layout.toward(to.layout, share),
    looseness: from.looseness + (to.looseness - from.looseness) * share,
  }
}

fn prefers_stillness() -> Bool { Window.matches_media("(prefers-reduced-motion: reduce)") }
