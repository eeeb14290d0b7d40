// Where an arrow key leads from a leaf.
import ../rules/box { Box, flip_all }
import ../rules/plan { Plan }

pub type Direction = up | down | left | right

// Of the leaves that touch that edge, this is the leftmost or the highest. Every leaf shares its
// top left corner with one that it's reached from in this way, so none is out of reach.
pub fn neighbor(plan: Plan, leaf: Int, direction: Direction) -> Int? {
  leaves = if direction is :left | :right { flip_all(plan.leaves) } else { plan.leaves }
  touching = leaves.filter(other => {
    if direction is :up | :left {
      other.rests_on(leaves[leaf])
    } else {
      leaves[leaf].rests_on(other)
    }
  })

  try leaves.find(try touching.min_by(other => other.left))
}
