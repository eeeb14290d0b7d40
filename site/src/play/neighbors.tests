import ../puzzles/book { patterns }

test "the arrow keys lead from any leaf to every other" {
  plan = patterns[each(0..20)].puzzle.panel.plan
  for start in 0..plan.leaves.size {
    var reached: List<Int> = [start], done = 0
    while done < reached.size {
      for direction in Direction.all {
        if neighbor(plan, reached[done], direction) is some(next) and not reached.has(next) {
          reached.push(next)
        }
      }

      done += 1
    }

    expect reached.size == plan.leaves.size
  }
}
