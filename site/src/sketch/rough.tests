import ../puzzles/assortment { book_and_fresh }

test "the rough sketch shows which leaves meet, and draws each as a roomy rectangle and no square" {
  set_time_limit(120s)
  for puzzle in book_and_fresh(200) {
    plan = puzzle.panel.plan
    layout = rough_layout(plan)
    boxes = plan.leaves.map(leaf => layout.place(leaf))
    expect Plan.of(boxes) == plan
    for box in boxes {
      (short, long) = (min(box.width(), box.height()), max(box.width(), box.height()))
      expect long * 100 >= short * 110
      expect short * 100 >= layout.width() * 6
    }
  }
}
