import ../puzzles/book { patterns }
import ../puzzles/fresh { fresh_puzzle }
import ../puzzles/grade { Grade }
import ../rules/plan { indexes }

fn plans() -> List<Plan> {
  fresh = indexes(200).map(seed => fresh_puzzle(Grade.all[seed % 4], seed).panel.plan)
  patterns.map(it => it.puzzle.panel.plan) + fresh
}

test "the rough sketch shows which leaves meet, and draws each as a roomy rectangle and no square" {
  set_time_limit(120s)
  for plan in plans() {
    layout = rough_layout(plan)
    boxes = plan.leaves.map(leaf => layout.place(leaf))
    expect Plan.of(boxes) == plan
    for box in boxes {
      (short, long) = (min(box.width(), box.height()), max(box.width(), box.height()))
      expect long * 100 >= short * 110
      expect short * 100 >= layout.width() * 6
    }
  }
}
