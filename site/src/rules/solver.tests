import ./grading { letters_needed }
import ./panel { Panel }
import ./plan { indexes }
import ./samples { leaf_of, nine, settled_sides, twenty_one }

fn grade(panel: Panel, given: [Int]) -> Int {
  letters_needed(panel.plan, given.map(side => leaf_of(panel, side)))
}

test "Moroń's rectangle takes no letters from 7 and 1, but one from 1 alone or from 18 and 14" {
  expect grade(nine(), [7, 1]) == 0
  expect grade(nine(), [18, 14]) == 1
  expect grade(nine(), [1]) == 1
  expect grade(nine(), []) == 2
}

// A slow model of the grade, which plays every choice of leaves to name on a real board.
fn can_fill(take board: Board, letters: Int) -> Bool {
  while amount_to_carry(board) is some(:carry(leaf, _, amount)) {
    board.pencil_in(leaf, amount)
    board.ink_in()
  }

  if not board.marks.has(:blank) { return true }
  letters > 0 and indexes(board.marks.size).any(leaf => {
    if board.marks[leaf] != :blank { return false }
    var named = copy board
    named.name(leaf, board.free_letters()[0])
    can_fill(named, letters - 1)
  })
}

test "the grade is the fewest letters with which the board can be filled" {
  leaf = each(0..21)
  for panel in [nine(), twenty_one()] {
    givens = [leaf % panel.answer().size]
    needed = letters_needed(panel.plan, givens)
    expect can_fill(Board(panel, givens), needed)
    expect not can_fill(Board(panel, givens), needed - 1)
  }
}

test "the solver finds every side from any one" {
  leaf = each(0..21)
  panel = twenty_one()
  expect settled_sides(solved(Board(panel, [leaf]))) == panel.answer().map(side => some(side))
}

test "the solver gets out of a start that wasted every letter" {
  panel = twenty_one()
  var board = Board(panel, [leaf_of(panel, 2)])
  for at, side in [50, 37, 19, 42] { board.name(leaf_of(panel, side), Letter.all[at]) }
  expect next_step(board) is some(:take_back(_, :w))
  expect solved(board).is_finished()
}

test "the ways to name two leaves are just the pairs from which the board can be filled" {
  panel = nine()
  var pairs = List<List<Int>>()
  for first in 0..9 {
    for second in first + 1..9 { pairs.push([first, second]) }
  }

  expect ways_to_name(panel.plan, List.filled(9, false))
    == pairs.filter(pair => can_fill(Board(panel, pair), 0))
}
