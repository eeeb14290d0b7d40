import ./notation { parse }
import ./samples { leaf_of, nine, settled_sides }

// Moroń's rectangle, with these sides given.
fn start(given: [Int]) -> Board { Board(nine(), given.map(side => leaf_of(nine(), side))) }

fn Board.try_on(edit self, side: Int, entry: Str) {
  @pencil_in(leaf_of(nine(), side), parse(entry))
  @ink_in()
}

fn Board.mark_on(self, side: Int) -> Mark { @marks[leaf_of(nine(), side)] }

fn Board.clash_count(self) -> Int { indexes(@plan.seams.size).count(seam => @is_clashing(seam)) }

test "a number that a seam forces goes into ink" {
  var board = start([18, 14])
  board.try_on(4, "4")
  expect board.settled(leaf_of(nine(), 4)) == 4 and board.clash_count() == 0
}

test "a wrong number stays in pencil, and its seam clashes" {
  var board = start([18, 14])
  board.try_on(4, "5")
  expect board.mark_on(4) == :pencil(parse("5")) and board.clash_count() == 1
  board.rub_out(leaf_of(nine(), 4))
  expect board.clash_count() == 0
}

test "a lucky guess stays in pencil until the seams reach it" {
  var board = start([18, 14])
  board.try_on(10, "10")
  expect board.mark_on(10) == :pencil(parse("10"))
  board.try_on(4, "4")
  expect board.settled(leaf_of(nine(), 10)) == 10
}

// With 1 given and 7 named x, this carries x round until the seam under 18 and 4 closes.
fn carried() -> Board {
  var board = start([1])
  board.name(leaf_of(nine(), 7), :x)
  for (side, entry) in [
    (8, "x+1"), (9, "x+2"), (10, "x+3"), (15, "2x+1"), (4, "4"), (14, "x+7"), (18, "x+11"),
  ] {
    board.try_on(side, entry)
    expect board.mark_on(side) == :ink(parse(entry))
  }

  board
}

test "a letter is carried along the seams, and its value settles every leaf" {
  var board = carried()
  expect not board.is_finished() and board.free_letters() == [Letter.y, :z, :w]
  expect not board.substitute(:x, parse("6"))
  expect board.substitute(:x, parse("7"))
  expect settled_sides(board) == nine().answer().map(side => some(side))
  expect board.is_finished() and board.is_free(:x)
}

test "a letter can't be given its true value before the seams have fixed it" {
  var board = start([1])
  board.name(leaf_of(nine(), 7), :x)
  board.try_on(8, "x+1")
  expect not board.substitute(:x, parse("7"))
}
