// Panels that several files' tests share.
import ./board { Board }
import ./panel { Panel }
import ./plan { indexes }

// Moroń's rectangle, 33 wide and 32 high:
//
//     +---------+-------+
//     |   18    |  15   |
//     |         +---+---+
//     +------+--+ 7 | 8 |
//     |      | 4|   |   |
//     |  14  +--+-+1+---+
//     |      | 10 |  9  |
//     +------+----+-----+
pub const nine_sides: List<Int> = [18, 15, 7, 8, 14, 4, 10, 1, 9]

pub fn nine() -> Panel {
  Panel.lay(33, nine_sides) else panic("Moroń's rectangle is a panel")
}

// Duijvestijn's square, which is 112 wide.
pub const twenty_one_sides: List<Int> = [
  50, 35, 27, 8, 19, 15, 17, 11, 6, 24, 29, 25, 9, 2, 7, 18, 16, 42, 4, 37, 33,
]

pub fn twenty_one() -> Panel {
  Panel.lay(112, twenty_one_sides) else panic("Duijvestijn's square is a panel")
}

// Tests name a leaf by its side, since no two are alike.
pub fn leaf_of(panel: Panel, side: Int) -> Int {
  panel.answer().find(side) else panic("no leaf has that side")
}

pub fn settled_sides(board: Board) -> List<Int?> {
  indexes(board.marks.size).map(leaf => board.settled(leaf))
}
