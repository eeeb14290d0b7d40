// The pattern book: twenty panels, from the easiest to the hardest.
import ../rules/game { Puzzle }
import ../rules/grading { letters_needed }
import ../rules/panel { Panel }
import ../rules/plan { indexes }
import ./grade { Grade }

// A story may mention sizes, so it's only told once the panel is finished.
pub data Pattern { title: Text, grade: Grade, puzzle: Puzzle, story: Text }

// Saved games go by a pattern's position, so new ones belong at the end.
pub const patterns: List<Pattern> = [
  pattern("The Snuffbox", 33, "18 15 7* 8* 14 4 10 1 9", story: moron_first),
  pattern("The Inkstand", 65, "23* 17* 25 6 11 24 5 3 22 19", story: moron_second),
  pattern("The Tea Caddy", 111, "44 26* 41* 11 15 7 4 3 57 54"),
  pattern("The Book Cover", 112, "51 36 25 11 14 24 20* 3 17* 42 9 37 33"),
  pattern("The Shop Sign", 106, "28 36 42 20 8 12 17 15 9 33 27* 5 24 22*"),
  pattern("The Icon", 69, "33 36 28 5 2 9* 25 7 16"),
  pattern("The Clock Face", 57, "25 17 15 2* 13 8 11 30 3 27"),
  pattern("The Harpsichord Lid", 115, "55 60 39 16 11 15 34 23 4* 19"),
  pattern("The Mirror Back", 98, "50 48 7 19 22 45 5 12 28 3* 25"),
  pattern("The Fire Screen", 109, "25 24 21 39 3 18 7 20 19 6* 13 57 52"),
  pattern("The Reliquary", 97, "40 26 31 14 12* 7 24 2 17 56 41"),
  pattern("The Carriage Door", 120, "43 30 47 13 17 48 8* 4 16 44 12 28"),
  pattern("The Jigsaw", 112, "33 24 19 36 5* 14 9 20 42 11 3 39 31", story: brooks),
  pattern("The Folding Screen", 103, "33 20 27 23 13 7 4* 19 6 17 15 41 11 2 32 30"),
  pattern("The Barge Stern", 136, "55 43 38 5 33 25 23 42 13 11 12 29 9* 7 26 20 19"),
  pattern("The Throne Back", 161, "68 46 47 30 16 15 32 14 17 60 8* 52 49"),
  pattern("The Organ Case", 173, "65 48 60 17 31 19 15 26 58 24* 4 11 10 44 37 34"),
  pattern("The Temple Gate", 112, "49 33 30 3 27 16 9 11 7 2 13 46 18 8* 10 38 28"),
  pattern("The Altarpiece", 104, "44 26 34 18 8 13 29 31 28 3 16 9 36 10 27 24 7* 17"),
  pattern(
    "The Masterpiece",
    112,
    "50 35 27 8 19 15 17 11 6 24 29 25 9* 2 7 18 16 42 4 37 33",
    story: duijvestijn,
  ),
]

const moron_first =
  "Zbigniew Moroń published this rectangle in 1925. None can be cut into fewer unequal squares."

const moron_second = "This is the other rectangle in Moroń's paper of 1925."
const brooks = "Leonard Brooks cut this one into a jigsaw. His mother put it together another way, and so gave four Cambridge students their clue to squaring the square."
const duijvestijn = "The panel is a square itself. Adrianus Duijvestijn found it by computer in 1978, and no square can be cut into fewer unequal ones."

// The code has the sides in the order that `Panel.lay` takes, with a star after each that's given.
// The grade is worked out from those.
fn pattern(title: Str, width: Int, code: Str, story: Str = "") -> Pattern {
  words = code.words().list()
  sides = words.map(word => word.replace("*", "").to_int() else panic("a side is a number"))
  panel = Panel.lay(width, sides) else panic("these squares don't make a panel")
  givens = indexes(sides.size).filter(leaf => words.has("{panel.answer()[leaf]}*"))
  letters = letters_needed(panel.plan, givens)
  grade = Grade.all.first_where(grade => grade.letters == letters) else panic("it's too hard")
  Pattern { title, grade, puzzle: Puzzle { panel, givens }, story }
}
