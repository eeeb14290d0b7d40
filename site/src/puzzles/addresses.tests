// An address may have been shared, and a saved move names its leaf by number. So an address has to
// go on meaning the same panel, with the same givens, and with its leaves in the same order. If one
// of these tests fails, undo the change or give the new panels addresses of their own.
import codec
import sha256 { sha256 }
import ../play/job { FreshNumber, Job, Source }
import ../rules/plan { indexes }
import ./grade { Grade }

// The sides in the order of the leaves' numbers, with a star after each that's given.
fn sides_at(source: Source) -> Text {
  puzzle = Job.of(source).puzzle
  indexes(puzzle.panel.answer().size)
    .map(leaf => "{puzzle.panel.answer()[leaf]}{if puzzle.givens.has(leaf) { "*" } else { "" }}")
    .join(" ")
}

// This also covers where each leaf lies, and the key that its game is saved under.
fn fingerprint(sources: [Source]) -> Text {
  var text = ""
  for source in sources {
    text.add("\n{source.key()}: {sides_at(source)}")
    for leaf in Job.of(source).puzzle.panel.plan.leaves {
      text.add(", {leaf.left} {leaf.top} {leaf.right} {leaf.bottom}")
    }
  }

  codec.hex(sha256(text)[..8])
}

fn first_hundred(grade: Grade) -> List<Source> {
  List.filled_by(100, at => Source.fresh(grade, FreshNumber(at + 1)))
}

test sides_at {
  :book(1)                     => "18 15 7* 8* 14 4 10 1 9"
  :fresh(:apprentice, 1)       => "36 33 19 24 14* 5* 9 20 3 42 11 39 31"
  :fresh(:apprentice, 2)       => "61 37 31 56 6* 25 24 19* 5 95 90"
  :fresh(:apprentice, 999_999) => "57 40 65 17 10 13 7* 3* 4 12 85 77"
  :fresh(:journeyman, 1)       => "99 78 21 57 77 43 16 41 34 9 25*"
  :fresh(:journeyman, 2)       => "120 73 143 30* 43 17 13 56 137 29 114 85"
  :fresh(:journeyman, 999_999) => "22 19 24 3 11 5 25 6* 23 17"
  :fresh(:gilder, 1)           => "56 25 29 51 14 11 7* 22 3 15 17 5 83 78"
  :fresh(:gilder, 2)           => "60 34 42 57 26 8* 35 15 69 17 72 52"
  :fresh(:gilder, 999_999)     => "55 35 50 43 20 15 7 36 5 38 29* 80 9 56 47"
  :fresh(:master, 1)           => "115 50 49 81 17 32 34 16 18 15 128 52 94 21* 73"
  :fresh(:master, 2)           => "100 80 123 37 43 58 25 17 8 46 33 40* 126 91 86"
  :fresh(:master, 999_999)     => "95 130 104 60 35 56 48 25 110 30* 14 34 85 80 6 20 54"
}

test "the first hundred fresh panels of each grade are as they always were" {
  expect fingerprint(first_hundred(:apprentice)) == "c5fa68447b6ce491"
  expect fingerprint(first_hundred(:journeyman)) == "5e27e3db2c31b9cf"
  expect fingerprint(first_hundred(:gilder)) == "5673377cdd9c0606"
  expect fingerprint(first_hundred(:master)) == "f7e2bbeff1d78dc5"
}

test "the twenty panels that the book began with are as they always were" {
  expect fingerprint(List.filled_by(20, at => Source.book(at + 1))) == "ae775610d4dddc72"
}
