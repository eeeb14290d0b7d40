// A job is a puzzle as the page presents it.
import ../puzzles/book { Pattern, patterns }
import ../puzzles/fresh { fresh_puzzle }
import ../puzzles/grade { Grade }
import ../rules/game { Puzzle }

pub type FreshNumber = Int where 1 <= it <= 999_999

// The book's panels are numbered from 1, and so are the fresh ones of each grade.
pub type Source = book(Int) | fresh(Grade, FreshNumber)

pub data Job { source: Source, title: Text, grade: Grade, puzzle: Puzzle, story: Text = "" }

pub fn Job.of(source: Source) -> Job {
  match source {
    :book(number) => {
      Pattern { title, grade, puzzle, story } = patterns[number - 1]
      Job { source, title, grade, puzzle, story }
    }
    :fresh(grade, number) => {
      Job { source, title: "Commission No. {number}", grade, puzzle: fresh_puzzle(grade, number) }
    }
  }
}

pub fn book_source(number: Int) -> Source? {
  if 1 <= number <= patterns.size { :book(number) } else { none }
}

// Progress is saved under this key.
pub fn Source.key(self) -> Text {
  match self {
    :book(number) => "panel/{number}"
    :fresh(grade, number) => "fresh/{grade.name}/{number}"
  }
}

pub fn Source.address(self) -> Href {
  match self {
    :book(number) => "/panel/{number}"
    :fresh(grade, number) => "/fresh/{grade.name}/{number}"
  }
}

// The book leads on to fresh panels, which go on for as long as anyone could want.
pub fn Source.next(self) -> Source {
  match self {
    :book(number) => book_source(number + 1) else :fresh(:master, 1)
    :fresh(grade, number) => :fresh(grade, FreshNumber.of(number + 1) else 1)
  }
}
