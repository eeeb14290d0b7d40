// A job is a puzzle as the page presents it.
import ../puzzles/book { patterns }
import ../puzzles/grade { Grade }
import ../rules/game { Puzzle }

// Progress is saved under `key`.
pub data Job { key: Text, title: Text, grade: Grade, puzzle: Puzzle, story: Text = "" }

// The book's panels are numbered from 1.
pub fn book_job(number: Int) -> Job? {
  pattern = try patterns.get(number - 1)
  Job {
    key: "panel/{number}",
    title: pattern.title,
    grade: pattern.grade,
    puzzle: pattern.puzzle,
    story: pattern.story,
  }
}
