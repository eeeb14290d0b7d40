// The pattern book, in which each panel is pictured as far as the player has got with it.
import icons { Icon }
import ../play/job { Job, Source }
import ../play/progress
import ../play/verdict { Score }
import ../puzzles/book { patterns }
import ../puzzles/grade { Grade, letters_in_words }
import ../sketch/canvas { sheet_height, sheet_width }
import ../sketch/rough { rough_layout }
import ./drawing { Drawing }
import ./easing { shape_of }

pub view Gallery() {
  <main class="gallery">
    <title>"Pattern book · Squares of Gold Leaf"</title>
    <h1>"The pattern book"</h1>
    <p class="muted">
      "Panels are graded by the fewest letters with which they can be solved, one seam at a time."
    </p>
    for grade in Grade.all {
      <section>
        <h2>"{grade.title} " <small>{letters_in_words(grade.letters)}</small></h2>
        <ul>
          for at, pattern in patterns if pattern.grade == grade key at {
            <li><Card job={Job.of(:book(at + 1))}/></li>
          }
          <li><FreshCard grade={grade}/></li>
        </ul>
      </section>
    }
  </main>
}

view Card(job: Job) {
  live record = progress.record_of(job.source)
  live game = progress.game_of(job)
  live plan = @game.board.plan
  live shape = shape_of(@plan, rough_layout(@plan), @game.settled, job.puzzle.givens.size)

  <a class="pattern" class.finished={@game.board.is_finished()} href={job.source.address()}>
    <svg class="picture" viewBox="0 0 {sheet_width} {sheet_height}" aria-hidden="true">
      <Drawing
        plan={@plan}
        layout={@shape.layout}
        gilded={@game.settled}
        looseness={@shape.looseness}
      />
    </svg>
    <strong>{job.title}</strong>
    <small>
      if @game.board.is_finished() {
        {Score.of(job, @game, @record.hints).title()}
      } else if @record.moves.is_empty() {
        "{@plan.leaves.size} leaves"
      } else {
        "{@game.settled.size} of {@plan.leaves.size} gilded"
      }
    </small>
  </a>
}

view FreshCard(grade: Grade) {
  live source: Source = progress.first_to_offer(:fresh(grade, 1))

  <a class="pattern fresh" href={@source.address()}>
    <span class="picture"><Icon name={icons.scroll_text}/></span>
    <strong>"A commission"</strong>
    <small>
      if progress.record_of(@source).moves.is_empty() {
        "Newly drawn, without end"
      } else {
        "Under way"
      }
    </small>
  </a>
}
