// What takes the keypad's place when a panel is finished.
import icons { Icon }
import ../play/job { Job }
import ../play/progress
import ../play/session { session }
import ../play/verdict { Score, measurements }
import ./tools { StartOver }

pub view Result(job: Job, sitting: session) {
  live score = Score.of(job, sitting.game, sitting.record.hints)

  (width, height) = measurements(sitting.game.board) else return

  <section class="result" aria-label="Result">
    <h2 tabindex="-1" autofocus>{@score.title()}</h2>
    <p class="measure">"{width} × {height}"</p>
    <p class="summary">{@score.summary()}</p>
    if not job.story.is_empty() { <p class="story">{job.story}</p> }
    <div class="row">
      <a class="button primary" href={progress.first_to_offer(job.source.next()).address()}>
        "Next panel"
        <Icon name={icons.arrow_right}/>
      </a>
      <StartOver sitting={sitting}/>
    </div>
  </section>
}
