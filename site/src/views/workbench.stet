// The screen on which a panel is solved.
import browser
import ../play/job { Job }
import ../play/keys { keyboard }
import ../play/session { session }
import ../puzzles/grade { letters_in_words }
import ./entry { Entry }
import ./help { Primer }
import ./result { Result }
import ./sheet { Sheet }
import ./tools { SquareUp, Tools }
import ./working { Equations, Seams, Unbroken }

pub view Workbench(job: Job) {
  live sitting = session(job)
  live keys = keyboard(@sitting)

  <main class="workbench" on.keydown={@keys.press(event)} on.mount={@keys.hear_characters(element)}>
    <title>"{job.title} · Squares of Gold Leaf"</title>
    <hgroup>
      <h1 tabindex="-1">{job.title}</h1>
      <p>
        <span>"{job.grade.title} · takes {letters_in_words(job.grade.letters)}"</span>
        <span class="tally">
          "{@sitting.game.settled.size} of {@sitting.game.board.plan.leaves.size} gilded"
        </span>
      </p>
    </hgroup>
    <div class="easel"><Sheet sitting={@sitting} given={job.puzzle.givens.size}/></div>
    <div class="desk">
      if @sitting.is_finished {
        <Result job={job} sitting={@sitting}/>
      } else {
        <Desk sitting={@sitting} keys={@keys}/>
      }
    </div>
  </main>
}

view Desk(sitting: session, keys: keyboard) {
  <SquareUp sitting={sitting}/>
  <p class="notice" role="status" data-tone={sitting.message.tone}>
    <span><Unbroken text={sitting.message.text}/></span>
  </p>
  <Entry sitting={sitting}/>
  <Tools sitting={sitting}/>
  <Equations sitting={sitting} keys={keys}/>
  if sitting.selected is some(leaf) { <Seams sitting={sitting} leaf={leaf}/> } else { <Primer/> }
}
