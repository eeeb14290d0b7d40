// The page's frame, and the screen that each address shows.
import calls { CallError }
import icons { Icon }
import router
import widgets/dialog
import ./play/job { FreshNumber, Job, book_source }
import ./play/progress
import ./puzzles/grade { Grade }
import ./views/drawing { Paints }
import ./views/gallery { Gallery }
import ./views/help { Help }
import ./views/workbench { Workbench }

view Frame(children: view()) {
  var shows_help = false

  // The dialog puts the focus back where it was. If that's out of the workbench's hearing, it goes
  // to the leaf that's picked, or else to the panel's title, since focusing a leaf would pick it.
  action close_help() {
    skip if running

    @shows_help = false
    await next_draw()
    if not Window.find(".workbench :focus", "id").is_empty() { return }
    Window.focus_match(".workbench h1", 0)
    Window.focus_match(".leaf[aria-current]", 0)
  }

  <Paints/>
  <header>
    <a class="wordmark" href="/"><img src="/icon.svg" alt=""/>"Squares of Gold Leaf"</a>
    <nav>
      // A click leaves the focus where the player was typing.
      <button
        class="ghost small"
        on.mousedown={event.prevent_default()}
        on.click={@shows_help = true}
      >
        <Icon name={icons.circle_question_mark}/>
        <span>"How to play"</span>
      </button>
      <a
        class="button ghost small"
        href="/book"
        aria-current={if router.segments() == ["book"] { "page" }}
      >
        <Icon name={icons.book_open}/>
        <span>"Pattern book"</span>
      </a>
    </nav>
  </header>
  children()
  if @shows_help { <Help on.close={close_help()}/> }
  <dialog.ConfirmDialog/>
}

// The panel is chosen once, so that it stays to be admired when it's finished.
view Home() at "/" in Frame {
  var source = progress.first_to_offer(:book(1))

  <Workbench job={Job.of(@source)}/>
}

view BookPanel(number: Int) at "/panel/{number}" in Frame {
  if book_source(number) is some(source) { <Workbench job={Job.of(source)}/> } else { <Missing/> }
}

view FreshPanel(grade: Grade, number: FreshNumber) at "/fresh/{grade}/{number}" in Frame {
  <Workbench job={Job.of(:fresh(grade, number))}/>
}

view Book() at "/book" in Frame { <Gallery/> }

view Elsewhere(_: CallError) at else in Frame { <Missing/> }

view Missing() {
  <main class="flow narrow">
    <title>"No such panel · Squares of Gold Leaf"</title>
    <h1>"There's no such panel"</h1>
    <p><a href="/book">"Choose one from the pattern book."</a></p>
  </main>
}
