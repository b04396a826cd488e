// The card that appears when a game has ended.
import page
import ./canvas
import ./choosing
import ./play
import ./progress
import ./rules/wild/grades
import ./scrolling
import ./words

pub view Result() {
  match play.outcome {
    :playing => {}
    :won => {
      <div class="result won" role="alert" on.mount={await come_into_view()}>
        <div>
          <h2>"The marmot is home"</h2>
          <p>"It took {play.current.days_gone.with_noun("day", "days")} of swelling."</p>
        </div>
        <Onward/>
      </div>
    }
    :lost(mishap) => {
      <div class="result" role="alert" on.mount={await come_into_view()}>
        <h2>{words.mishap(mishap)}</h2>
        <button class="primary" autofocus on.click={play.undo_day()}>"Take it back"</button>
      </div>
    }
  }
}

// The picture comes too, as far as it fits, since it shows how the game ended.
fn come_into_view() {
  await next_draw()
  scrolling.show([canvas.box(), page.rect(".result")])
}

// Where the player can go after a win.
view Onward() {
  if play.level.wild is some(wild) {
    if grades.next_unfinished(wild.grade, wild.number, progress.finished) is some(next) {
      <button class="primary" autofocus on.click={choosing.open_wild(next)}>"Next mountain"</button>
    } else {
      <p>"You've finished every {wild.grade.title} mountain!"</p>
    }
  } else if choosing.next_level is some(next) {
    <button class="primary" autofocus on.click={play.open(next)}>"Next mountain"</button>
  } else {
    <div class="beyond">
      <p>"You've finished all twelve!"</p>
      if grades.next_unfinished(:gentle, 0, progress.finished) is some(next) {
        <button class="primary" autofocus on.click={choosing.open_wild(next)}>
          "Play {next.name()}"
        </button>
      }
    </div>
  }
}
