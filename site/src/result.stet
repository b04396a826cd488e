// The card that appears when a game has ended.
import ./play
import ./words

pub view Result() {
  match play.outcome {
    :playing => {}
    :won => {
      <div class="result won" role="alert">
        <div>
          <h2>"The marmot is home"</h2>
          <p>"It took {play.current.days_gone.with_noun("day", "days")} of swelling."</p>
        </div>
        if play.next_level is some(next) {
          <button class="primary" autofocus on.click={play.open(next)}>"Next mountain"</button>
        } else {
          <p>"You've finished every mountain!"</p>
        }
      </div>
    }
    :lost(mishap) => {
      <div class="result" role="alert">
        <h2>{words.mishap(mishap)}</h2>
        <button class="primary" autofocus on.click={play.undo_day()}>"Take it back"</button>
      </div>
    }
  }
}
