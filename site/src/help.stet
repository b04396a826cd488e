// The rules in full, in a dialog.
import icons { Icon }
import widgets/dialog { Dialog }
import widgets/shortcuts
import ./keys

pub view Help() {
  var is_open = false

  <button class="ghost" on.click={@is_open = true}>
    <Icon name={icons.book_open}/>"How to play"
  </button>
  if @is_open {
    <Dialog class="help" aria-label="The rules" on.close={@is_open = false}>
      <header>
        <h2>"Bring the marmot home"</h2>
        <button class="primary" on.click={@is_open = false}>"Got it"</button>
      </header>
      <Rules/>
      <p>
        "Click the rock to inject. On a touch screen, drag to aim and press Inject. "
        "On a keyboard, aim and press Enter."
      </p>
      <shortcuts.Sheet commands={keys.commands}/>
    </Dialog>
  }
}

view Rules() {
  <dl class="rules">
    <dt>"Magma"</dt>
    <dd>
      "Inject one lens each day, in any order. It lifts everything above its floor, most of all "
      "in the middle. It needs rock above it, and can't touch a tunnel or enter pink granite."
    </dd>
    <dt>"Tunnels"</dt>
    <dd>
      "They join where cells share an edge, and never at a corner. They're lit as far as the "
      "marmot can walk. She has to reach her door, and her pup or her berries."
    </dd>
    <dt>"Boulders"</dt>
    <dd>
      "Each has to end at a flag. The lowest rolls first, always down the steepest step, and its "
      "arrow breaks a tie. It stops on level ground, and the next one can roll over it."
    </dd>
    <dt>"Springs"</dt>
    <dd>
      "Water fills its vein from the round source, and comes up where the ground above is "
      "lowest. In a tie it takes the place that's fewest columns from the source, and then the "
      "one on the left. It runs both ways until the ground rises, and has to reach the wilted "
      "gentians."
    </dd>
    <dt>"Meadow"</dt>
    <dd>"Keep boulders and water off the long grass by her door."</dd>
    <dt>"Forecast"</dt>
    <dd>
      "While you aim, the line under the picture says whether any tunnels or veins would join or "
      "shear, how many boulders would roll, and what would happen to the spring, the gentians and "
      "the meadow."
    </dd>
    <dt>"Hint"</dt>
    <dd>
      "Hint goes by the lens that you've picked, and marks where it should go today. If that lens "
      "has no good place today, it names one that has. Asking costs no day."
    </dd>
    <dt>"Wild mountains"</dt>
    <dd>
      "Beyond the twelve, the page makes mountains of its own. Gentle ones have one day, Steep two "
      "and Sheer three. Each can be won, and needs all of its days. Choose a grade for its lowest "
      "unfinished mountain, and then type any number from 1 to 999 for another. A grade and a "
      "number always give the same mountain, so Copy link lets a friend try yours."
    </dd>
  </dl>
}
