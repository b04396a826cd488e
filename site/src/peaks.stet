// The row of twelve mountains to choose from. None is locked.
import icons { Icon }
import ./play
import ./progress
import ./rules/levels

pub view Peaks() {
  <nav aria-label="Mountains">
    for index, level in levels.all key index {
      is_finished = progress.is_finished(level.name)
      <button
        class="plain peak"
        class.finished={is_finished}
        aria-label={
          if is_finished {
            "{index + 1}. {level.name}, finished"
          } else {
            "{index + 1}. {level.name}"
          }
        }
        aria-pressed={level.name == play.level.name}
        data-tip={level.name}
        on.click={if level.name != play.level.name { play.open(level) }}
      >
        if is_finished { <span class="tick"><Icon name={icons.check}/></span> }
        "{index + 1}"
      </button>
    }
  </nav>
}
