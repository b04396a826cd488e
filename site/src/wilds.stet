// The controls for choosing a wild mountain, and for sharing it.
import icons { Icon }
import widgets/toasts
import ./address
import ./choosing
import ./play
import ./progress
import ./rules/wild/grades { Grade, Wild, last_number }

pub view Grades() {
  <nav class="grades" aria-label="Wild mountains">
    for grade in Grade.all {
      count = progress.finished_in(grade)
      <button
        class="plain grade"
        aria-pressed={play.level.wild?.grade == grade}
        data-tip="Wild mountains of {grade.days.with_noun("day", "days")}"
        on.click={choosing.open_grade(grade)}
      >
        <b>"{grade.title} "</b>
        <small>"{count} finished"</small>
      </button>
    }
  </nav>
}

pub view WildTools(wild: Wild) {
  var typed = ""

  task clear_field {
    restart on play.level.name

    @typed = ""
  }

  // This waits for the whole number, since the way to 1000 leads past three real mountains.
  fn open_typed() {
    if @typed.is_blank() { return }
    wanted = grades.numbered(wild.grade, @typed.trim())
    if wanted is not none { @typed = "" }
    choosing.open_wild(wanted)
  }

  // On some phones, a tap on a button leaves the focus in the field, so its number isn't taken yet.
  action copy_link() {
    overlap if running

    open_typed()
    shown = play.level.wild else return
    if await Clipboard.write(address.link(shown)) {
      toasts.show("The link to {shown.name()} is copied.", kind: :success)
    } else {
      toasts.show("The link couldn't be copied. It's in the address bar.", kind: :error)
    }
  }

  <form on.submit={open_typed()}>
    <input
      aria-label="{wild.grade.title} mountain number"
      placeholder="1 to {last_number}"
      inputmode="numeric"
      enterkeyhint="go"
      autocomplete="off"
      value={edit @typed}
      on.change={open_typed()}
    />
    <button>"Go"</button>
    <button type="button" on.click={copy_link()}><Icon name={icons.link}/>"Copy link"</button>
  </form>
}
