// Beside the mountain: its story, its goals, the lenses that are left and the buttons.
import icons { Icon }
import ./choosing
import ./help { Help }
import ./hint_button
import ./play
import ./progress
import ./rules/game { Tally }
import ./rules/lens { Lens }
import ./wilds { WildTools }

pub view Story() {
  is_wild = play.level.wild is not none

  <div class="story">
    <hgroup class.mistyped={is_wild and choosing.is_no_such_mountain}>
      <h2>{play.level.name}</h2>
      if is_wild and progress.is_finished(play.level.name) {
        <p class="badge success"><Icon name={icons.check}/>"Finished"</p>
      }
      <p class="advice">{play.level.advice}</p>
      if choosing.is_no_such_mountain {
        <p class="missing" role="alert">"There's no such mountain."</p>
      }
    </hgroup>
    if play.level.wild is some(wild) { <WildTools wild={wild}/> }
  </div>
}

pub view Panel() {
  <aside>
    <Lenses/>
    <div>
      <h3>"The marmot needs"</h3>
      <ul class="goals">
        <Goal label="Tunnels joined" tally={play.shown.rooms_joined()}/>
        <Goal label="Boulders in flagged hollows" tally={play.shown.boulders_safe()}/>
        <Goal label="Gentians watered" tally={play.shown.flowers_watered()}/>
        <Meadow/>
      </ul>
    </div>
    <div class="tools">
      <button disabled={not play.can_undo} on.click={play.undo_day()}>
        <Icon name={icons.undo_2}/>"Undo"
      </button>
      <button disabled={not play.can_undo} on.click={play.start_over()}>
        <Icon name={icons.rotate_ccw}/>"Restart"
      </button>
      <button disabled={not play.can_move} on.click={hint_button.press()}>
        <Icon name={icons.lightbulb}/>"Hint"
      </button>
    </div>
    <div class="how-to-play"><Help/></div>
  </aside>
}

view Goal(label: Str, tally: Tally) {
  if tally.total == 0 { return }
  <li class.met={tally.is_complete()}>
    if tally.is_complete() {
      <Icon name={icons.circle_check}/>
    } else {
      <Icon name={icons.circle_dashed}/>
    }
    <span>"{label} "</span>
    <b>"{tally.done}/{tally.total}"</b>
  </li>
}

view Meadow() {
  is_harmed = play.outcome == :lost(:crushed) or play.outcome == :lost(:flooded)

  <li class.met={not is_harmed} class.harmed={is_harmed}>
    <Icon name={icons.flower_2}/>
    if is_harmed { "Meadow ruined" } else { "Meadow unharmed" }
  </li>
}

view Lenses() {
  <div>
    <h3 class="days">"{play.current.lenses.size.with_noun("day", "days")} of swelling left"</h3>
    <div class="lenses">
      for position, lens in play.current.lenses key position {
        <button
          class="plain lens"
          aria-pressed={position == play.picked}
          disabled={not play.can_move}
          on.click={play.pick(position)}
        >
          <LensShape lens={lens}/>
          <b>"{lens.title} "</b>
          <small>"{lens.cells} cells"</small>
        </button>
      }
      for day in 1..=play.current.days_gone { <div class="lens spent">"Day {day} spent"</div> }
    </div>
  </div>
}

view LensShape(lens: Lens) {
  <svg viewBox="0 0 50 30" aria-hidden="true">
    for offset in -lens.radius..=lens.radius {
      for row in 0..lens.thickness(offset) {
        <rect x={20 + 10 * offset} y={20 - 10 * row} width="9" height="9" rx="1.5"/>
      }
    }
  </svg>
}
