// The game that's being played, and all that the player can do to it.
import extra/undo
import ./choosing
import ./night
import ./picture/replay { Replay }
import ./progress
import ./rules/cell { Spot }
import ./rules/game { Day, Game }
import ./rules/hints { Hint }
import ./rules/lens { Injection }
import ./rules/levels { Level }
import ./rules/mountain { Refusal }

// What would happen if the player injected where they're aiming.
pub type Forecast = allowed(Day) | refused(Injection, Refusal)

pub var level = choosing.first_level()
pub var current = @level.start
pub var aim: Spot? = none
pub var hint: Hint? = none

// True from when an arrow key or Hint sets the aim, until a pointer takes it back or a day begins.
pub var is_aim_held = false

// This is a position among the lenses that are left.
pub var chosen = 0

var history = undo.History<Game>.new()

// The goals and the result wait until the last boulder has stopped.
pub live shown = night.playing_out?.before else @current
pub live outcome = @shown.outcome()
pub live can_undo = @history.can_undo()
pub live can_move = @outcome == :playing and night.playing_out is none
pub live forecast = if @can_move { look_ahead() } else { none }

fn look_ahead() -> Forecast? {
  injection = Injection { lens: try @current.lenses.get(@chosen), at: try @aim }
  day = @current.play(injection) catch reason { return :refused(injection, reason) }
  :allowed(day)
}

pub fn aim_at(spot: Spot?) {
  @aim = spot
  @is_aim_held = false
}

// The aim goes back to the hint's mark, if there is one.
pub fn drop_aim() {
  @aim = if @hint is some(:winning_move(injection)) { injection.at } else { none }
}

// Moves the aim, and keeps it in the rock. The first nudge puts it in the mountain's middle.
pub fn nudge(across: Int, up: Int) {
  heights = @current.mountain.heights()
  wanted = @aim.map(from => Spot { column: from.column + across, row: from.row + up })
    else Spot { column: heights.size / 2, row: 0 }
  column = wanted.column.clamp(0, heights.size - 1)
  @aim = Spot { column, row: wanted.row.clamp(0, heights[column] - 1) }
  @is_aim_held = true
}

pub fn choose(position: Int) {
  if not @can_move or position >= @current.lenses.size { return }
  if @current.lenses[position] != @current.lenses[@chosen] { drop_lens_hint() }
  @chosen = position
}

pub fn choose_next() {
  if @can_move { choose((@chosen + 1) % @current.lenses.size) }
}

// An aim that stayed on the mark would preview the next lens there, as if that were its place. A
// dead end is one for every lens, so that hint stays.
fn drop_lens_hint() {
  if @hint is some(:winning_move(injection)) and @aim == injection.at { @aim = none }
  if @hint != :dead_end { @hint = none }
}

// A hint aims the chosen lens, and leaves the injecting to the player.
pub fn give_hint() {
  if not @can_move { return }
  known = if @current.days_gone == 0 { some(@level.opening) } else { none }
  @hint = hints.for_lens(@current, @current.lenses[@chosen], known)
  drop_aim()
  @is_aim_held = true
}

pub fn inject() {
  some(:allowed(day)) = @forecast else return
  before = copy @current
  @history.record(before)
  @current = day.game
  if day.game.outcome() == :won { progress.finish(@level.name) }
  begin_day()
  night.play_out(Replay { before, day })
}

pub fn undo_day() {
  if @history.undo(edit @current) { begin_day() }
}

pub fn open(take wanted: Level) {
  @level = wanted
  start_over()
}

pub fn start_over() {
  @current = @level.start
  @history.clear()
  begin_day()
}

fn begin_day() {
  night.stop()
  @chosen = 0
  @hint = none
  aim_at(none)
  choosing.go_on_playing()
}
