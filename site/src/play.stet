// The game that's being played: its mountain, its days so far and the lens that's picked.
import extra/undo
import ./aiming
import ./choosing
import ./hint_button
import ./night
import ./picture/replay { Replay }
import ./progress
import ./rules/game { Day, Game }
import ./rules/levels { Level }

pub var level = choosing.first_level()
pub var current = @level.start

// This is a position among the lenses that are left.
pub var picked = 0

var history = undo.History<Game>.new()

// The goals and the result wait until the last boulder has stopped.
pub live shown = night.playing_out?.before else @current
pub live outcome = @shown.outcome()
pub live can_undo = @history.can_undo()
pub live can_move = @outcome == :playing and night.playing_out is none

pub fn pick(position: Int) {
  if not @can_move or position >= @current.lenses.size { return }
  if @current.lenses[position] != @current.lenses[@picked] { hint_button.change_shape() }
  @picked = position
}

pub fn pick_next() {
  if @can_move { pick((@picked + 1) % @current.lenses.size) }
}

// `day` has to follow from the current game.
pub fn spend(day: Day) {
  before = copy @current
  @history.record(before)
  @current = day.game
  if day.game.outcome() == :won { progress.finish(@level.name) }
  begin_day()
  night.play_out(Replay { before, day })
}

pub fn undo_day() {
  if @history.undo(edit @current) { begin_day() }
}

pub fn open(take wanted: Level) {
  @level = wanted
  start_over()
}

pub fn start_over() {
  @current = @level.start
  @history.clear()
  begin_day()
}

// Nothing is brought along from the day before.
fn begin_day() {
  @picked = 0
  night.stop()
  hint_button.begin_day()
  aiming.begin_day()
  choosing.go_on_playing()
}
