// Which mountain to open, at the start of a visit, after a win, or when the player asks for one.
import router
import ./address
import ./play
import ./progress
import ./rules/levels { Level }
import ./rules/wild/grades { Grade, Wild }
import ./rules/wild/maker

// True from when the player asks for a mountain that doesn't exist, until they go on playing.
pub var is_no_such_mountain = address.is_broken()

pub live next_level =
  first_unfinished(levels.all.find_where(it => it.name == play.level.name) else 0)

task keep_address {
  restart on play.level.wild, router.url

  address.show(play.level.wild)
}

pub fn first_level() -> Level {
  if address.wild() is some(wild) { return maker.level(wild) }
  first_unfinished(0) else levels.all[0]
}

// The search wraps round, to find any mountain that was skipped.
fn first_unfinished(from: Int) -> Level? {
  (levels.all[from..] + levels.all[..from]).first_where(it => not progress.is_finished(it.name))
}

// A wild mountain is made on the spot, so a choice never has to wait for an earlier one. Choosing
// the one that's open leaves its game alone.
pub fn open_wild(wanted: Wild?) {
  @is_no_such_mountain = wanted is none
  if wanted is some(wild) and play.level.wild != wild { play.open(maker.level(wild)) }
}

pub fn open_grade(grade: Grade) {
  open_wild(grades.next_unfinished(grade, 0, progress.finished) else Wild { grade, number: 1 })
}

pub fn go_on_playing() { @is_no_such_mountain = false }
