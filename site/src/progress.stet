// Which mountains the player has finished, by name, wild or not. It's kept in the browser.
import json { Json }
import storage
import ./rules/wild/grades { Grade }

data Progress { finished: List<Text> = [] }
Progress is Json

live saved = storage.slot("progress", Progress {})
pub live finished = Set.of(@saved.value.finished)

pub fn is_finished(name: Str) -> Bool { @finished.has(name) }

pub fn finished_in(grade: Grade) -> Int {
  grade.mountains().count(wild => is_finished(wild.name()))
}

pub fn finish(name: Str) {
  @saved.change(it => {
    if not it.finished.has(name) { it.finished.push(name) }
  })
}
