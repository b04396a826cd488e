// Which mountains the player has finished. It's kept in the browser.
import json { Json }
import storage

data Progress { finished: List<Text> = [] }
Progress is Json

live saved = storage.slot("progress", Progress {})
pub live finished = Set.of(@saved.value.finished)

pub fn is_finished(name: Str) -> Bool { @finished.has(name) }

pub fn finish(name: Str) {
  @saved.change(it => {
    if not it.finished.has(name) { it.finished.push(name) }
  })
}
