// The build that's under way, which this browser remembers.
import json { Json }
import storage
import ./journal { Entry, Journal }
import ./layouts { Layout }
import ./presoldered { Presoldered }

pub data Saved { journal: Journal? = none }
pub Saved is Json { is_saved = true }

live saved = storage.slot("build", Saved {})
pub live progress = @saved.value.journal.map(log => log.replay())
pub live can_undo = @saved.value.journal is some(log) and not log.entries.is_empty()

pub fn start(layout: Layout, presoldered: Presoldered) {
  @saved.set(Saved { journal: Journal { layout, presoldered } })
}

pub fn discard() { @saved.set(Saved {}) }

pub fn note(entry: Entry) {
  @saved.change(it => if edit it.journal is some(log) { log.add(entry) })
}

pub fn undo() {
  @saved.change(it => if edit it.journal is some(log) { log.undo() })
}
