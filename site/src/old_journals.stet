// Brings along a build that was saved by the first version of the page, which asked for less.
import json { Json }
import ./journal { Entry }
import ./layouts { Layout }

pub data JournalV1 { layout: Layout, entries: List<Entry> = [] }
pub JournalV1 is Json

// That version took it for granted that a replaced diode was soldered, and that the key where a
// wire starts still responded. This says so, as the next checkpoint begins.
pub fn filled_in(saved: JournalV1) -> List<Entry> {
  var entries = List<Entry>(), soldered = List<Entry>(), passed = List<Entry>()
  for entry in saved.entries {
    match entry {
      :did([:repair(:dud(:diode, at))]) => soldered.push(:did([:fit(:diode, at)]))
      :did([:repair(:gap(axis, before))]) => if saved.layout.key_before(axis, before) is some(key) {
        passed.push(:marked([key.at], :responds))
      }
      :did(_) => {}
      :marked(_, _) | :ended_checkpoint =>
        entries += replace(edit soldered, []) + replace(edit passed, [])
    }

    entries.push(entry)
  }

  entries
}
