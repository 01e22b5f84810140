// Brings along a build that was saved by the first version of the page, which asked for less.
import json { Json }
import ./journal { Entry }
import ./layouts { Layout }

pub data JournalV1 { layout: Layout, entries: List<Entry> = [] }
pub JournalV1 is Json

// Adds what that version took for granted, after each round of repairs that the builder went past.
pub fn filled_in(saved: JournalV1) -> List<Entry> {
  var entries = List<Entry>(), implied = List<Entry>()
  for entry in saved.entries {
    match entry {
      :did([:repair(:dud(:diode, at))]) => implied.push(:did([:fit(:diode, at)]))
      :did([step]) if step.is_repair() => {}
      else => entries += replace(edit implied, [])
    }

    entries.push(entry)
  }

  entries
}
