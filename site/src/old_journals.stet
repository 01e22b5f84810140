// Brings along a build that was saved by an earlier version of the page, which asked for less.
import json { Json }
import ./journal { Entry }
import ./layouts { Layout }
import ./presoldered { Presoldered }

pub data JournalV1 { layout: Layout, entries: List<Entry> = [] }
pub JournalV1 is Json

pub data JournalV2 { layout: Layout, entries: List<Entry> = [] }

pub JournalV2 is Json {
  version = 2
  fn upgrade(take old: JournalV1) -> JournalV2 {
    JournalV2 { layout: old.layout, entries: filled_in(old) }
  }
}

pub data JournalV3 {
  layout: Layout,
  presoldered: Presoldered = Presoldered {},
  entries: List<Entry> = [],
}

pub JournalV3 is Json {
  version = 3
  fn upgrade(take old: JournalV2) -> JournalV3 {
    JournalV3 { layout: old.layout, entries: with_old_endings(old) }
  }
}

// The first version took it for granted that a replaced diode was soldered, and that the key where
// a wire starts still responded. This says so, as the next checkpoint begins.
pub fn filled_in(saved: JournalV1) -> List<Entry> {
  var entries = List<Entry>(), soldered = List<Entry>(), passed = List<Entry>()
  for entry in saved.entries {
    match entry {
      :did([:repair(:dud(:diode, at))]) => soldered.push(:did([:fit(:diode, at)]))
      :did([:repair(:gap(axis, before))]) => if saved.layout.key_before(axis, before) is some(key) {
        passed.push(:marked([key.at], :responds))
      }
      :did(_) | :cleared(_) | :chose(_, _) => {}
      :marked(_, _) | :ended_checkpoint | :ended_on_old_marks | :ended_without_resuming =>
        entries += replace(edit soldered, []) + replace(edit passed, [])
    }

    entries.push(entry)
  }

  entries
}

// A checkpoint that the second version ended stands. No marks are made up for it, so one that's
// unfinished, or that Undo goes back to, has just the builder's own and goes by today's rules.
pub fn with_old_endings(saved: JournalV2) -> List<Entry> {
  saved.entries.map(entry => if entry == :ended_checkpoint { :ended_on_old_marks } else { entry })
}

// A checkpoint that the third version ended still leads to the repairs that it chose then.
pub fn without_resuming(saved: JournalV3) -> List<Entry> {
  saved.entries.map(entry => if entry == :ended_checkpoint {
    :ended_without_resuming
  } else {
    entry
  })
}
