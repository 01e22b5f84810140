// How a build that an earlier version of the page saved still opens. Today's is version 4.
//
// - Version 1 took it for granted that a replaced diode was soldered, and that the key where a wire
//   starts still responded.
// - Versions 1 and 2 trusted every key that had passed, whichever other keys were dead.
// - Versions 1 to 3 never resumed a search, and began a new one once a key's part was back on.
//
// A save is upgraded a version at a time. A checkpoint that it had ended becomes a historic entry,
// which is replayed by that version's rules, so it leads to the same repairs as it did then. A
// checkpoint that's unfinished, or that Undo goes back to, keeps its marks and goes by today's.
part of journal

pub data JournalV1 { layout: Layout, entries: List<Entry> = [] }
pub JournalV1 is Json

pub data JournalV2 { layout: Layout, entries: List<Entry> = [] }

pub JournalV2 is Json {
  version = 2
  fn upgrade(take old: JournalV1) -> JournalV2 {
    JournalV2 { layout: old.layout, entries: from_version_1(old) }
  }
}

pub data JournalV3 {
  layout: Layout,
  presoldered: Presoldered = Presoldered {},
  entries: List<Entry> = [],
}

pub JournalV3 is Json {
  version = 3
  fn upgrade(take old: JournalV2) -> JournalV3 {
    JournalV3 { layout: old.layout, entries: from_version_2(old) }
  }
}

// Says what version 1 took for granted, as the next checkpoint begins.
fn from_version_1(saved: JournalV1) -> List<Entry> {
  var entries = List<Entry>(), soldered = List<Entry>(), passed = List<Entry>()
  for entry in saved.entries {
    match entry {
      :did([:repair(:dud(:diode, at))]) => soldered.push(:did([:fit(:diode, at)]))
      :did([:repair(:gap(axis, before))]) => if saved.layout.key_before(axis, before) is some(key) {
        passed.push(:marked([key.at], :responds))
      }
      :did(_) | :cleared(_) | :chose(_, _) => {}
      :marked(_, _) | :ended_checkpoint | :ended_by_version_2 | :ended_by_version_3 =>
        entries += replace(edit soldered, []) + replace(edit passed, [])
    }

    entries.push(entry)
  }

  entries
}

fn from_version_2(saved: JournalV2) -> List<Entry> {
  saved.entries.map(entry => if entry == :ended_checkpoint { :ended_by_version_2 } else { entry })
}

fn from_version_3(saved: JournalV3) -> List<Entry> {
  saved.entries.map(entry => if entry == :ended_checkpoint { :ended_by_version_3 } else { entry })
}

fn Entry.is_historic(self) -> Bool { self is :ended_by_version_2 | :ended_by_version_3 }

// Ends a checkpoint as that version did, and returns whether the entry applied.
fn Progress.apply_historic(edit self, entry: Entry) -> Bool {
  proved require entry.is_historic()
  claim if result { is_blank(@new_marks) } else { identical(self, old self) }
  claim every at: Position { @build.stacks.has(at) == (old @build).stacks.has(at) }

  // It ends once that version showed every key as marked, and passes those that it called working.
  spec before = old @build
  spec shown = (old self).marks_shown_for(entry)
  claim result
    == (before.next() is :checkpoint(_)
      and every at, _ in before.stacks { shown.of(at) != :untried })
  claim if result {
    every at: Position { @build.working.has(at) == (shown.of(at) == :responds) }
  }

  // Version 3 asked for new marks as today's does, before a repair and before the finish.
  claim if result and entry == :ended_by_version_3 {
    rest_on_new_marks(@build.search.repairs, old @new_marks)
      and (@build.next() != :finished
        or every at, _ in @build.stacks { (old @new_marks).of(at) == :responds })
  }

  // In every version, only a new mark passes a part, a cleared suspect stays so while its keys have
  // others, and it takes a dead key to undo what came soldered.
  claim every at, stack in @build.stacks {
    every part: Part {
      if stack.condition(part) == :tested and before.stacks[at].condition(part) != :tested {
        part != :stabilizer and (old @new_marks).of(at) == :responds
      }
    }
  }

  claim every fault: Fault {
    if before.search.has_set_aside(fault) and not @build.search.has_set_aside(fault) {
      not before.search.is_still_searching(fault, before.stacks, @build.working)
    }
  }

  claim every kit: Presoldered {
    if (old self).is_untroubled(kit) { @is_untroubled(kit) }
  }

  last_marks = @marks_shown_for(entry)
  if @build.next() is not :checkpoint(_) or not last_marks.is_complete() { return false }

  // Unlike `end_checkpoint`, this resumes no search first.
  @record(last_marks)
  true
}

fn Progress.marks_shown_for(self, ending: Entry) -> Marks {
  if ending == :ended_by_version_2 { @version_2_marks() } else { @marks() }
}

fn Progress.version_2_marks(self) -> Marks {
  claim every at: Position { result.by_key.has(at) == @build.stacks.has(at) }
  claim every at, stack in @build.stacks {
    result.of(at)
      == if @new_marks.of(at) == :untried and is_tested(stack) {
        :responds
      } else {
        @new_marks.of(at)
      }
  }

  @new_marks.trusting(@build.passed())
}
