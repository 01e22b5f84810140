import random
import ./helpers {
  Mishap, appearing, at, is_felt, journal_at_repair, journal_up_to, journal_with_dead, mishap_at,
  row_pin, shows,
}
import ./old_journals { JournalV2 }
import ./session { Saved }

test "a step that's reported twice is only done once" {
  var journal = Journal { layout: :macropad }
  journal.add(:did([:place_controller]))
  journal.add(:did([:place_controller]))
  expect journal.entries.size == 1
  expect journal.replay().build.next() == :solder_controller
}

test "a saved list of steps can't run past a checkpoint" {
  journal = Journal { layout: :macropad, entries: [:did(Build(:macropad).forecast())] }
  expect journal.replay().build.next() == :checkpoint(:diode)
}

test "a checkpoint can't end while a key is untried" {
  var journal = journal_up_to(:macropad, :checkpoint(:diode))
  journal.add(:marked(Layout.macropad.positions()[1..], :responds))
  journal.add(:ended_checkpoint)
  expect journal.replay().build.next() == :checkpoint(:diode)
}

test "each new layer has every key tried again" {
  journal = journal_up_to(:numpad, :checkpoint(each(:diode, :socket, :switch)))
  expect journal.replay().marks().keys(:untried).size == 17
}

test "after a repair, only the keys that were dead have to be tried" {
  var journal = journal_at_repair(:macropad, :socket, [at(0, 1)])
  journal.add(:did([:repair(:joint(:socket, at(0, 1)))]))
  expect journal.replay().marks().keys(:untried) == [at(0, 1)]
}

test "any journal reads back as it was saved, and can be replayed" (journal: Journal) {
  expect json.try_decode<Journal>(json.encode(journal)) == journal
  expect journal.replay().build.layout == journal.layout
}

test "the key that a wire is soldered to has to be tried again" {
  var journal =
    journal_with_dead(:macropad, :diode, [at(1, 1), at(1, 2)], :repair(:gap(:row, at(1, 1))))
  journal.add(:did([:repair(:gap(:row, at(1, 1)))]))
  expect journal.replay().marks().keys(:untried) == [at(1, 0), at(1, 1), at(1, 2)]
}

// Tries the keys that the checkpoint asks for, and no others.
fn try_as_asked(edit progress: Progress, dead: [Position]) {
  while not progress.marks().is_complete() {
    asked = progress.marks().keys(:untried)
    expect progress.apply(:marked(asked.filter(key => dead.has(key)), :dead))
    expect progress.apply(:marked(asked.filter(key => not dead.has(key)), :responds))
  }
}

type Habit = never_looks | looks_at_times | always_looks

fn Habit.looks(self, edit rng: random.Rng) -> Bool {
  self == :always_looks or (self == :looks_at_times and rng.below(2) == 0)
}

// Whether a builder clears a suspect that's really fine, and chooses a cause that's really wrong.
data Habits { clearing: Habit = :never_looks, choosing: Habit = :never_looks, seed: u32 = 0 }

// Returns the steps that were done.
fn expect_found(
  layout: Layout,
  mishaps: [Mishap],
  habits: Habits = Habits {},
  presoldered: Presoldered = Presoldered {},
  covers: [Part] = [Part.diode],
  round_limit: Int = 100,
) -> List<Step> {
  var progress = Journal { layout, presoldered }.replay(), hidden = List<Fault>(), round = 0
  var rng = random.new(habits.seed)
  while progress.build.next() != :finished {
    if progress.build.suspect() is some(suspect) and not hidden.has(suspect) {
      // A cause at several keys may be right for only some of them.
      real = progress.build.other_causes().filter(it => it.faults.any(fault => hidden.has(fault)))
      if not real.is_empty() and habits.choosing.looks(edit rng) {
        expect progress.apply(:chose(real[rng.below(real.size)], suspect))
      } else if habits.clearing.looks(edit rng) {
        expect progress.apply(:cleared(suspect))
        continue
      }
    }

    step = progress.build.next()
    if step is :repair(fault) and hidden.find(fault) is some(index) { _ = hidden.remove(index) }
    if step is not :checkpoint(_) {
      expect progress.apply(:did([step]))
      continue
    }

    hidden += appearing(mishaps, layout, round)
    felt = hidden.filter(fault => shows(progress.build, fault, covers))
    dead = layout.positions().filter(key => felt.any(fault => fault.silences(key)))
    try_as_asked(edit progress, dead)
    expect progress.apply(:ended_checkpoint)

    // The repairs rest on how the rows and the columns of the dead keys really are.
    working = progress.build.working
    found = layout.positions().filter(key => not working.has(key))
    for key in layout.positions() {
      if found.any(other => other.row == key.row or other.column == key.column) {
        expect working.has(key) != dead.has(key)
      }
    }

    round += 1
    expect round < round_limit
  }

  expect not hidden.any(fault => shows(progress.build, fault, covers))
  progress.done
}

test "trying only what's asked finds a fault that appears during a repair" (
  layout: Layout,
  mishaps: [Mishap; 6],
) {
  set_time_limit(120s)
  _ = expect_found(layout, mishaps)
}

test "clearing only what's fine and choosing only what's wrong ends with no fault left" (
  layout: Layout,
  mishaps: [Mishap; 6],
  habits: Habits,
) {
  set_time_limit(240s)
  _ = expect_found(layout, mishaps, habits: habits)
}

test "a fault in a part that came soldered is found and repaired like any other" (
  layout: Layout,
  presoldered: Presoldered,
  mishaps: [Mishap; 6],
  habits: Habits,
) {
  set_time_limit(240s)
  _ = expect_found(layout, mishaps, habits: habits, presoldered: presoldered)
}

test "faults that only show once they're covered are all found, whatever else is wrong" (
  layout: Layout,
  presoldered: Presoldered,
  mishaps: [Mishap; 4],
  covers: [Part; 3],
  habits: Habits,
) {
  set_time_limit(240s)

  // These take up to eight repairs, and each can cost a whole search, as in the next test.
  _ = expect_found(
    layout,
    mishaps,
    habits: habits,
    presoldered: presoldered,
    covers: covers,
    round_limit: 250,
  )
}

test "a covered joint whose repair doesn't take costs one more search each time" {
  (reflows, checkpoints) = each((1, 9), (2, 9 + 26), (4, 9 + 3 * 26))
  mishaps = List.filled(reflows, mishap_at(:joint(:socket, at(0, 0)), 14))
  done = expect_found(:numpad, mishaps, covers: [Part.switch])
  expect done.count(step => step is :checkpoint(_)) == checkpoints
}

test "any part that only fails under another is replaced, and no part is replaced twice" {
  (part, cover) = each((Part.socket, Part.switch), (:diode, :socket), (:diode, :switch))
  (key, round): (u8, u8) = (each(0, 4, 8), each(0, 2))
  presoldered = Presoldered { diodes: true, sockets: each(false, true) }
  mishap = mishap_at(:dud(part, at(0, 0)), key, round: round)
  done = expect_found(:macropad, [mishap], presoldered: presoldered, covers: [cover])
  replaced = done.filter(step => step is :repair(:dud(_, _)))
  expect replaced.last() == :repair(:dud(part, Layout.macropad.positions()[key]))
  expect Set.of(replaced).size == replaced.size
}

test "any wiring of a dead key can fail while any of its parts is repaired" {
  (part, retest): (Part, u8) = each((Part.diode, 1), (Part.socket, 2), (Part.switch, 3))
  wiring = each(
    Fault.controller,
    row_pin(0),
    helpers.column_pin(0),
    Fault.gap(:row, at(0, 0)),
    Fault.gap(:column, at(0, 0)),
  )

  _ = expect_found(:macropad, [
    mishap_at(:joint(part, at(0, 0)), 4),
    mishap_at(wiring, 4, round: retest),
  ])
}

// The second version of the page asked for just the keys that hadn't passed.
test "a build that the second version saved opens as it was left" (
  layout: Layout,
  mishaps: [Mishap; 4],
  rounds: u8,
) {
  set_time_limit(120s)
  var board = Build(layout), entries = List<Entry>(), hidden = List<Fault>(), round = 0
  while board.next() != :finished and round <= Int(rounds) % 16 {
    step = board.next()
    if step is :repair(fault) and hidden.find(fault) is some(index) { _ = hidden.remove(index) }
    if step is not :checkpoint(_) {
      entries.push(:did([step]))
      board.advance()
      continue
    }

    hidden += appearing(mishaps, layout, round)
    asked = layout.positions().filter(key => not board.stacks[key].has_passed())
    dead = asked.filter(key => hidden.any(fault => is_felt(board, fault) and fault.silences(key)))
    entries += [:marked(asked, :responds), :marked(dead, :dead), :ended_checkpoint]
    board.forget_refits()
    board.record(layout.positions().filter(key => not dead.has(key)))
    round += 1
  }

  fields = json.encode(JournalV2 { layout, entries })[1..]
  saved = json.decode_saved<Saved>("\{\"journal\":\{\"stet_version\":2,{fields}}")
  expect saved.journal?.replay().build == board
}

test "a checkpoint can't be ended by an earlier version's rules from now on" {
  var journal = journal_up_to(:macropad, :checkpoint(:diode))
  journal.add(:marked(Layout.macropad.positions(), :responds))
  journal.add(each(:ended_on_old_marks, :ended_without_resuming))
  expect journal.replay().build.next() == :checkpoint(:diode)
}

test "a suspect that two tabs clear is only cleared once, and isn't a step" {
  joint = Fault.joint(:diode, at(1, 1))
  var journal = journal_with_dead(:macropad, :diode, [at(1, 1)], :repair(joint))
  before = journal.replay()
  for _ in 0..2 { journal.add(:cleared(joint)) }
  after = journal.replay()
  expect after.build.repairs == [:dud(:diode, at(1, 1))]
  expect after.done == before.done and after.build.stacks == before.build.stacks
  journal.undo()
  expect journal.replay() == before
}

test "a saved choice is ignored unless it was on that suspect's list" {
  (s, joint) = (at(1, 1), Fault.joint(:diode, at(1, 1)))
  var journal = journal_with_dead(:macropad, :diode, [s], :repair(joint))
  before = journal.replay()
  journal.entries.push(
    each(
      Entry.chose(Cause { faults: [row_pin(1)] }, joint),
      Entry.chose(Cause { faults: [:joint(:socket, s)] }, joint),
      Entry.chose(Cause { faults: [] }, joint),
      Entry.chose(Cause { faults: [:dud(:diode, s)] }, row_pin(1)),
    )
  )

  expect journal.replay() == before
}
