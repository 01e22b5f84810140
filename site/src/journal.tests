import ./helpers { at, journal_at_repair, journal_up_to, journal_with_dead, row_pin }

// This is for simulations, which would be slow if they replayed the journal at every entry.
pub fn expect_applied(edit progress: Progress, entry: Entry) { expect progress.apply(entry) }

test "a step that's reported twice is only done once" {
  var journal = Journal { layout: :macropad }
  journal.add(:did([:place_controller]))
  journal.add(:did([:place_controller]))
  expect journal.entries.size == 1
  expect journal.replay().build.next() == :solder_controller
}

test "a saved list of steps can't run past a checkpoint" {
  journal = Journal { layout: :macropad, entries: [:did(Build(:macropad).forecast())] }
  expect journal.replay().build.next() == :checkpoint(:diode)
}

test "a checkpoint can't end while a key is untried" {
  var journal = journal_up_to(:macropad, :checkpoint(:diode))
  journal.add(:marked(Layout.macropad.positions()[1..], :responds))
  journal.add(:ended_checkpoint)
  expect journal.replay().build.next() == :checkpoint(:diode)
}

test "each new layer has every key tried again" {
  journal = journal_up_to(:numpad, :checkpoint(each(:diode, :socket, :switch)))
  expect journal.replay().marks().keys(:untried).size == 17
}

test "after a repair, only the keys that were dead have to be tried" {
  var journal = journal_at_repair(:macropad, :socket, [at(0, 1)])
  journal.add(:did([:repair(:joint(:socket, at(0, 1)))]))
  expect journal.replay().marks().keys(:untried) == [at(0, 1)]
}

test "any journal reads back as it was saved, and can be replayed" (journal: Journal) {
  expect json.try_decode<Journal>(json.encode(journal)) == journal
  expect journal.replay().build.layout == journal.layout
}

test "the key that a wire is soldered to has to be tried again" {
  var journal =
    journal_with_dead(:macropad, :diode, [at(1, 1), at(1, 2)], :repair(:gap(:row, at(1, 1))))
  journal.add(:did([:repair(:gap(:row, at(1, 1)))]))
  expect journal.replay().marks().keys(:untried) == [at(1, 0), at(1, 1), at(1, 2)]
}

test "a suspect that two tabs clear is only cleared once, and isn't a step" {
  joint = Fault.joint(:diode, at(1, 1))
  var journal = journal_with_dead(:macropad, :diode, [at(1, 1)], :repair(joint))
  before = journal.replay()
  for _ in 0..2 { journal.add(:cleared(joint)) }
  after = journal.replay()
  expect after.build.search.repairs == [:dud(:diode, at(1, 1))]
  expect after.done == before.done and after.build.stacks == before.build.stacks
  journal.undo()
  expect journal.replay() == before
}

test "a saved choice is ignored unless it was on that suspect's list" {
  (s, joint) = (at(1, 1), Fault.joint(:diode, at(1, 1)))
  var journal = journal_with_dead(:macropad, :diode, [s], :repair(joint))
  before = journal.replay()
  journal.entries.push(
    each(
      Entry.chose(Cause { faults: [row_pin(1)] }, joint),
      Entry.chose(Cause { faults: [:joint(:socket, s)] }, joint),
      Entry.chose(Cause { faults: [] }, joint),
      Entry.chose(Cause { faults: [:dud(:diode, s)] }, row_pin(1)),
    )
  )

  expect journal.replay() == before
}
