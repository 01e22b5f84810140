import test_tabs { BrowserTab, css }
import ./helpers { at, checkpoint_entries, journal_up_to }
import ./page_helpers { heading, key_counts, opened_from, steps_done }
import ./session { Saved }
import ./simulation { Mishap, Simulation }

// Opens a macropad that version 1 saved. These keys were dead at its first checkpoint, and
// came back after the last round of repairs. Then one socket was fitted.
fn opened_after(dead: [Position], rounds: [List<Fault>]) -> BrowserTab {
  var entries = journal_up_to(:macropad, :checkpoint(:diode)).entries
  entries.push(:marked(Layout.macropad.positions(), :responds))
  for repairs in rounds {
    entries += [:marked(dead, :dead), :ended_checkpoint]
    entries += repairs.map(fault => Entry.did([:repair(fault)]))
  }

  entries += [:marked(dead, :responds), :ended_checkpoint, :did([:fit(:socket, at(0, 0))])]
  opened_from("\{\"journal\":{json.encode(JournalV1 { layout: :macropad, entries })}}")
}

test "a build whose diodes were replaced in one step each keeps its place" with test_tabs {
  dead = [at(0, 0), at(1, 1)]
  tab = opened_after(dead, [
    dead.map(key => Fault.joint(:diode, key)),
    dead.map(key => Fault.dud(:diode, key)),
  ])
  expect heading(tab) == "Solder the socket for “W”"
  tab.click("Done")
  tab.reload()
  expect heading(tab) == "Solder the socket for “E”"
}

test "a build that didn't try the key at the start of a wire keeps its place" with test_tabs {
  tab = opened_after([at(1, 1), at(1, 2)], [[:gap(:row, at(1, 1))]])
  expect heading(tab) == "Solder the socket for “W”"
}

test "the mark that's filled in for a wire's start waits until other keys' parts are back on" {
  (wire, refit) = (Entry.did([:repair(:gap(:row, at(1, 1)))]), Entry.did([:fit(:switch, at(0, 0))]))
  mark = Entry.marked([at(1, 0)], :dead)
  expect from_version_1(JournalV1 { layout: :macropad, entries: [wire, refit, mark] })
    == [wire, refit, :marked([at(1, 0)], :responds), mark]
}

// Version 2 asked for just the keys that hadn't passed, and took the rest to
// respond.
fn try_as_version_2(edit run: Simulation, dead: [Position]) {
  var board = copy run.progress.build
  asked = board.layout.positions().filter(key => not board.stacks[key].has_passed())
  found = asked.filter(key => dead.has(key))
  board.record(board.layout.positions().filter(key => not found.has(key)))
  run.note(:marked(asked, :responds))
  run.note(:marked(found, :dead))
  expect run.progress.apply_historic(:ended_by_version_2)
  run.entries.push(:ended_checkpoint)
  expect run.progress.build == board
}

test "a build that version 2 saved opens as it was left" (
  layout: Layout,
  mishaps: [Mishap; 4],
  rounds: u8,
) {
  set_time_limit(120s)
  left = simulation.follow_steps(layout, mishaps, 1 + Int(rounds) % 16, try_as_version_2)
  fields = json.encode(JournalV2 { layout, entries: left.entries })[1..]
  saved = json.decode_saved<Saved>("\{\"journal\":\{\"stet_version\":2,{fields}}")
  expect saved.journal?.replay().build == left.progress.build
}

// Version 2 wrote these, byte for byte.
const finished_macropad: Str = embed "saves/finished_macropad.json"
const sixty_at_a_repair: Str = embed "saves/sixty_at_a_repair.json"
const sixty_in_a_retest: Str = embed "saves/sixty_in_a_retest.json"

test "a macropad that was finished after S alone was tried again stays finished" with test_tabs {
  tab = opened_from(finished_macropad)
  expect heading(tab) == "Every key works"
  expect steps_done(tab) == "37 of 37 steps done"
}

test "a repair that was chosen after F alone was tried again is still due" with test_tabs {
  tab = opened_from(sixty_at_a_repair)
  expect heading(tab) == "Replace the diode for “F”"
  expect steps_done(tab) == "71 of 208 steps done"
}

test "a retest that was left open keeps its marks, and has more keys to try" with test_tabs {
  expect key_counts(opened_from(sixty_in_a_retest))
    == ["Checkpoint · 45 working · 1 dead · 15 to try"]
}

test "a retest that Undo goes back to doesn't trust the old marks that once ended it"
    with test_tabs {
  tab = opened_from(sixty_at_a_repair)
  tab.click("Undo")
  expect key_counts(tab) == ["Checkpoint · 45 working · 1 dead · 15 to try"]
}

test "a finish that's undone takes a new mark on every key" with test_tabs {
  tab = opened_from(finished_macropad)
  tab.click("Undo")
  expect key_counts(tab) == ["Checkpoint · 1 working · 0 dead · 8 to try"]
    and tab.is_disabled("Continue")
}

// Version 3 wrote this before a suspect could be cleared or a cause chosen.
const macropad_with_a_switch_off: Str = embed "saves/macropad_with_a_switch_off.json"

test "a build that was left between taking a switch off and its repair goes on from there"
    with test_tabs {
  tab = opened_from(macropad_with_a_switch_off)
  expect heading(tab) == "Reflow the socket for “S”"
  expect steps_done(tab) == "40 of 44 steps done"
  expect tab.is_visible("Turn the board over, like a page")
  tab.click("Done")
  expect key_counts(tab) == ["Checkpoint · 8 working · 0 dead · 1 to try"]
}

// Version 3 wrote this before any part could come soldered.
const macropad_after_a_choice: Str = embed "saves/macropad_after_a_choice.json"

test "a build that was left among a chosen cause's repairs goes on from there" with test_tabs {
  tab = opened_from(macropad_after_a_choice)
  expect heading(tab) == "Reflow the diode for “S”"
  expect steps_done(tab) == "16 of 39 steps done"
  for _ in 0..2 { tab.click("Undo") }
  expect heading(tab) == "Bridge row 2 between its pin and “A”"
}

// Version 3 wrote this. It began S's search again when the switch went back on.
const macropad_after_a_second_new_switch: Str =
  embed "saves/macropad_after_a_second_new_switch.json"

test "a build whose switch was replaced twice in one search opens at the test of the second"
    with test_tabs {
  tab = opened_from(macropad_after_a_second_new_switch)
  expect key_counts(tab) == ["Checkpoint · 0 working · 0 dead · 9 to try"]
  expect steps_done(tab) == "47 of 48 steps done"
  tab.click("Undo")
  expect heading(tab) == "Replace the switch for “S”"
}

test "a search that version 3 had paused carries on once the switch is back on" {
  saved = json.decode_saved<Saved>(macropad_after_a_second_new_switch)
  var log = saved.journal else panic("this save has a build")
  s = at(1, 1)
  while log.replay().build.next() != :fit(:switch, s) { log.undo() }
  log.add(:did([:fit(:switch, s)]))
  for fault in [Fault.joint(:switch, s), Fault.dud(:socket, s)] {
    log.entries += checkpoint_entries(:macropad, [s])
    expect log.replay().build.search.repairs == [fault]
    log.add(:did([:repair(fault)]))
  }
}

test "a build that version 3 saved keeps its ticks" with test_tabs {
  tab = opened_from(
    `{"journal":{"stet_version":3,"layout":"macropad","presoldered":{"controller":true},"entries":[]}}`
  )
  expect heading(tab) == "Drop in the diodes for row 1"
}

test "a checkpoint can't be ended by an earlier version's rules from now on" {
  var journal = journal_up_to(:macropad, :checkpoint(:diode))
  journal.add(:marked(Layout.macropad.positions(), :responds))
  journal.add(each(:ended_by_version_2, :ended_by_version_3))
  expect journal.replay().build.next() == :checkpoint(:diode)
}

test "a historic entry is saved under the name that it has always had" {
  expect json.encode([Entry.ended_by_version_2, Entry.ended_by_version_3])
    == `["ended_on_old_marks","ended_without_resuming"]`
}
