import test_tabs { BrowserTab, css, open_tab }
import ./faults { Fault }
import ./helpers { at, journal_up_to }
import ./matrix { Position }
import ./page_helpers { heading }

with test_tabs

fn round(dead: [Position], repairs: [Fault]) -> List<Entry> {
  marks: List<Entry> = [:marked(dead, :dead), :ended_checkpoint]
  marks + repairs.map(fault => Entry.did([:repair(fault)]))
}

// Opens a macropad that the first version saved. These keys were dead at its first checkpoint, and
// came back after the last round of repairs. Then one socket was fitted.
fn opened_after(dead: [Position], rounds: [List<Fault>]) -> BrowserTab {
  var entries = journal_up_to(:macropad, :checkpoint(:diode)).entries
  entries.push(:marked(Layout.macropad.positions(), :responds))
  for repairs in rounds { entries += round(dead, repairs) }
  entries += [:marked(dead, :responds), :ended_checkpoint, :did([:fit(:socket, at(0, 0))])]
  tab = open_tab("/")
  tab.store(
    :local,
    "build",
    "\{\"journal\":{json.encode(JournalV1 { layout: :macropad, entries })}}",
  )
  tab.reload()
  tab
}

test "a build whose diodes were replaced in one step each keeps its place" {
  dead = [at(0, 0), at(1, 1)]
  tab = opened_after(dead, [
    dead.map(key => Fault.joint(:diode, key)),
    dead.map(key => Fault.dud(:diode, key)),
  ])
  expect heading(tab) == "Solder the socket for “W”"
  tab.click("Done")
  tab.reload()
  expect heading(tab) == "Solder the socket for “E”"
}

test "a build that didn't try the key at the start of a wire keeps its place" {
  tab = opened_after([at(1, 1), at(1, 2)], [[:gap(:row, at(1, 1))]])
  expect heading(tab) == "Solder the socket for “W”"
}

test "that key's mark waits for the checkpoint, if another key's part went back on first" {
  (wire, refit) = (Entry.did([:repair(:gap(:row, at(1, 1)))]), Entry.did([:fit(:switch, at(0, 0))]))
  mark = Entry.marked([at(1, 0)], :dead)
  expect filled_in(JournalV1 { layout: :macropad, entries: [wire, refit, mark] })
    == [wire, refit, :marked([at(1, 0)], :responds), mark]
}
