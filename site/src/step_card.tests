import test_tabs { BrowserTab, css }
import ./helpers { at, journal_with_dead, row_pin }
import ./layouts { Layout }
import ./page_helpers {
  cards_after, causes, heading, key_counts, mark_dead, opened, repairing, repairs, resumed,
  steps_done, totals,
}

with test_tabs

fn named_suspect(tab: BrowserTab) -> List<Text> { tab.texts(css(".suspect")) }

test "each card of a search through one key's parts names its suspect, and how to check it" {
  key = at(1, 1)
  (step, name, hint): (Step, Str, Str) = each(
    (Step.repair(:joint(:switch, key)), "A bent switch pin", "pins should show"),
    (Step.repair(:dud(:switch, key)), "A faulty switch", "while you press the switch"),
    (Step.remove(:switch, key), "A bad socket joint", "lie flat in its solder"),
    (Step.repair(:joint(:socket, key)), "A bad socket joint", "lie flat in its solder"),
    (Step.repair(:dud(:socket, key)), "A faulty socket", "each contact and its tab"),
    (Step.remove(:socket, key), "A bad diode joint", "If they're covered"),
    (Step.repair(:dud(:diode, key)), "A backwards or faulty diode", "point at the square pad"),
  )

  tab = opened(journal_with_dead(:macropad, :switch, [key], step))
  expect named_suspect(tab) == ["{name} at “S”"] and tab.has_text(css(".check"), hint)
}

test "so does each card that repairs the wiring" {
  (fault, name, hint): (Fault, Str, Str) = each(
    (Fault.controller, "No power to the controller", "volts between the ringed pins"),
    (row_pin(0), "The controller's pin for row 1", "the ringed pin and its pad"),
    (
      Fault.gap(:row, at(0, 0)),
      "A break in row 1 between its pin and “Q”",
      "test between the ringed holes with a meter",
    ),
  )

  tab = opened(journal_with_dead(:macropad, :diode, Layout.macropad.positions(), :repair(fault)))
  expect named_suspect(tab) == [name] and tab.has_text(css(".check"), hint)
}

test "a step that isn't a repair has no suspect" {
  expect named_suspect(resumed(:macropad, :fit(:socket, at(0, 0)))) == []
}

const turn_over = "Turn the board over, like a page"

test "a good track gets no wire, and two bent pins are found without another test" {
  set_time_limit(120s)
  tab = repairing(:sixty, :switch, ["D", "C"])
  expect heading(tab) == "Bridge column 4 between “E” and “D”"
  expect tab.has_text(css(".check"), "test between the ringed holes with a meter")
  tab.click("It's fine")
  expect heading(tab) == "Reseat the switch for “D”" and tab.is_visible(turn_over)
  tab.click("Done")
  expect heading(tab) == "Reseat the switch for “C”" and not tab.is_visible(turn_over)
  tab.click("Done")
  expect key_counts(tab) == ["Checkpoint · 0 working · 0 dead · 61 to try"]
  for label in ["The rest respond", "Continue"] { tab.click(label) }
  expect totals(tab) == "Finished · 61 keys · 4 checkpoints · 2 repairs"
  expect steps_done(tab) == "206 of 206 steps done" and tab.count(css(".bridge")) == 0
}

test "a suspect that's cleared after some work waits for the retest, and isn't asked for again" {
  set_time_limit(120s)
  tab = repairing(:macropad, :diode, ["Q", "S"])
  for label in ["Done", "It's fine"] { tab.click(label) }
  expect key_counts(tab) == ["Checkpoint · 7 working · 0 dead · 2 to try"]
  mark_dead(tab, ["S"])
  expect causes(tab) == ["A backwards or faulty diode at “S” 1 key"]
  tab.click("Start repairs")
  expect heading(tab) == "Replace the diode for “S”"
  expect not tab.texts(css(".panel")).join("").lower_ascii().contains("reflow")
}

test "a clearing outlasts a reload, can be undone, and ends in a retest if no suspect is left" {
  set_time_limit(120s)
  tab = repairing(:macropad, :diode, ["S"])
  tab.double_click("It's fine")
  expect heading(tab) == "Replace the diode for “S”"
  tab.reload()
  expect heading(tab) == "Replace the diode for “S”"
  tab.click("Undo")
  expect heading(tab) == "Reflow the diode for “S”"
  for _ in 0..2 { tab.click("It's fine") }
  expect key_counts(tab) == ["Checkpoint · 8 working · 0 dead · 1 to try"]
    and tab.is_visible(turn_over)
  expect steps_done(tab) == "15 of 36 steps done"
  expect tab.texts(css(".chapter.done .name")).last() == "Test the diodes"
  expect tab.texts(css("[aria-current=step] .name")) == ["Test the diodes"]
  mark_dead(tab, ["S"])
  tab.click("Start repairs")
  expect heading(tab) == "Reflow the diode for “S”"
}

test "a retest that follows no repair doesn't speak of one" {
  tab = repairing(:macropad, :diode, ["S"])
  for label in ["It's fine", "It's fine", "The rest are dead"] { tab.click(label) }
  expect tab.texts(css(".again")) == [
    "Handling the board can break the wiring that keys share, so try each dead key's row and column again.",
  ]
}

test "a look at the other side ends with the suspect, though the same switch has to come off" {
  tab = opened(journal_with_dead(:macropad, :switch, [at(1, 1)], :remove(:switch, at(1, 1))))
  for label in ["Flip", "It's fine"] { tab.click(label) }
  expect heading(tab) == "Take off the switch for “S”"
  expect named_suspect(tab) == ["A faulty socket at “S”"]
  expect tab.texts(css(".up .stamp")) == ["Front"] and not tab.is_visible(turn_over)
}

test "leaning on Enter clears only one suspect" {
  tab = repairing(:macropad, :switch, ["S"])
  tab.press("tab")
  expect tab.is_focused("It's fine")
  tab.key_down("enter")
  tab.key_repeat("enter")
  tab.key_up("enter")
  expect repairs(tab) == ["Replace the switch for “S”"]
}

test "the focus goes to Done when the last suspect is cleared and there's a part to solder" {
  tab = repairing(:macropad, :diode, ["Q", "S"])
  for label in ["It's fine", "Done"] { tab.click(label) }
  tab.press_in("It's fine", "space")
  expect heading(tab) == "Solder the diode for “Q”" and tab.is_focused("Done")
}

// S responded once its switch was off and its socket reflowed, and the switch has gone back on.
fn with_switch_back_on() -> BrowserTab {
  tab = resumed(:macropad, :checkpoint(:switch))
  expect cards_after(tab, ["S"]) == ["Reseat the switch for “S”"]
  expect cards_after(tab, ["S"]) == ["Replace the switch for “S”"]
  expect cards_after(tab, ["S"]) == ["Take off the switch for “S”", "Reflow the socket for “S”"]
  expect cards_after(tab, []) == ["Press in the switch for “S”"]
  tab
}

test "a socket that only fails with a switch in it is replaced, at the cost of one good switch" {
  set_time_limit(240s)
  tab = with_switch_back_on()
  expect cards_after(tab, ["S"]) == ["Reseat the switch for “S”"]
  expect cards_after(tab, ["S"]) == ["Take off the switch for “S”", "Replace the socket for “S”"]
  expect cards_after(tab, []) == ["Press in the switch for “S”"]
  expect cards_after(tab, []) == []
  expect totals(tab) == "Finished · 9 keys · 10 checkpoints · 5 repairs"
}

test "a switch that went back on badly only needs reseating" {
  set_time_limit(240s)
  tab = with_switch_back_on()
  expect cards_after(tab, ["S"]) == ["Reseat the switch for “S”"]
  expect cards_after(tab, []) == []
  expect totals(tab) == "Finished · 9 keys · 8 checkpoints · 4 repairs"
}

test "a key that has responded with its switch back on starts a new search if it dies again" {
  set_time_limit(240s)
  tab = with_switch_back_on()
  expect cards_after(tab, ["C"]) == ["Reseat the switch for “C”"]
  expect cards_after(tab, ["S"]) == ["Reseat the switch for “S”"]
  expect cards_after(tab, ["S"]) == ["Replace the switch for “S”"]
}

fn blames_controller(tab: BrowserTab) -> Bool {
  card = tab.texts(css(".panel")).join(" ")
  found = ["pin may be dead", "firmware", "touch a wire"].count(words => card.contains(words))
  expect found is 0 | 3
  found > 0
}

test "a row that stays dead has its controller suspected, before any diode is" {
  set_time_limit(120s)
  row = Layout.sixty.keys().filter(key => key.at.row == 2).map(key => key.legend)
  tab = repairing(:sixty, :diode, row)
  for title in ["Reflow the pin for row 3", "Bridge row 3 between its pin and “Caps”"] {
    expect heading(tab) == title and blames_controller(tab)
    for label in ["Done", "The rest are dead", "The rest respond", "Start repairs"] {
      tab.click(label)
    }
  }

  expect heading(tab) == "Reflow the diode for “Caps”" and not blames_controller(tab)
}

test "a line's repair speaks of the controller exactly when the whole line is dead" {
  set_time_limit(240s)
  layout = Layout.numpad
  line = each(layout.lines(:row) + layout.lines(:column))
  keys = layout.keys_on(line).map(key => key.at)
  for fault in [Fault.pin(line), :gap(line.axis, keys[0]), :gap(line.axis, keys[1])] {
    dead = keys.filter(key => fault.silences(key))
    tab = opened(journal_with_dead(layout, :diode, dead, :repair(fault)))
    expect blames_controller(tab) == (dead == keys)
    tab.close()
  }
}

test "a diode that's soldered straight after the power check has USB unplugged" {
  set_time_limit(120s)
  tab = resumed(:macropad, :checkpoint(:diode))
  for label in [
    "The rest are dead", "Start repairs", "It's something else",
    "A backwards or faulty diode at 9 keys", "Done", "It's something else",
    "No power to the controller 9 keys", "It's fine",
  ] {
    tab.click(label)
  }

  expect heading(tab) == "Solder the diode for “Q”"
  expect tab.has_text(css(".advice"), "With USB unplugged")
}

test "so has the controller of a new build" {
  expect resumed(:macropad, :solder_controller).has_text(css(".advice"), "With USB unplugged")
}
