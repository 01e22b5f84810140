import test_tabs { BrowserTab, css }
import ./helpers { at, journal_with_dead, row_pin }
import ./layouts { Layout }
import ./page_helpers { heading, opened, repairing, repairs, resumed, turn_over }

with test_tabs

fn named_suspect(tab: BrowserTab) -> List<Text> { tab.texts(css(".suspect")) }

test "each card of a search through one key's parts names its suspect, and how to check it" {
  key = at(1, 1)
  (step, name, hint): (Step, Str, Str) = each(
    (Step.repair(:joint(:switch, key)), "A bent switch pin", "pins should show"),
    (Step.repair(:dud(:switch, key)), "A faulty switch", "while you press the switch"),
    (Step.remove(:switch, key), "A bad socket joint", "lie flat in its solder"),
    (Step.repair(:joint(:socket, key)), "A bad socket joint", "lie flat in its solder"),
    (Step.repair(:dud(:socket, key)), "A faulty socket", "each contact and its tab"),
    (Step.remove(:socket, key), "A bad diode joint", "If they're covered"),
    (Step.repair(:dud(:diode, key)), "A backwards or faulty diode", "point at the square pad"),
  )

  tab = opened(journal_with_dead(:macropad, :switch, [key], step))
  expect named_suspect(tab) == ["{name} at “S”"] and tab.has_text(css(".check"), hint)
}

test "each card that repairs the wiring names its suspect, and how to check it" {
  (fault, name, hint): (Fault, Str, Str) = each(
    (Fault.controller, "No power to the controller", "volts between the ringed pins"),
    (row_pin(0), "The controller's pin for row 1", "the ringed pin and its pad"),
    (
      Fault.gap(:row, at(0, 0)),
      "A break in row 1 between its pin and “Q”",
      "test between the ringed holes with a meter",
    ),
  )

  tab = opened(journal_with_dead(:macropad, :diode, Layout.macropad.positions(), :repair(fault)))
  expect named_suspect(tab) == [name] and tab.has_text(css(".check"), hint)
}

test "a step that isn't a repair has no suspect" {
  expect named_suspect(resumed(:macropad, :fit(:socket, at(0, 0)))) == []
}

test "a look at the other side ends with the suspect, though the same switch has to come off" {
  tab = opened(journal_with_dead(:macropad, :switch, [at(1, 1)], :remove(:switch, at(1, 1))))
  for label in ["Flip", "It's fine"] { tab.click(label) }
  expect heading(tab) == "Take off the switch for “S”"
  expect named_suspect(tab) == ["A faulty socket at “S”"]
  expect tab.texts(css(".up .stamp")) == ["Front"] and not tab.is_visible(turn_over)
}

test "leaning on Enter clears only one suspect" {
  tab = repairing(:macropad, :switch, ["S"])
  tab.press("tab")
  expect tab.is_focused("It's fine")
  tab.key_down("enter")
  tab.key_repeat("enter")
  tab.key_up("enter")
  expect repairs(tab) == ["Replace the switch for “S”"]
}

test "the focus goes to Done when the last suspect is cleared and there's a part to solder" {
  tab = repairing(:macropad, :diode, ["Q", "S"])
  for label in ["It's fine", "Done"] { tab.click(label) }
  tab.press_in("It's fine", "space")
  expect heading(tab) == "Solder the diode for “Q”" and tab.is_focused("Done")
}

fn blames_controller(tab: BrowserTab) -> Bool {
  card = tab.texts(css(".panel")).join(" ")
  found = ["pin may be dead", "firmware", "touch a wire"].count(words => card.contains(words))
  expect found is 0 | 3
  found > 0
}

test "a row that stays dead has its controller suspected, before any diode is" {
  set_time_limit(120s)
  row = Layout.sixty.keys().filter(key => key.at.row == 2).map(key => key.legend)
  tab = repairing(:sixty, :diode, row)
  for title in ["Reflow the pin for row 3", "Bridge row 3 between its pin and “Caps”"] {
    expect heading(tab) == title and blames_controller(tab)
    for label in ["Done", "The rest are dead", "The rest respond", "Start repairs"] {
      tab.click(label)
    }
  }

  expect heading(tab) == "Reflow the diode for “Caps”" and not blames_controller(tab)
}

test "a line's repair speaks of the controller exactly when the whole line is dead" {
  set_time_limit(240s)
  layout = Layout.numpad
  line = each(layout.lines(:row) + layout.lines(:column))
  keys = layout.keys_on(line).map(key => key.at)
  for fault in [Fault.pin(line), :gap(line.axis, keys[0]), :gap(line.axis, keys[1])] {
    dead = keys.filter(key => fault.silences(key))
    tab = opened(journal_with_dead(layout, :diode, dead, :repair(fault)))
    expect blames_controller(tab) == (dead == keys)
    tab.close()
  }
}

test "the controller check for a line has a wire touched to the pins of the lines that cross it" {
  (dead, line, crossing): (List<Text>, Str, Str) =
    each((["W", "S", "X"], "column 2", "row"), (["A", "S", "D"], "row 2", "column"))
  tab = repairing(:macropad, :diode, dead)
  expect heading(tab) == "Reflow the pin for {line}"
  expect tab.has_text(css(".panel"), "to each {crossing}'s pin")
}

test "a diode that's soldered straight after the power check has USB unplugged" {
  set_time_limit(120s)
  tab = resumed(:macropad, :checkpoint(:diode))
  for label in [
    "The rest are dead", "Start repairs", "It's something else",
    "A backwards or faulty diode at 9 keys", "Done", "It's something else",
    "No power to the controller 9 keys", "It's fine",
  ] {
    tab.click(label)
  }

  expect heading(tab) == "Solder the diode for “Q”"
  expect tab.has_text(css(".advice"), "With USB unplugged")
}

test "the card for soldering the controller says that USB is unplugged" {
  expect resumed(:macropad, :solder_controller).has_text(css(".advice"), "With USB unplugged")
}
