import test_tabs { BrowserTab, css }
import ./helpers { at, journal_with_dead, row_pin }
import ./page_helpers { opened, resumed }

with test_tabs

fn named_suspect(tab: BrowserTab) -> List<Text> { tab.texts(css(".suspect")) }

test "each card of a search through one key's parts names its suspect, and how to check it" {
  key = at(1, 1)
  (step, name, hint): (Step, Str, Str) = each(
    (Step.repair(:joint(:switch, key)), "A bent switch pin", "pins should show"),
    (Step.repair(:dud(:switch, key)), "A faulty switch", "while you press the switch"),
    (Step.remove(:switch, key), "A bad socket joint", "lie flat in its solder"),
    (Step.repair(:joint(:socket, key)), "A bad socket joint", "lie flat in its solder"),
    (Step.repair(:dud(:socket, key)), "A faulty socket", "each contact and its tab"),
    (Step.remove(:socket, key), "A bad diode joint", "If they're covered"),
    (Step.repair(:dud(:diode, key)), "A backwards or faulty diode", "point at the square pad"),
  )

  tab = opened(journal_with_dead(:macropad, :switch, [key], step))
  expect named_suspect(tab) == ["{name} at “S”"] and tab.has_text(css(".check"), hint)
}

test "so does each card that repairs the wiring" {
  (fault, name, hint): (Fault, Str, Str) = each(
    (Fault.controller, "No power to the controller", "volts between the ringed pins"),
    (row_pin(0), "The controller's pin for row 1", "the ringed pin and its pad"),
    (
      Fault.gap(:row, at(0, 0)),
      "A break in row 1 between its pin and “Q”",
      "test between the ringed holes with a meter",
    ),
  )

  tab = opened(journal_with_dead(:macropad, :diode, Layout.macropad.positions(), :repair(fault)))
  expect named_suspect(tab) == [name] and tab.has_text(css(".check"), hint)
}

test "a step that isn't a repair has no suspect" {
  expect named_suspect(resumed(:macropad, :fit(:socket, at(0, 0)))) == []
}
