import test_tabs { BrowserTab, css, open_tab }
import ./matrix { Position }
import ./page_helpers { heading, key_counts, repairing, repairs, resumed }

with test_tabs

// Opens the list, and reads it.
fn listed(tab: BrowserTab) -> List<Text> {
  tab.click("It's something else")
  tab.texts(css(".causes button"))
}

fn legends(layout: Layout, belongs: fn(Position) -> Bool) -> List<Text> {
  layout.keys().filter(key => belongs(key.at)).map(key => key.legend)
}

test "a board of backwards diodes, or a cable that's still bad, can be named at once" {
  set_time_limit(120s)
  tab = resumed(:sixty, :checkpoint(:diode))
  for label in ["The rest are dead", "Start repairs"] { tab.click(label) }
  expect heading(tab) == "Check the controller's power"
  expect listed(tab) == ["A bad diode joint at 61 keys", "A backwards or faulty diode at 61 keys"]
  tab.click("A backwards or faulty diode at 61 keys")
  expect heading(tab) == "Replace the diode for “Esc”"
  expect repairs(tab) == Layout.sixty.keys().map(key => "Replace the diode for “{key.legend}”")
  for label in ["Undo", "Done", "The rest are dead", "Start repairs"] { tab.click(label) }
  expect heading(tab) == "Reflow the pin for row 1"
  expect listed(tab) == [
    "No power to the controller 61 keys",
    "A break in row 1 between its pin and “Esc” 14 keys",
    "A bad diode joint at 14 keys",
    "A backwards or faulty diode at 14 keys",
  ]
  tab.click("No power to the controller 61 keys")
  expect repairs(tab) == ["Check the controller's power"]
  tab.click("Done")
  expect key_counts(tab) == ["Checkpoint · 0 working · 0 dead · 61 to try"]
}

test "a pin can be reflowed again, and the break that was passed over comes up after it" {
  set_time_limit(120s)
  bridge = "Bridge row 3 between its pin and “Caps”"
  tab = repairing(:sixty, :diode, legends(:sixty, key => key.row == 2))
  still_dead = ["Done", "The rest are dead", "The rest respond", "Start repairs"]
  for label in still_dead { tab.click(label) }
  expect heading(tab) == bridge
  expect listed(tab) == [
    "The controller's pin for row 3 13 keys",
    "A bad diode joint at 13 keys",
    "A backwards or faulty diode at 13 keys",
  ]
  tab.click("The controller's pin for row 3 13 keys")
  expect repairs(tab) == ["Reflow the pin for row 3"]
  for label in still_dead { tab.click(label) }
  expect heading(tab) == bridge
}

test "a switch that came off for a good socket goes back on only once its key responds" {
  set_time_limit(120s)
  tab = repairing(:macropad, :switch, ["S"])
  expect heading(tab) == "Reseat the switch for “S”"
  expect listed(tab) == [
    "A faulty switch at “S” 1 key",
    "A bad socket joint at “S” 1 key",
    "A faulty socket at “S” 1 key",
    "A bad diode joint at “S” 1 key",
    "A backwards or faulty diode at “S” 1 key",
  ]
  tab.click("A bad socket joint at “S” 1 key")
  tab.reload()
  expect heading(tab) == "Take off the switch for “S”"
  expect tab.texts(css(".suspect")) == ["A bad socket joint at “S”"]
  tab.click("Done")
  expect heading(tab) == "Reflow the socket for “S”"
  tab.click("It's fine")
  expect key_counts(tab) == ["Checkpoint · 8 working · 0 dead · 1 to try"]
    and tab.is_disabled("Continue")
  for label in ["S, not tried", "Continue"] { tab.click(label) }
  expect heading(tab) == "Press in the switch for “S”"
}

test "a diode that has been replaced for its row is left out of its column's causes" {
  set_time_limit(240s)
  tab = repairing(:sixty, :diode, legends(:sixty, key => key.row == 2 or key.column == 0))
  expect heading(tab) == "Reflow the pin for row 3"
  for label in ["It's something else", "A backwards or faulty diode at 13 keys"] {
    tab.click(label)
  }

  expect heading(tab) == "Replace the diode for “Caps”"
  for label in ["Done", "It's fine"] { tab.click(label) }
  expect heading(tab) == "Replace the diode for “S”"
  for _ in 0..11 { tab.click("Done") }
  expect heading(tab) == "Reflow the pin for column 1"
  expect listed(tab).last() == "A backwards or faulty diode at 4 keys"
  tab.click("A backwards or faulty diode at 4 keys")
  for legend in ["Esc", "Tab", "Shift", "Ctrl"] {
    expect heading(tab) == "Replace the diode for “{legend}”"
    tab.click("Done")
  }

  expect tab.texts(css("[aria-current=step] .name")) == ["Diodes 0/16 steps"]
  tab.click("Finished all the diodes")
  expect key_counts(tab) == ["Checkpoint · 44 working · 0 dead · 17 to try"]
}

test "closing the list changes nothing, and a break that was cleared can still be chosen" {
  set_time_limit(120s)
  break_entry = "A break in column 2 between “W” and “S” 2 keys"
  tab = repairing(:macropad, :diode, ["S", "X"])
  expect heading(tab) == "Bridge column 2 between “W” and “S”"
  tab.click("It's fine")
  expect repairs(tab) == ["Reflow the diode for “S”", "Reflow the diode for “X”"]
  (screen, saved) = (tab.screen(), tab.stored(:local, "build"))
  for by_keyboard in [false, true] {
    expect listed(tab) == [break_entry, "A backwards or faulty diode at “S” 1 key"]
    if by_keyboard { tab.press("escape") } else { tab.click("Close") }
    expect tab.screen() == screen and tab.stored(:local, "build") == saved
  }

  for label in ["It's something else", break_entry] { tab.click(label) }
  expect repairs(tab) == ["Bridge column 2 between “W” and “S”"]
  expect tab.is_visible("Turn the board over, like a page")
  tab.click("Done")
  expect key_counts(tab) == ["Checkpoint · 6 working · 0 dead · 3 to try"]
}

test "a cause can be chosen by keyboard, and leaning on Enter chooses none" {
  tab = repairing(:macropad, :switch, ["S"])
  for key in ["tab", "tab"] { tab.press(key) }
  tab.key_down("enter")
  tab.key_repeat("enter")
  tab.key_up("enter")
  expect tab.is_focused("A faulty switch at “S” 1 key")
  for key in ["n", "tab", "enter"] { tab.press(key) }
  expect repairs(tab) == ["Take off the switch for “S”", "Reflow the socket for “S”"]
  expect tab.is_focused("It's something else") and tab.count(css(".causes")) == 0
  tab.press("ctrl+z")
  expect repairs(tab) == ["Reseat the switch for “S”"]
}

test "a double click opens the list, or chooses one cause, and does no more" {
  set_time_limit(120s)
  tab = repairing(:macropad, :switch, ["S"])
  (width, height) = each((360, 740), (1280, 720))
  tab.resize(width, height)
  tab.double_click("It's something else")
  expect tab.count(css(".causes button")) == 5
  tab.double_click("A backwards or faulty diode at “S” 1 key")
  expect heading(tab) == "Take off the switch for “S”" and tab.count(css(".causes")) == 0
  tab.click("Undo")
  expect heading(tab) == "Reseat the switch for “S”"
}

test "the list closes if another tab clears its suspect" {
  tab = repairing(:macropad, :switch, ["S"])
  other = open_tab("/")
  expect listed(tab).size == 5
  other.click("It's fine")
  expect heading(tab) == "Replace the switch for “S”" and tab.count(css(".causes")) == 0
}

test "the buttons and the longest list fit a phone" {
  set_time_limit(120s)
  tab = repairing(:macropad, :switch, legends(:macropad, _ => true))
  tab.resize(320, 568)
  for label in ["It's fine", "It's something else", "A faulty switch at 3 keys"] {
    tab.click(label)
  }

  expect not tab.overflows_horizontally(css("html"))
  expect listed(tab).size == 10
  frame = tab.bounding_box(css("dialog"))
  expect frame.x >= 0.0 and frame.x + frame.width <= 320.0
  expect frame.y >= 0.0 and frame.y + frame.height <= 568.0
  expect not tab.overflows_horizontally(css("dialog"))
  tab.click("A backwards or faulty diode at “Q” 1 key")
  expect tab.texts(css(".suspect")) == ["A backwards or faulty diode at “Q”"]
}

test "random use of a repair's card never breaks the page" {
  set_time_limit(240s)
  repairing(:macropad, :switch, ["A", "S", "D", "C"]).run_random_steps(40)
}
