import test_tabs { BrowserTab, css }
import ./helpers { at }
import ./page_helpers { heading, mark_dead, resumed, started, steps_done, totals }

with test_tabs

fn chapter_names(tab: BrowserTab) -> List<Text> { tab.texts(css(".chapter .name")) }

test "the plan counts the steps of each chapter" {
  tab = resumed(:numpad, :fit(:socket, at(1, 1)))
  expect steps_done(tab) == "30 of 67 steps done"
  expect tab.texts(css("[aria-current=step] .name")) == ["Sockets 5/17 steps"]
  expect chapter_names(tab) == [
    "Controller 2/2 steps",
    "Diodes 22/22 steps",
    "Test the diodes",
    "Sockets 5/17 steps",
    "Test the sockets",
    "Stabilizers 0/6 steps",
    "Switches 0/17 steps",
    "Test the switches",
  ]
}

test "repairs and a second test are inserted before the next layer" {
  tab = resumed(:macropad, :checkpoint(:diode))
  mark_dead(tab, ["Q", "A", "Z", "E"])
  tab.click("Start repairs")
  tab.click("Done")
  expect chapter_names(tab)[2..6]
    == ["Test the diodes", "Repairs 1/2 steps", "Test the diodes", "Sockets 0/9 steps"]
  expect tab.texts(css(".repairs li"))
    == ["Reflow the pin for column 1", "Reflow the diode for “E”"]
  expect tab.texts(css(".struck")) == ["Reflow the pin for column 1"]
}

test "the rest of a row can be ticked off, and undone, at once" {
  tab = resumed(:macropad, :fit(:socket, at(0, 1)))
  tab.click("Finished this row")
  expect heading(tab) == "Solder the socket for “A”"
  tab.click("Undo")
  expect heading(tab) == "Solder the socket for “W”"
}

test "stabilizers have to be tried one by one" {
  tab = resumed(:numpad, :fit(:stabilizer, at(1, 3)))
  expect tab.texts(css(".panel button")) == ["Done"]
}

test "a whole build, with one repair, ends with keycaps and a summary" {
  tab = started("Macropad")
  for label in ["Done", "Done", "Finished all the diodes"] { tab.click(label) }
  mark_dead(tab, ["X"])
  for label in ["Start repairs", "Done", "The rest respond", "Continue"] { tab.click(label) }
  for layer in ["sockets", "switches"] {
    tab.click("Finished all the {layer}")
    mark_dead(tab, [])
    tab.click("Continue")
  }

  expect heading(tab) == "Every key works"
  expect tab.count(css(".up .keycap")) == 9
  expect totals(tab) == "Finished · 9 keys · 4 checkpoints · 1 repair"
  expect steps_done(tab) == "37 of 37 steps done"
}
