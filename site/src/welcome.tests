import test_tabs { BrowserTab, css, open_tab }
import ./page_helpers { heading, likely_causes, mark_dead, started, steps_done, totals }

with test_tabs

const boxes: List<Text> = ["Controller", "Diodes", "Sockets"]
const reminder = "Flash the controller's firmware before you start, then unplug it."

fn ticked(tab: BrowserTab) -> List<Text> { boxes.filter(box => tab.is_checked(box)) }

fn pass_checkpoint(tab: BrowserTab) {
  for label in ["The rest respond", "Continue"] { tab.click(label) }
}

test "nothing starts ticked, and then every step is there" {
  tab = open_tab("/")
  expect tab.is_visible("Came already soldered") and ticked(tab) == []
  tab.click(css("label", showing: "Macropad"))
  tab.click("Start building")
  expect heading(tab) == "Seat the controller" and steps_done(tab) == "0 of 35 steps done"
}

test "a controller that came soldered is drawn in place, and only its reminder is left" {
  tab = open_tab("/")
  tab.click(css("label", showing: "Macropad"))
  expect not tab.is_visible(reminder)
  tab.click("Controller")
  expect tab.is_visible(reminder)
  tab.click(css("label", showing: "Classic 60%"))
  expect ticked(tab) == ["Controller"]
  tab.click("Start building")
  expect heading(tab) == "Drop in the diodes for row 1" and tab.texts(css(".up .stamp")) == ["Back"]
  expect not tab.is_visible("Turn the board over, like a page")
  expect steps_done(tab) == "0 of 201 steps done"
  expect tab.texts(css(".chapter .name"))[..2] == ["Diodes 0/66 steps", "Test the diodes"]
  tab.click("Flip")
  expect tab.count(css(".up .module")) == 1
}

test "diodes that came soldered are drawn, and no card asks for them" {
  set_time_limit(120s)
  tab = started("Ortho 40%", ticks: ["Diodes"])
  expect heading(tab) == "Seat the controller" and steps_done(tab) == "0 of 101 steps done"
  tab.click("Done")
  expect heading(tab) == "Solder the controller's pins" and tab.texts(css(".up .stamp")) == ["Back"]
  expect tab.count(css(".up .part-diode:not(.coming) .glass")) == 47
  tab.click("Done")
  pass_checkpoint(tab)
  tab.click("Finished all the sockets")
  pass_checkpoint(tab)
  for label in ["Done", "Done", "Finished all the switches"] { tab.click(label) }
  pass_checkpoint(tab)
  expect heading(tab) == "Every key works" and steps_done(tab) == "101 of 101 steps done"
}

test "the ticks outlast Undo and a reload, but not a new build" {
  tab = started("Numpad", ticks: ["Controller", "Diodes"])
  expect steps_done(tab) == "0 of 43 steps done"
  tab.press("ctrl+z")
  expect steps_done(tab) == "0 of 43 steps done"
  tab.reload()
  expect steps_done(tab) == "0 of 43 steps done"
  pass_checkpoint(tab)
  expect heading(tab) == "Solder the socket for “Num”"
  tab.reload()
  expect heading(tab) == "Solder the socket for “Num”"
  for label in ["New build", "Discard this build"] { tab.click(label) }
  expect ticked(tab) == []
}

test "a new build has no ticks, even without a reload" {
  tab = started("Macropad", ticks: ["Controller", "Diodes", "Sockets"])
  for label in ["New build", "Discard this build"] { tab.click(label) }
  expect ticked(tab) == [] and not tab.is_visible(reminder)
}

test "a diode that came soldered can be replaced, and then only that one is soldered" {
  tab = started("Macropad", ticks: ["Controller", "Diodes"])
  mark_dead(tab, ["S"])
  tab.click("Start repairs")
  expect heading(tab) == "Reflow the diode for “S”"
  tab.click("It's fine")
  for title in ["Replace the diode for “S”", "Solder the diode for “S”"] {
    expect heading(tab) == title
    tab.click("Done")
  }

  pass_checkpoint(tab)
  for layer in ["sockets", "switches"] {
    tab.click("Finished all the {layer}")
    pass_checkpoint(tab)
  }

  expect totals(tab) == "Finished · 9 keys · 4 checkpoints · 1 repair"
}

test "a pin of a controller that came soldered can be blamed" {
  tab = started("Macropad", ticks: ["Controller"])
  tab.click("Finished all the diodes")
  mark_dead(tab, ["A", "S", "D"])
  tab.click("Start repairs")
  expect page_helpers.repairs(tab) == ["Reflow the pin for row 2"]
}

test "sockets that came soldered are drawn, and keep their checkpoint" {
  tab = started("Macropad", ticks: ["Controller", "Diodes", "Sockets"])
  expect steps_done(tab) == "0 of 12 steps done"
  expect tab.texts(css(".chapter .name"))
    == ["Test the diodes", "Test the sockets", "Switches 0/9 steps", "Test the switches"]
  expect not tab.is_visible("Turn the board over, like a page")
  tab.click("Flip")
  expect tab.count(css(".up .part-socket:not(.coming) .plastic")) == 9
}

test "a build can't start with sockets over missing diodes, and the page says why" {
  tab = open_tab("/")
  tab.click("Sockets")
  expect ticked(tab) == ["Sockets"] and tab.is_disabled("Start building")
  expect tab.has_text(css(".notes"), "A socket covers one leg of its diode")
  tab.click(each("Diodes", "Sockets"))
  expect not tab.is_disabled("Start building") and tab.count(css(".notes p")) == 0
}

test "the fault finder ignores the ticks" {
  tab = open_tab("/")
  for label in ["Bring them all back", "G, responds"] { tab.click(label) }
  for box in boxes { tab.click(box) }
  expect likely_causes(tab) == ["A bad diode joint at “G” 1 key"]
  expect tab.count(css(".part-diode, .part-socket")) == 0
}

test "the boxes work by keyboard" {
  tab = open_tab("/")
  tab.focus("Classic 60%")
  for box in boxes {
    tab.press("tab")
    expect tab.is_focused(box)
    tab.press("space")
  }

  expect ticked(tab) == boxes
  tab.press("tab")
  tab.press("enter")
  expect steps_done(tab) == "0 of 74 steps done"
}

test "the boxes and their notes fit a phone" {
  set_time_limit(120s)
  tab = open_tab("/")
  tab.resize(320, 640)
  for box in ["Controller", "Sockets"] { tab.click(box) }
  expect not tab.overflows_horizontally(css("html"))
}
