import test_tabs { css, open_tab, wait }
import ./helpers { at }
import ./page_helpers { heading, likely_causes, resumed, started, totals }

with test_tabs

test "the example in README.md runs as shown" {
  tab = started("Macropad")
  for label in ["Done", "Done", "Finished all the diodes"] { tab.click(label) }
  expect heading(tab) == "Which keys respond?"
  for legend in ["Q", "W", "E", "Z", "X", "C"] { tab.click("{legend}, not tried") }
  tab.click("The rest are dead")
  expect likely_causes(tab) == ["The controller's pin for row 2 3 keys"]
  tab.click("Start repairs")
  expect heading(tab) == "Reflow the pin for row 2"
  expect tab.texts(css(".up .stamp")) == ["Back"] and tab.count(css(".up .ring")) == 1
  tab.click("Done")
  expect tab.texts(css(".up .tile-untried")) == ["A", "S", "D"]
  for label in [
    "The rest respond", "Continue",
    "Finished all the sockets", "The rest respond", "Continue",
    "Finished all the switches", "The rest respond", "Continue",
  ] {
    tab.click(label)
  }

  expect heading(tab) == "Every key works"
  expect totals(tab) == "Finished · 9 keys · 4 checkpoints · 1 repair"
}

test "choosing a layout draws its board" {
  tab = open_tab("/")
  expect tab.count(css(".up .legend")) == 61
  tab.click(css("label", showing: "Macropad"))
  expect tab.texts(css(".up .legend")).join("") == "QWEASDZXC"
}

test "flipping the board mirrors its keys" {
  tab = open_tab("/")
  tab.click(css("label", showing: "Macropad"))
  expect tab.attribute(css(".up .legend", text: "Q"), "x") == "154"
  tab.click("Flip")
  expect tab.texts(css(".facing")) == ["Back mirrored, USB on the right"]
  expect tab.attribute(css(".up .legend", text: "Q"), "x") == "{688 - 154}"
}

test "the first screen traces an example, and then whichever keys are clicked" {
  tab = open_tab("/")
  expect likely_causes(tab)
    == ["A break in row 3 between “J” and “K” 5 keys", "The controller's pin for column 3 5 keys"]
  tab.click("Bring them all back")
  expect likely_causes(tab) == []
  tab.click("G, responds")
  expect likely_causes(tab) == ["A bad diode joint at “G” 1 key"]
  tab.click(css("label", showing: "Macropad"))
  expect likely_causes(tab) == ["The controller's pin for column 3 3 keys"]
}

test "on the screen, a highlight is as far from the USB edge on the back as on the front" {
  set_time_limit(120s)
  tab = resumed(:sixty, :fit(:diode, at(2, 3)))
  (front, front_key) =
    (tab.bounding_box(css(".up .substrate")), tab.bounding_box(css(".up .spotlight")))
  tab.click("Flip")
  wait(2s)
  (back, back_key) =
    (tab.bounding_box(css(".up .substrate")), tab.bounding_box(css(".up .spotlight")))
  from_right = back.x + back.width - back_key.x - back_key.width
  expect (front_key.x - front.x - from_right).abs() < 0.5
  expect (front_key.y - back_key.y).abs() < 0.5
  expect from_right < back.width / 2.0
}

test "every screen fits a phone" {
  set_time_limit(120s)
  tab = open_tab("/")
  tab.resize(360, 740)
  expect not tab.overflows_horizontally(css("html"))
  building = resumed(:sixty, each(:fit(:diode, at(0, 0)), :checkpoint(:diode), :finished))
  building.resize(360, 740)
  expect not building.overflows_horizontally(css("html"))
}

test "random use never breaks the page" {
  set_time_limit(120s)
  tab = resumed(:macropad, each(:place_controller, :checkpoint(:diode), :checkpoint(:switch)))
  tab.run_random_steps(60)
}
