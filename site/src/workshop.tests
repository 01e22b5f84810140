import test_tabs { css, open_tab, wait }
import ./helpers { at, journal_with_dead }
import ./page_helpers { heading, opened, resumed, ring_centers, started }
import ./steps { Step }

with test_tabs

test "the first steps come in order, and the drawing flips whenever the board has to" {
  tab = started("Macropad")
  for (title, side, must_turn) in [
    ("Seat the controller", "Front", false),
    ("Solder the controller's pins", "Back", true),
    ("Drop in the diodes for row 1", "Back", false),
    ("Solder the diode for “Q”", "Front", true),
    ("Solder the diode for “W”", "Front", false),
    ("Solder the diode for “E”", "Front", false),
    ("Drop in the diodes for row 2", "Back", true),
  ] {
    expect heading(tab) == title
    expect tab.texts(css(".up .stamp")) == [side]
    expect tab.count(css(".turned")) == if side == "Back" { 1 } else { 0 }
    expect tab.is_visible("Turn the board over, like a page") == must_turn
    tab.click("Done")
  }
}

test "a diode's rings are on its own two holes, from either side" {
  tab = started("Macropad")
  for _ in 0..3 { tab.click("Done") }
  expect tab.texts(css(".panel .eyebrow")) == ["On the front · row 1, column 1"]
  expect ring_centers(tab) == ["220,342", "220,418"]
  expect tab.count(css(".up .hole[cx='220'][cy='342']")) == 1
  tab.click("Flip")
  expect ring_centers(tab) == ["468,342", "468,418"]
  expect tab.count(css(".up .hole[cx='468'][cy='342']")) == 1
}

test "a look at the other side ends with the step" {
  tab = started("Macropad")
  for _ in 0..3 { tab.click("Done") }
  tab.click("Flip")
  expect tab.is_visible("This step is done from the front")
  tab.click("Done")
  expect tab.texts(css(".up .stamp")) == ["Front"]
}

test "a reload keeps the builder's place, and Undo still works" {
  tab = started("Numpad")
  tab.click("Done")
  tab.reload()
  expect heading(tab) == "Solder the controller's pins"
  tab.click("Undo")
  expect heading(tab) == "Seat the controller" and tab.is_disabled("Undo")
}

test "two tabs work on the same build" {
  tab = started("Numpad")
  other = open_tab("/")
  tab.click("Done")
  other.click("Done")
  expect heading(tab) == "Drop in the diodes for row 1" and heading(other) == heading(tab)
}

test "a build is only discarded after asking" {
  tab = started("Numpad")
  tab.click("New build")
  tab.click("Cancel")
  expect heading(tab) == "Seat the controller"
  tab.click("New build")
  tab.click("Discard this build")
  expect tab.is_visible("Start building")
}

test "a save that can't be read leads to the first screen" {
  tab = started("Numpad")
  tab.store(:local, "build", `{"journal":{"layout":"piano"}}`)
  tab.reload()
  expect tab.is_visible("Start building")
}

test "the drawing has the parts that are fitted, and a ghost of the one that's due" {
  tab = resumed(:macropad, :fit(:socket, at(1, 1)))
  expect tab.count(css(".up .part-diode")) == 9
  expect tab.count(css(".up .part-socket:not(.coming)")) == 4
  expect tab.count(css(".up [transform='translate(320 552) scale(-1 1)'] .coming")) == 1
  expect tab.count(css(".up .coming")) == 1
}

test "the close-ups are centered on the same holes" {
  tab = resumed(:macropad, :fit(:diode, at(0, 0)))
  expect tab.attribute(css("svg:has(> use[href='#face-front'])"), "viewBox") == "72 232 296 296"
  expect tab.attribute(css("svg:has(> use[href='#face-back'])"), "viewBox") == "320 232 296 296"
}

test "a board that's zoomed in follows the highlight from step to step, and through a flip" {
  set_time_limit(120s)
  tab = resumed(:sixty, :fit(:socket, at(3, 13)))
  for label in ["Zoom in", "Zoom in"] { tab.click(label) }
  for label in ["Done", "Flip"] {
    tab.click(label)
    wait(2s)
    (frame, key) =
      (tab.bounding_box(css(".zoomable-frame")), tab.bounding_box(css(".up .spotlight")))
    expect key.height > 100.0
    expect frame.x < key.x and key.x + key.width < frame.x + frame.width
    expect frame.y < key.y and key.y + key.height < frame.y + frame.height
  }
}

test "each kind of step rings its own holes" {
  (step, centers) = each(
    (Step.place_diodes(1), "468,534 468,610 276,534 276,610 84,534 84,610"),
    (Step.fit(:socket, at(0, 0)), "550,335 487,309"),
    (Step.fit(:switch, at(0, 0)), "138,335 201,309"),
  )

  expect ring_centers(resumed(:macropad, step)).join(" ") == centers
}

test "a diode is drawn with its band toward the square pad, which is the lower one" {
  tab = resumed(:macropad, :place_diodes(0))
  expect tab.count(css(".up .square-pad[y='{418 - 11}']")) == 3
  expect tab.count(css(".up .glass[y='2'][height='40'] + .band[y='28']")) == 3
}

test "a new diode goes in from the back, and the drawing turns over for it to be soldered" {
  swap = Step.repair(:dud(:diode, at(0, 0)))
  tab = opened(journal_with_dead(:macropad, :diode, [at(0, 0)], swap))
  expect tab.texts(css(".up .stamp")) == ["Back"]
  for (title, must_turn) in [("Solder the diode for “Q”", true), ("Which keys respond?", false)] {
    tab.click("Done")
    expect heading(tab) == title and tab.texts(css(".up .stamp")) == ["Front"]
    expect tab.is_visible("Turn the board over, like a page") == must_turn
  }
}
